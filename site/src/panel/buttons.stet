// The buttons that play a turn or take one back.
import ../commands
import ../draft
import ../game

pub view Buttons() {
  is_ready = draft.offer is not none and draft.forecast is :allowed(_, _)

  <div class="buttons">
    <button class="primary" disabled={not is_ready} on.click={commands.play(draft.move)}>
      match draft.offer {
        some(:ask(_)) => "Ask"
        some(:sell(_)) => "Sell"
        else => "Toss"
      }
    </button>
    <button disabled={not commands.can_move} on.click={commands.play(:wait)}>"Wait"</button>
    <button disabled={game.turns.is_empty()} on.click={commands.take_back()}>"Take back"</button>
  </div>
}
