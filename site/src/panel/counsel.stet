// Where you ask Grandmother, and read her answer.
import ../advice
import ../draft
import ../game
import ../words/grandmother

pub view Counsel() {
  <section class="grandmother" aria-live="polite">
    match advice.given {
      some(:stumped) => <p class="advice">{grandmother.no_way_seen(game.market.time)}</p>
      some(:play(move, turns_to_win, breaks_promise)) if move == draft.move => {
        if breaks_promise { <p class="advice">{grandmother.only_the_coin}</p> }
        <p class="advice">{grandmother.suggestion(move, turns_to_win)}</p>
      }
      else => {}
    }
    <button class="link" on.click={advice.ask()}>"What would Grandmother do?"</button>
  </section>
}
