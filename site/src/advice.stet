// What Grandmother would do.
import ./draft
import ./game
import ./rules/market { Move }
import ./rules/search { find_win, wins }

pub type Advice = play(move: Move, turns_to_win: Int) | stumped

pub var given: Advice? = none

// This is her latest plan, from dusk on. She keeps to it while it still wins, since a fresh search
// from halfway along might not find it again.
var route = List<Move>()

pub fn ask() {
  plan = way_to_win() else {
    @given = :stumped
    return
  }

  @route = game.turns.map(turn => turn.move) + plan
  @given = :play(plan[0], plan.size)
  draft.prepare(plan[0])
}

pub fn forget() { @given = none }

fn way_to_win() -> List<Move>? {
  played = game.turns.size
  for plan in [game.night.plan, @route] {
    if played < plan.size and wins(game.market, plan[played..]) { return plan[played..] }
  }

  find_win(game.market)
}
