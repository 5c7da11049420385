// What Grandmother would do. rules/search.stet finds her way, and words/grandmother.stet says it.
import ./draft
import ./game
import ./promising
import ./rules/book { favor }
import ./rules/cast { Good }
import ./rules/market { Move }
import ./rules/search { find_win, wins }

pub type Advice = play(move: Move, turns_to_win: Int, breaks_promise: Bool) | stumped

pub var given: Advice? = none

// This is her latest plan, from dusk on. She keeps to it while it still wins, since a fresh search
// from halfway along might not find it again.
var route = List<Move>()

pub fn ask() {
  sale = sale_owed()
  var found = way_to_win(sale)
  if found is none and sale is not none { found = way_to_win(none) }
  plan = found else {
    @given = :stumped
    return
  }

  @route = game.turns.map(turn => turn.move) + plan
  @given = :play(plan[0], plan.size, not wins(game.market, plan, sale: sale))
  draft.prepare(plan[0])
}

pub fn forget() { @given = none }

// The good that's promised for tonight, until it has been sold.
fn sale_owed() -> Good? {
  good = favor((try promising.tonight).seller)
  if game.market.has_sold(good) { none } else { good }
}

// The promised plan comes first, so that following her from dusk never leaves it.
fn way_to_win(sale: Good?) -> List<Move>? {
  played = game.turns.size
  for plan in [promising.tonight?.plan else [], game.night.plan, @route] {
    if played < plan.size and wins(game.market, plan[played..], sale: sale) {
      return plan[played..]
    }
  }

  find_win(game.market, sale: sale)
}
