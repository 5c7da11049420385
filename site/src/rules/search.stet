// Looks for a way to win, if need be with a sale made. It keeps only the likeliest markets at each
// turn, so it can miss a way that exists, and what it finds may not be the shortest.
import ./cast { Good, Seller }
import ./change { fewest }
import ./coins { Coin, Coins }
import ./market { Market, Move }
import ./setting { turns_in_night }
import ./terms

// A quick search tries only the likeliest payments. A thorough one tries every move, and drops no
// line until it has looked `turns_seen_in_full` ahead.
pub type Care = quick | thorough

pub const turns_seen_in_full = 3

// These are how many lines each keeps from one turn to the next.
const quick_width = 24
const thorough_width = 200

// Each deal that a sale still takes counts as much as a plain 2 that's in the way.
const effort_per_two = 12
const effort_per_step = effort_per_two

// `steps` is how many deals it would still take to make the sale.
data Line { market: Market, moves: List<Move>, effort: Int = 0, steps: Int = 0 }

// The market after one move, or none if it's refused.
fn after(take market: Market, move: Move) -> Market? {
  _ = market.play(move) catch _ { return none }
  market
}

// The market after all of the moves in turn, or none if any is refused.
pub spec fn replayed(start: Market, moves: [Move]) -> Market? {
  last = moves.last() else return start
  after(try replayed(start, moves[..moves.size - 1]), last)
}

proof fn stays_refused(start: Market, moves: [Move], played: Int) {
  require 0 <= played <= moves.size and replayed(start, moves[..played]) is none
  claim replayed(start, moves) is none

  if played < moves.size { stays_refused(start, moves[..moves.size - 1], played) }
}

// Whether every one of the moves is allowed, and they leave the coin with the hole in your purse.
// If there's a `sale`, that good has to have been sold too.
pub fn wins(dusk: Market, moves: [Move], sale: Good? = none) -> Bool {
  claim result
    == (replayed(dusk, moves) is some(end)
      and end.outcome() == :won
      and if sale is some(good) { end.has_sold(good) } else { true })

  var market = copy dusk
  for played, move in moves {
    invariant replayed(dusk, moves[..played]) is some(expected) and identical(expected, market)

    market = after(market, move) else {
      proof stays_refused(dusk, moves, played + 1)
      return false
    }
  }

  market.purse().has(:holed) and sale_left(sale, market) is none
}

// The sale that's still to be made, if there is one.
fn sale_left(sale: Good?, market: Market) -> Good? {
  if market.has_sold(try sale) { none } else { sale }
}

pub fn find_win(start: Market, sale: Good? = none) -> List<Move>? {
  if look_for_win(start, :quick, sale: sale) is some(plan) { return plan }
  look_for_win(start, :thorough, sale: sale)
}

pub fn look_for_win(start: Market, care: Care, sale: Good? = none) -> List<Move>? {
  var lines: List<Line> = [Line { market: start, moves: [] }]
  while not lines.is_empty() {
    var next = List<Line>()
    for line in lines {
      for move in moves_to_try(line.market, care) {
        var market = copy line.market
        _ = market.play(move) catch _ { continue }
        steps = steps_to(sale, market) else continue
        if market.outcome() == :won and steps == 0 {
          return without_detours(start, line.moves + [move], sale)
        }

        if market.outcome() is not none { continue }
        effort = effort_left(market) + effort_per_step * steps
        next.push(Line { effort, steps, moves: line.moves + [move], market })
      }
    }

    next.sort_by(line => (line.effort, line.moves.count(move => move != :wait)))
    lines = if care == :quick { most_varied(next) } else { distinct(next) }
  }

  none
}

// How many deals the sale still takes. It's none if the boats won't come within reach in time to
// make them and leave a turn for the coin.
fn steps_to(sale: Good?, market: Market) -> Int? {
  good = sale_left(sale, market) else return 0
  calls: List<Seller> = if market.in_basket(good) > 0 {
    [good.buyer]
  } else {
    [good.seller, good.buyer]
  }

  var made = 0
  for time in market.time..turns_in_night - 1 {
    if market.setting.range(:you, :seller(calls[made]), time) != :too_far { made += 1 }
    if made == calls.size { return made }
  }

  none
}

// Waits in place of any move, or pair of moves, that the win doesn't need.
fn without_detours(start: Market, take moves: List<Move>, sale: Good?) -> List<Move> {
  for first in 0..moves.size {
    for second in first..moves.size {
      if moves[first] == :wait or moves[second] == :wait { continue }
      var simpler = copy moves
      simpler[first] = :wait
      simpler[second] = :wait
      if wins(start, simpler, sale: sale) { return without_detours(start, simpler, sale) }
    }
  }

  moves
}

// Lines that leave you and the holder with the same coins count as one, to keep the beam varied.
fn most_varied(take lines: List<Line>) -> List<Line> {
  var seen = Set<(Coins, Coins, Int)>(), kept = List<Line>()
  for line in take lines {
    position = (line.market.purse(), holders_tin(line.market), line.steps)
    if seen.has(position) or kept.size == quick_width { continue }
    seen.add(position)
    kept.push(line)
  }

  kept
}

fn distinct(take lines: List<Line>) -> List<Line> {
  var seen = Set<Market>(), kept = List<Line>()
  for line in take lines {
    if kept.size == thorough_width and line.moves.size >= turns_seen_in_full { break }
    position = line.market.without_history()
    if seen.has(position) { continue }
    seen.add(position)
    kept.push(line)
  }

  kept
}

fn holders_tin(market: Market) -> Coins {
  market.holder().map(seller => market.tin(seller)) else Coins {}
}

// A guess at the work that's left. Her plain 2s have to go, and it takes large coins to draw them.
fn effort_left(market: Market) -> Int {
  (tin, purse) = (holders_tin(market), market.purse())
  large_coins = min(purse.fives + purse.tens + purse.twenties, 3)
  goods = min(Good.all.sum(good => market.in_basket(good)), 2)
  effort_per_two * tin.twos + tin.ones - 4 * large_coins - 2 * goods - purse.value() / 5
}

fn moves_to_try(market: Market, care: Care) -> List<Move> {
  var moves: List<Move> = [:wait]
  for seller in Seller.all {
    if market.range_to(seller) != :too_far { moves += deals_with(seller, market, care) }
  }

  moves
}

fn deals_with(seller: Seller, market: Market, care: Care) -> List<Move> {
  var moves = List<Move>()
  for good in Good.all {
    if good.buyer == seller and market.in_basket(good) > 0 { moves.push(:sell(good)) }
    if good.seller != seller { continue }
    for paid in payments(market.purse(), market.setting.price(good), care) {
      moves.push(:buy(good, paid))
    }
  }

  for large in Coin.all {
    if not terms.is_breakable(large) or not market.tin(seller).has(large) { continue }
    for small in swaps(market.purse(), large, care) {
      moves.push(:break_coin(seller, large, small))
    }
  }

  moves
}

// The likeliest are the exact price, and any one coin that's worth more.
fn payments(purse: Coins, price: Int, care: Care) -> List<Coins> {
  if care == :thorough { return handfuls_covering(price, purse) }
  var likely = Coin.all.filter(coin => purse.has(coin) and coin.value > price).map(Coins.just)
  if fewest(purse, price) is some(exact) { likely.push(exact) }
  likely
}

fn swaps(purse: Coins, large: Coin, care: Care) -> List<Coins> {
  if care == :thorough {
    return handfuls_covering(large.value, purse).filter(small => small.value() == large.value)
  }

  if small_change(purse, large) is some(small) { [small] } else { [] }
}

// Every handful that's worth at least `amount` with no coin to spare. The largest coins go in
// first, and none is added once there's enough.
fn handfuls_covering(amount: Int, purse: Coins) -> List<Coins> {
  var handfuls: List<Coins> = [Coins {}]
  for coin in reverse Coin.all {
    var growing = copy handfuls
    for _ in 0..purse.count(coin) {
      growing = growing.filter(it => it.value() < amount).map(it => it.plus(Coins.just(coin)))
      handfuls += growing
    }
  }

  handfuls.filter(handful => handful.value() >= amount)
}

// The fewest of your smaller coins that are worth the same as `large`.
pub fn small_change(purse: Coins, large: Coin) -> Coins? {
  fewest(Coins.from_list(purse.list().filter(coin => coin.value < large.value)), large.value)
}
