// A market whose every number is written out, for tests to work their answers from, and nights of
// careless play.
import random { Rng }
import ./canal { Rain }
import ./cast { Good, Seller }
import ./coins { Coin, Coins }
import ./market { Market, Move, Turn }
import ./money { Money }
import ./setting { Setting }

// Noi starts beside you, with Daeng and Heng a long toss away on either side.
pub const sample_setting = Setting {
  places: [0, 2, 10, 4, 6, 8],
  is_mirrored: false,
  rains: [Rain.steady; 19],
  prices: [3, 6, 4, 8, 2, 7, 9, 3, 7, 4],
}

// The tins that aren't listed are empty.
pub fn sample_market(purse: Coins, tins: [(Seller, Coins)]) -> Market {
  var all = [Coins {}; 7]
  all[0] = purse
  for (seller, tin) in tins { all[Int(seller) + 1] = tin }
  Market(sample_setting, Money(all))
}

// Each of the moves has to be allowed.
pub fn after_moves(take market: Market, moves: [Move]) -> Market {
  for move in moves {
    _ = market.play(move) catch _ { panic("a move was refused") }
  }

  market
}

pub fn wait_until(edit market: Market, time: Int) {
  while market.time < time { _ = market.play(:wait) }
}

// Whether Somchai paid just a candle's price in this turn.
pub fn is_candle_at_its_price(turn: Turn) -> Bool {
  turn.aside?.errand == :courtship and turn.aside?.result == :correct_change
}

// Most of these are refused, as a careless player's would be.
fn careless_move(edit rng: Rng, purse: Coins) -> Move {
  good = Good.all[rng.below(Good.all.size)]
  hand = Coins.from_list(rng.sample(purse.list(), rng.between(1, 4)))
  match rng.below(60) {
    0 => :wait
    1..=10 => :sell(good)
    11..=30 => :break_coin(good.seller, Coin.all[rng.below(Coin.all.size)], hand)
    else => :buy(good, hand)
  }
}

// The careless moves that are allowed, from here to the end of the night.
pub fn careless_night(take market: Market, whim: Int) -> List<Move> {
  var moves = List<Move>(), rng = random.new(whim)
  while market.outcome() is none {
    move = careless_move(edit rng, market.purse())
    _ = market.play(move) catch _ { continue }
    moves.push(move)
  }

  moves
}

pub const limes_for_ten = Move.buy(:limes, Coins { tens: 1 })
pub const limes_for_five = Move.buy(:limes, Coins { fives: 1 })
pub const coffee_for_ten = Move.buy(:coffee, Coins { tens: 1 })
pub const coffee_for_five = Move.buy(:coffee, Coins { fives: 1 })
pub const rambutans_for_ten = Move.buy(:rambutans, Coins { tens: 1 })
pub const pineapple_for_seven = Move.buy(:pineapple, Coins { fives: 1, twos: 1 })

// In night 1, after `coffee_for_ten` and eight waits, this lets Somchai pay just a candle's price.
pub const break_somchais_five = Move.break_coin(:somchai, :five, Coins { twos: 2, ones: 1 })

// These win the nights that they're named for.
pub const night_1_win: List<Move> = [
  :buy(:coffee, Coins { twos: 1, ones: 1 }),
  :wait,
  :wait,
  limes_for_ten,
  :sell(:coffee),
  :break_coin(:heng, :five, Coins { twos: 2, ones: 1 }),
  limes_for_five,
]

pub const night_2_win: List<Move> = [
  :buy(:rambutans, Coins { twos: 1 }),
  :sell(:rambutans),
  :wait,
  limes_for_ten,
  limes_for_five,
  limes_for_five,
]

pub const night_3_win: List<Move> = [
  :buy(:noodles, Coins { fives: 1, twos: 1, ones: 1 }),
  :sell(:noodles),
  limes_for_ten,
  limes_for_ten,
]

pub const night_13_win: List<Move> = [
  pineapple_for_seven,
  :sell(:pineapple),
  limes_for_ten,
  :buy(:mango, Coins { tens: 1 }),
]
