import ./night { Night }
import ./samples { careless_night, sample_market }

test "a plan wins only if all of its moves are allowed, and the coin ends in your purse" {
  dusk = sample_market(Coins { fives: 2 }, [(:noi, Coins { twos: 1, holed: 1 })])
  limes = Move.buy(:limes, Coins { fives: 1 })
  expect wins(dusk, [limes, limes])
  expect not wins(dusk, []) and not wins(dusk, [limes])
  expect not wins(dusk, [limes, :sell(:mango), limes])
  expect not wins(dusk, [limes, limes, :wait])
}

test "a plan that sinks the coin doesn't win" {
  dusk = sample_market(Coins { twenties: 1 }, [(:noi, Coins { tens: 1, fives: 1, holed: 1 })])
  limes = Move.buy(:limes, Coins { twenties: 1 })
  expect wins(dusk, [limes]) and not wins(dusk, [:wait, :wait, limes])
}

// This tries each handful from the purse on each good and coin, and lets the market refuse it.
fn can_win_within(turns: Int, market: Market) -> Bool {
  if market.outcome() is not none or turns == 0 { return market.outcome() == :won }

  var hands = Set.of([Coins {}])
  for coin in market.purse().list() {
    for hand in hands.keys() { hands.add(hand.plus(Coins.just(coin))) }
  }

  var moves = Set.of([Move.wait])
  for good in Good.all {
    moves.add(:sell(good))
    for hand in hands {
      moves.add(:buy(good, hand))
      for large in Coin.all {
        if large.value == hand.value() { moves.add(:break_coin(good.seller, large, hand)) }
      }
    }
  }

  moves.keys().any(move => after(market, move) is some(next) and can_win_within(turns - 1, next))
}

test "wherever careless play has led, a win that's three turns away is never missed" {
  set_time_limit(8m)
  var stumped = 0
  for seed in 1..=120 {
    var market = Night.from_seed(seed).dusk
    moves = careless_night(market, seed)
    for move in moves {
      if find_win(market) is some(plan) {
        expect wins(market, plan)
      } else {
        stumped += 1
        expect not can_win_within(3, market)
      }

      _ = market.play(move)
    }
  }

  expect stumped > 100
}
