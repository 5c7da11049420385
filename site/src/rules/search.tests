import ./night { Night }
import ./samples {
  after_moves, careless_night, limes_for_five, sample_market, sample_setting, wait_until,
}
import ./setting { Setting }

test "a plan wins only if all of its moves are allowed, and the coin ends in your purse" {
  dusk = sample_market(Coins { fives: 2 }, [(:noi, Coins { twos: 1, holed: 1 })])
  limes = Move.buy(:limes, Coins { fives: 1 })
  expect wins(dusk, [limes, limes])
  expect not wins(dusk, []) and not wins(dusk, [limes])
  expect not wins(dusk, [limes, :sell(:mango), limes])
  expect not wins(dusk, [limes, limes, :wait])
}

test "a plan that sinks the coin doesn't win" {
  dusk = sample_market(Coins { twenties: 1 }, [(:noi, Coins { tens: 1, fives: 1, holed: 1 })])
  limes = Move.buy(:limes, Coins { twenties: 1 })
  expect wins(dusk, [limes]) and not wins(dusk, [:wait, :wait, limes])
}

// Somchai has no money until you buy a pomelo, and then pays just the price at his next hour.
fn after_a_pomelo_at(time: Int) -> Market {
  setting = Setting { ..sample_setting, places: [0, 2, 10, 7, 9, 8] }
  paid = Coins { fives: 1, twos: 2 }
  var market = Market(setting, sample_market(paid, [(:mali, Coins { ones: 1 })]).money)
  wait_until(edit market, time)
  _ = market.play(:buy(:pomelo, paid))
  wait_until(edit market, 11)
  market
}

test "markets that differ only in the hour when Somchai lost his excuse are searched as one" {
  (early, late) = (after_a_pomelo_at(4), after_a_pomelo_at(6))
  expect early.excuse_lost_at == 5 and late.excuse_lost_at == 10
  expect distinct([Line { market: early, moves: [] }, Line { market: late, moves: [] }]).size == 1
}

// This tries each handful from the purse on each good and coin, and lets the market refuse it.
fn can_win_within(turns: Int, market: Market, sale: Good? = none) -> Bool {
  if market.outcome() is not none or turns == 0 {
    return market.outcome() == :won and (sale.map(good => market.has_sold(good)) else true)
  }

  var hands = Set.of([Coins {}])
  for coin in market.purse().list() {
    for hand in hands.keys() { hands.add(hand.plus(Coins.just(coin))) }
  }

  var moves = Set.of([Move.wait])
  for good in Good.all {
    moves.add(:sell(good))
    for hand in hands {
      moves.add(:buy(good, hand))
      for large in Coin.all {
        if large.value == hand.value() { moves.add(:break_coin(good.seller, large, hand)) }
      }
    }
  }

  moves.keys()
    .any(move => after(market, move) is some(next) and can_win_within(turns - 1, next, sale: sale))
}

test "wherever careless play has led, a win that's three turns away is never missed" {
  set_time_limit(8m)
  var stumped = 0
  for seed in 1..=120 {
    var market = Night.from_seed(seed).dusk
    moves = careless_night(market, seed)
    for move in moves {
      if find_win(market) is some(plan) {
        expect wins(market, plan)
      } else {
        stumped += 1
        expect not can_win_within(3, market)
      }

      _ = market.play(move)
    }
  }

  expect stumped > 100
}

test "a plan wins with a sale only if that good was sold, before the plan or in it" {
  tins = [(Seller.noi, Coins { twos: 1, holed: 1 }), (Seller.heng, Coins { fives: 1 })]
  dusk = sample_market(Coins { fives: 2 }, tins)
  plan: List<Move> = [limes_for_five, :sell(:limes), limes_for_five]
  expect wins(dusk, plan, sale: :limes) and not wins(dusk, plan, sale: :mango)
  expect not wins(dusk, [limes_for_five, limes_for_five], sale: :limes)
  expect not wins(dusk, plan[..2], sale: :limes)
  expect wins(after_moves(dusk, plan[..2]), plan[2..], sale: :limes)
}

test "a win with a sale that's three turns away is never missed either" {
  set_time_limit(8m)
  var found = 0, stumped = 0
  for seed in 1..=40 {
    night = Night.from_seed(seed)
    for good in Good.all {
      // The last turns of a plan are near a win, with goods still to sell and little time for it.
      plan = look_for_win(night.dusk, :quick, sale: good) else continue
      expect wins(night.dusk, plan, sale: good)
      if plan.size < 16 { continue }
      market = after_moves(night.dusk, plan[..plan.size - 3])
      for sale in Good.all {
        if find_win(market, sale: sale) is some(rest) {
          if not market.has_sold(sale) { found += 1 }
          expect wins(market, rest, sale: sale)
        } else {
          stumped += 1
          expect not can_win_within(3, market, sale: sale)
        }
      }
    }
  }

  expect found > 20 and stumped > 100
}
