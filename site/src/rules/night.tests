import ./canal { distance_squared, mooring }
import ./coins { Coin }
import ./money { Toss }
import ./samples { after_moves }

expect deal_winnable(spare_seed) is not none

test "a night's plan wins it" (seed: Seed) {
  night = Night.from_seed(seed)
  expect after_moves(night.dusk, night.plan).outcome() == :won
}

fn starts_three_boats_away(dusk: Market) -> Bool {
  // One boat is beside you now, a second passes in two turns, and hers is the third.
  beside_you = [0, 2, 4].map(
    time => Seller.all.min_by(
      seller => distance_squared(mooring, dusk.setting.position(:seller(seller), time))
    )
  )

  dusk.money.at_dusk.holed == 1
    and dusk.holder() == :noi
    and dusk.range_to(:noi) == :too_far
    and beside_you.find(:noi) == 2
    and beside_you[0] != beside_you[1]
}

// This goes by the last toss, and not by `wins`.
fn ends_with_the_coin_as_change(night: Night) -> Bool {
  var market = copy night.dusk, last: Toss? = none
  for move in night.plan { last = market.play(move).exchange?.back }
  change = last else return false
  night.plan.last() is some(:buy(_, _))
    and change.to == :you
    and change.caught().has(:holed)
    and market.outcome() == :won
}

fn overpays_until_dawn(take market: Market) -> Bool {
  while market.outcome() is none {
    aside = market.play(:wait).aside else continue
    if aside.errand == :courtship and aside.result is not :overpaid(_) { return false }
  }

  market.outcome() == :dawn and not market.loses_excuse_by_next_candle()
}

fn numbers_dealt(dusk: Market) -> List<Int> {
  setting = dusk.setting
  tins = Seller.all.map(seller => dusk.tin(seller)) + [dusk.purse()]
  tins.flat_map(tin => Coin.all.map(coin => Int(tin.count(coin))))
    + setting.prices.map(price => Int(price))
    + setting.rains.map(rain => Int(rain))
    + setting.places
    + [if setting.is_mirrored { 1 } else { 0 }]
}

// This runs the rules as native code. To run it on the page's JavaScript, which takes some three
// minutes, use `stet test site/src/rules/night.tests --js`.
test "all 9,999 seeds deal a night of their own, which starts as the story says and can be won" {
  set_time_limit(9m)
  var dusks = Set<Market>(), fingerprint = 0
  for seed in 1..=last_seed {
    night = deal_winnable(seed) else panic("seed {seed} needs the spare night")
    expect starts_three_boats_away(night.dusk)
    expect ends_with_the_coin_as_change(night)
    expect overpays_until_dawn(night.dusk)
    dusks.add(night.dusk)
    for number in numbers_dealt(night.dusk) { fingerprint = fingerprint *% 31 +% number }
  }

  expect dusks.size == 9999

  // Links and saved turns name a night only by its seed, so a seed has to go on dealing the same
  // one. A change to the rules or to the search can alter which deal is accepted.
  expect fingerprint == -6372255967744312639
}

test "a seed always deals the same night, and the next seed another" {
  expect Night.from_seed(7) == Night.from_seed(7)
  expect Night.from_seed(7) != Night.from_seed(8)
}
