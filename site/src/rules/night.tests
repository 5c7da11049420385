import ./canal { distance_squared, mooring }

expect deal_winnable(spare_seed) is not none

test "a night's plan wins it" (seed: Seed) {
  night = Night.from_seed(seed)
  var market = copy night.dusk
  for move in night.plan { _ = market.play(move) }
  expect market.outcome() == :won
}

test "at dusk the only coin with a hole is three boats away" {
  dusk = Night.from_seed(each(1..=20)).dusk
  expect dusk.money.at_dusk.holed == 1 and dusk.holder() == :noi
  expect dusk.range_to(:noi) == :too_far

  // One boat is beside you now, a second passes in two turns, and hers is the third.
  beside_you = [0, 2, 4].map(
    time => Seller.all.min_by(
      seller => distance_squared(mooring, dusk.setting.position(:seller(seller), time))
    )
  )
  expect beside_you.find(:noi) == 2 and beside_you[0] != beside_you[1]
}

test "left alone, Somchai overpays all night" {
  var market = Night.from_seed(each(1..=20)).dusk
  while market.outcome() is none {
    if market.play(:wait).aside is some(aside) and aside.errand == :courtship {
      expect aside.result is :overpaid(_)
    }
  }

  expect market.outcome() == :dawn and not market.is_change_fixed()
}

test "a seed always deals the same night, and the next seed another" {
  expect Night.from_seed(7) == Night.from_seed(7)
  expect Night.from_seed(7) != Night.from_seed(8)
}
