fn night_found(seller: Seller, current: Seed, taken: [Seed]) -> Seed? {
  find_night(seller, current, Set.of(taken))?.0
}

fn all_but(free: [Seed]) -> List<Seed> {
  List.filled_by(last_seed, i => Seed(i + 1)).filter(night => not free.has(night))
}

expect chart.size == last_seed

// If this fails, the search has changed, and slow/chart_ways.stet says how to bring the chart
// along.
test "the chart has just the nights on which the search finds a way" {
  set_time_limit(4m)
  for night in 1..=last_seed by 101 {
    dusk = Night.from_seed(night).dusk
    for seller in Seller.all {
      is_found = look_for_win(dusk, :quick, sale: favor(seller)) is not none
      expect is_charted(night, seller) == is_found
    }
  }
}

test "any favor can be promised within a few nights, by a plan that sells and wins" (
  seller: Seller,
  current: Seed,
) {
  (night, promise) = find_night(seller, current, Set()) else panic("no night was found")
  expect 1 <= (night - current).floor_mod(last_seed) <= 10

  var market = Night.from_seed(night).dusk
  for move in promise.plan { _ = market.play(move) }
  expect market.purse().has(:holed) and promise.plan.has(:sell(favor(seller)))
}

test "nights are tried in order from the next, round past 9,999, and the current one last" {
  for night in [1, 4, 5, 9999] { expect is_charted(night, :noi) }
  expect night_found(:noi, 3, []) == 4 and night_found(:noi, 3, [4]) == 5
  expect night_found(:noi, 9998, []) == 9999 and night_found(:noi, 9998, [9999]) == 1
  expect night_found(:noi, 9999, []) == 1
  expect night_found(:noi, 5, all_but([4, 5])) == 4 and night_found(:noi, 5, all_but([5])) == 5
  expect night_found(:noi, 5, all_but([])) is none
}

test "no night is found when only those with no way are left" {
  for seller in Seller.all {
    with_a_way = all_but([]).filter(night => is_charted(night, seller))
    expect with_a_way.size > 7500 and night_found(seller, 1, with_a_way) is none
  }
}
