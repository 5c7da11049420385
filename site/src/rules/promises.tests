import ./samples { after_moves, careless_night }

fn night_found(seller: Seller, current: Seed, taken: [Seed]) -> Seed? {
  find_for_another_night(seller, current, Set.of(taken))?.0
}

fn all_but(free: [Seed]) -> List<Seed> {
  List.filled_by(last_seed, i => Seed(i + 1)).filter(night => not free.has(night))
}

expect chart.size == last_seed

// This compares 99 nights. If it fails, the search has changed, and slow/chart_ways.stet says how
// to bring the chart along. A stale chart could pass over a night, but couldn't promise a bad one.
test "the chart has just the nights on which the search finds a way" {
  set_time_limit(4m)
  for night in 1..=last_seed by 101 {
    dusk = Night.from_seed(night).dusk
    for seller in Seller.all {
      is_found = look_for_win(dusk, :quick, sale: favor(seller)) is not none
      expect is_charted(night, seller) == is_found
    }
  }
}

// The chart has a way on 75% to 92% of nights, depending on the favor. So "Promise it" takes one
// search however many nights are taken, and another only if a second window takes its night. That
// took at most a quarter of a second, as measured by hand in Chromium with some 7,500 nights begun.
test "any favor can be promised within a few nights, by a plan that sells and wins" (
  seller: Seller,
  current: Seed,
) {
  (night, promise) = find_for_another_night(seller, current, Set()) else panic("no night was found")
  expect 1 <= (night - current).floor_mod(last_seed) <= 10
  end = after_moves(Night.from_seed(night).dusk, promise.plan)
  expect end.purse().has(:holed) and promise.plan.has(:sell(favor(seller)))
}

test "nights are tried in order from the next, round past 9,999, and the current one last" {
  for night in [1, 4, 5, 9999] { expect is_charted(night, :noi) }
  expect night_found(:noi, 3, []) == 4 and night_found(:noi, 3, [4]) == 5
  expect night_found(:noi, 9998, []) == 9999 and night_found(:noi, 9998, [9999]) == 1
  expect night_found(:noi, 9999, []) == 1
  expect night_found(:noi, 5, all_but([4, 5])) == 4 and night_found(:noi, 5, all_but([5])) == 5
  expect night_found(:noi, 5, all_but([])) is none
}

test "no night is found when only those with no way are left" {
  for seller in Seller.all {
    with_a_way = all_but([]).filter(night => is_charted(night, seller))
    expect with_a_way.size > 7500 and night_found(seller, 1, with_a_way) is none
  }
}

fn plan_after(night: Seed, seller: Seller, played: [Move]) -> List<Move>? {
  find_for_tonight(night, seller, played, after_moves(Night.from_seed(night).dusk, played))?.plan
}

test "a favor that can be promised at dusk can be at any turn, by a plan that sells and wins" {
  set_time_limit(4m)
  var from_here = 0, from_dusk = 0
  for night in 1..=12 {
    (seller, dusk) = (Seller.all[night % 6], Night.from_seed(night).dusk)
    moves = careless_night(dusk, night)
    for turn in 0..moves.size {
      plan = plan_after(night, seller, moves[..turn]) else panic("no way in night {night}")
      expect after_moves(dusk, plan).purse().has(:holed) and plan.has(:sell(favor(seller)))
      if plan.starts_with(moves[..turn]) {
        from_here += 1
      } else {
        // Nothing is taken back that needn't be, as far as Grandmother can see.
        expect search.find_win(after_moves(dusk, moves[..turn]), sale: favor(seller)) is none
        from_dusk += 1
      }
    }
  }

  expect from_here > 50 and from_dusk > 50
}

// At dusk a way is found on 96% to 99% of all nights, depending on the favor.
test "tonight can be promised on most of the nights that the chart passes over" {
  set_time_limit(4m)
  for seller in Seller.all {
    uncharted = all_but([]).filter(night => not is_charted(night, seller))[..20]
    expect uncharted.count(night => plan_after(night, seller, []) is not none) >= 14
  }
}

// At dusk in nights 1 to 300, at least 26 of the 38 favors that were refused could have been done.
// The slowest refusals of all 9,999 nights, one turn in, took under a second, as measured by hand
// in Chromium.
test "there's no promise for tonight where no way is found, at dusk or later" {
  expect plan_after(7, :heng, []) is none and plan_after(7, :heng, [:wait]) is none
  expect plan_after(7, :noi, []) is not none
}

test "a way that's found only from this turn is enough" {
  set_time_limit(2m)
  var rescued = 0
  for (night, seller) in [(20, Seller.daeng), (42, Seller.heng), (42, Seller.somchai)] {
    expect plan_after(night, seller, []) is none
    moves = careless_night(Night.from_seed(night).dusk, night)
    for turn in 1..moves.size {
      if plan_after(night, seller, moves[..turn]) is some(plan) {
        expect plan.starts_with(moves[..turn])
        rescued += 1
      }
    }
  }

  expect rescued > 0
}
