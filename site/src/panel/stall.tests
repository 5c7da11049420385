import test_tabs { css, wait }
import ../playing { coins_in, hail, open_night, play_moves, prepare_move, skip_ahead, wait_turns }
import ../rules/coins { Coins }
import ../rules/night { Night }
import ../rules/samples { careless_night, limes_for_five, limes_for_ten }

with test_tabs

test "Noi has no more limes to spare for you, and still sells some to Daeng" {
  tab = open_night(13)
  wait_turns(tab, 1)
  play_moves(tab, [limes_for_ten, limes_for_five, limes_for_five])
  expect tab.texts(css("[aria-label^=Buy] small")) == ["0 to spare", "3 to spare"]
  prepare_move(tab, :buy(:limes, Coins { twos: 2 }))
  expect coins_in(tab, ".purse [aria-pressed=true]") == "2 2"
  expect tab.is_visible("Auntie Noi has no more to spare.") and tab.is_disabled("Toss")

  wait_turns(tab, 2)
  tab.click("Wait")
  expect tab.texts(css(".now b")) == ["12:00 am"]
    and tab.has_text(css(".forecast"), "Madam Daeng →")
  expect coins_in(tab, ".in-the-air") == "10"
  wait(1100ms)
  expect coins_in(tab, ".in-the-air") == "5 2"
}

test "every stall counts down what's to spare by your purchases alone, and says so" {
  set_time_limit(4m)
  (tab, dusk) = (open_night(19), Night.from_seed(19).dusk)
  var seen = Set<(Good, Int)>()
  for whim in 0..300 {
    var market = copy dusk
    moves = careless_night(dusk, whim)
    for time, move in moves {
      for good in Good.all {
        spare = 3 - moves[..time].count(made => made is :buy(bought, _) and bought == good)
        if market.range_to(good.seller) == :too_far or seen.has((good, spare)) { continue }
        seen.add((good, spare))
        skip_ahead(tab, 19, moves[..time])
        prepare_move(tab, :buy(good, Coins {}))
        expect tab.texts(css(".choice[aria-pressed=true] small")) == ["{spare} to spare"]
        expect tab.is_visible("{good.seller.title} has no more to spare.") == (spare == 0)
      }

      _ = market.play(move)
    }
  }

  // Each good was read at every count, from 3 down to 0.
  expect seen.size == Good.all.size * 4
}

test "a stall that's out of reach says when it will be back, or that it won't" {
  tab = open_night(1)
  wait_turns(tab, 13)
  hail(tab, :somchai)
  expect tab.texts(css(".whereabouts")) == ["Gone for the night"]
  hail(tab, :mali)
  expect tab.texts(css(".whereabouts")) == ["In reach in 4 turns"]
}
