import test_tabs { BrowserTab, css }
import ../playing {
  endings_shown, hail, let_coins_land, open_night, play_moves, prepare_move, skip_ahead, tin,
  wait_turns,
}
import ../rules/coins { Coins }
import ../rules/night { Night }
import ../rules/samples {
  careless_night, coffee_for_ten, limes_for_five, night_13_win, night_1_win,
}

with test_tabs

test "the coin comes home as change, and the courtship goes on as it was" {
  tab = open_night(1)
  play_moves(tab, night_1_win[..5])
  hail(tab, :heng)
  tab.click("Break a 5")
  tab.click("Toss")
  let_coins_land()
  expect tab.has_text(css(".forecast"), "Auntie Noi can’t make 7 in change.")
  prepare_move(tab, limes_for_five)
  expect tab.is_visible("That’s Grandmother’s coin!")
  tab.click("Toss")
  let_coins_land()
  expect endings_shown(tab) == ["Correct Change", "Still Owing"] and tin(tab, "you").has('O')

  tab.click("Look around")
  expect tab.is_disabled("Wait") and tab.is_disabled("Buy limes for 3")
  tab.click("Take back")
  play_moves(tab, [limes_for_five])
  expect endings_shown(tab) == ["Correct Change", "Still Owing"]
}

// This is the example in README.md.
test "night 13 is won in four turns, and its ending can be closed and read again" {
  tab = open_night(13)
  play_moves(tab, night_13_win[..3])
  expect tab.is_visible("Grandmother’s is the only 2 left in Auntie Noi’s tin.")
  play_moves(tab, night_13_win[3..])
  expect endings_shown(tab) == ["Correct Change", "Still Owing"]
  tab.click("Look around")
  expect tab.count(css("dialog")) == 0 and tab.texts(css(".closing p")) == ["The night is over."]
  tab.click("Read the ending")
  expect endings_shown(tab) == ["Correct Change", "Still Owing"]
}

test "small coins in Somchai's tin spoil it, and you're warned first" {
  tab = open_night(1)
  play_moves(tab, [coffee_for_ten])
  wait_turns(tab, 8)
  hail(tab, :somchai)
  tab.click("Break a 5")
  expect tab.is_visible("This would fix Somchai’s change.")
  tab.click("Toss")
  let_coins_land()
  wait_turns(tab, 8)
  expect endings_shown(tab) == ["In Circulation", "Even"]
}

test "fixing his change does no harm once he has the lantern" {
  tab = open_night(1)
  play_moves(tab, [coffee_for_ten])
  wait_turns(tab, 7)
  play_moves(tab, [:buy(:lantern, Coins { fives: 1, twos: 2 }), :sell(:lantern)])
  wait_turns(tab, 8)
  expect endings_shown(tab) == ["In Circulation", "One Rope"]
}

// He overpays for his next candle with two of them, which gives Mali change for the one after.
test "you're warned before you toss Somchai 2s that will fix his change only later" {
  tab = open_night(18)
  moves = careless_night(Night.from_seed(18).dusk, 188)
  skip_ahead(tab, 18, moves[..6])
  prepare_move(tab, moves[6])
  was_warned = tab.is_visible("This would fix Somchai’s change.")
  tab.click("Toss")
  let_coins_land()
  wait_turns(tab, 11)
  expect endings_shown(tab) == ["In Circulation", "Even"]
  expect was_warned
}

fn ends_with_change_fixed(take market: Market) -> Bool {
  while market.outcome() is none { _ = market.play(:wait) }
  endings_of(market).any(ending => ending is :even | :one_rope)
}

test "the warning is on just the moves that would change how the courtship ends" {
  set_time_limit(4m)
  seed: Seed = each(18, 36)
  (tab, dusk) = (open_night(seed), Night.from_seed(seed).dusk)
  var warnings = 0
  for whim in seed * 10..seed * 10 + 20 {
    var market = copy dusk
    moves = careless_night(dusk, whim)
    for time, move in moves {
      before = copy market
      _ = market.play(move)
      spoils_it = ends_with_change_fixed(market) and not ends_with_change_fixed(before)

      // Most turns have nothing to do with his change, and the page is too slow to try them all.
      is_same = market.loses_excuse_by_next_candle() == before.loses_excuse_by_next_candle()
      if not spoils_it and is_same { continue }
      skip_ahead(tab, seed, moves[..time])
      prepare_move(tab, move)
      expect tab.is_visible("This would fix Somchai’s change.") == spoils_it
      if spoils_it { warnings += 1 }
      skip_ahead(tab, seed, moves[..time + 1])
    }
  }

  expect warnings >= 3
}
