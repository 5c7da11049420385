import test_tabs { BrowserTab, css, wait }
import ./playing { begin_move, coins_in, open_night, play_moves, prepare_move, tin, wait_turns }
import ./rules/samples { rambutans_for_ten }

with test_tabs

// Daeng is a long toss away, and her change from a 10 is 5 + 2 + 1.
test "the payment flies, and then the change, and what falls short stays on the bed" {
  tab = open_night(1)
  prepare_move(tab, rambutans_for_ten)
  expect tab.is_visible("(a 1 falls short)")
  tab.click("Toss")
  expect coins_in(tab, ".in-the-air") == "10" and tin(tab, "you") == "2 1 1"
  wait(1100ms)
  expect coins_in(tab, ".in-the-air") == "5 2 1" and tin(tab, "daeng") == "20 10 10 5"
  wait(5s)
  expect tin(tab, "you") == "5 2 2 1 1" and coins_in(tab, ".bed") == "1"
  wait_turns(tab, 1)
  expect coins_in(tab, ".bed").starts_with("1")
}

test "Somchai's coin flies from his tin to Mali's" {
  set_time_limit(2m)
  tab = open_night(1)
  tab.click("Wait")
  expect tab.attribute(css(".in-the-air > g"), "transform") == "translate(985 331)"
  expect (tab.attribute(css(".glide"), "style") else "").contains("translate: -35px -204px")
}

test "the picture has all 43 coins at every moment" {
  tab = open_night(1)
  always(
    () => tab.count(css(".scene .coin")) == 43,
    () => {
      play_moves(tab, [rambutans_for_ten])
      wait_turns(tab, 6)
    },
  )
}

test "no second turn starts while coins are in the air, and Skip lands them" {
  tab = open_night(1)
  begin_move(tab, rambutans_for_ten)
  expect tab.is_disabled("Toss") and tab.is_disabled("Wait")
  tab.click("Skip")
  expect tin(tab, "you") == "5 2 2 1 1" and not tab.is_disabled("Wait")
}

test "a turn can be taken back in the middle of a toss" {
  tab = open_night(1)
  begin_move(tab, rambutans_for_ten)
  wait(1500ms)
  tab.click("Take back")
  wait(5s)
  expect tin(tab, "you") == "10 2 1 1" and tab.count(css(".in-the-air, .bed .coin")) == 0
}

test "with reduced motion, a turn is over at once" {
  set_time_limit(2m)
  tab = open_night(1)
  tab.set_reduced_motion(true)
  begin_move(tab, rambutans_for_ten)
  expect tin(tab, "you") == "5 2 2 1 1"
}

fn rings_shown(tab: BrowserTab) -> Int { tab.count(css(".reach, .easy-reach")) }

fn watch_daeng_toss_a_twenty() -> BrowserTab {
  tab = open_night(8)
  wait_turns(tab, 1)
  tab.click("Wait")
  expect coins_in(tab, ".in-the-air") == "20"
  expect rings_shown(tab) == 4 and tab.count(css(".rings.faded")) == 1
  tab
}

test "Take back takes the buyer's rings away with her coin" {
  tab = watch_daeng_toss_a_twenty()
  tab.click("Take back")
  always(() => rings_shown(tab) == 2 and tab.count(css(".faded")) == 0, () => wait(5s))
  expect tab.texts(css(".now b")) == ["9:30 pm"] and coins_in(tab, ".bed") == ""
}

test "the buyer's rings go at once for Skip, for Z, and for starting over" {
  tab = watch_daeng_toss_a_twenty()
  match each("Skip", "z", "Start over") {
    "Skip" => tab.click("Skip")
    "z" => tab.press("z")
    else => {
      tab.click("Night 8")
      tab.click("Start over")
    }
  }

  expect rings_shown(tab) == 2 and tab.count(css(".faded, .in-the-air")) == 0
}

test "an errand in which no coin is tossed has no rings" {
  tab = open_night(50)
  wait_turns(tab, 1)
  expect tab.has_text(css(".forecast"), "Auntie Noi can’t make 18 in change.")
  always(
    () => rings_shown(tab) == 2 and tab.count(css(".faded, .in-the-air")) == 0,
    () => wait_turns(tab, 1),
  )

  expect tab.texts(css(".now b")) == ["10:00 pm"]
}
