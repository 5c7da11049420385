import json
import test_tabs { BrowserTab, css, open_tab, role, wait }
import ../playing {
  begin_move, coins_in, let_coins_land, open_night, open_with_favors, play_moves, press_beside,
  promise_another_night, promise_tonight, read_diary, store_book_lacking, time_to_promise, tin,
  wait_turns,
}
import ../rules/coins { Coins }
import ../rules/night { Seed, last_seed }
import ../rules/progress { Progress }
import ../rules/samples { night_13_win, night_1_win, pineapple_for_seven }

with test_tabs

const pineapple_promised = "Promised: a pineapple for Auntie Noi"

// A second press that comes this soon overlaps the first.
const before_any_answer = 10ms

fn is_ticked(tab: BrowserTab) -> Bool {
  is_sold = tab.attribute(css(".promised .box"), "aria-label") == "Sold"
  expect tab.count(css(".promised .tick")) == if is_sold { 1 } else { 0 }
  is_sold
}

test "a promise stays with its night, in every tab, and is ticked while the sale stands" {
  set_time_limit(2m)
  (tab, other) = (open_night(12), open_tab("/?night=13"))
  purse = tin(other, "you")
  expect other.count(css(".promised")) == 0
  store_book_lacking(tab, :noi)
  promise_another_night(tab, :noi)
  expect tab.address() == "/?night=13" and tab.count(css("dialog")) == 0
  expect tab.is_visible(pineapple_promised) and other.is_visible(pineapple_promised)
  expect tab.is_visible("9:00 pm") and tin(tab, "you") == purse

  play_moves(tab, [pineapple_for_seven])
  expect not is_ticked(tab)
  play_moves(tab, [:sell(:pineapple), :wait])
  tab.reload()
  expect is_ticked(tab) and is_ticked(other)
  tab.click("Take back")
  expect is_ticked(tab)
  tab.click("Take back")
  expect not is_ticked(tab)

  tab.click("Night 13")
  tab.click("Start over")
  expect tab.is_visible(pineapple_promised)
  tab.visit("/?night=12")
  expect tab.count(css(".promised")) == 0
}

test "a night that's begun or promised in another tab is passed over, and left as it was" {
  set_time_limit(2m)
  (tab, other) = (open_night(9998), open_tab("/?night=9999"))
  wait_turns(other, 1)
  other.visit("/?night=9998")
  store_book_lacking(other, :noi)
  promise_another_night(other, :noi)
  expect other.address() == "/?night=1"
  store_book_lacking(tab, :daeng)
  promise_another_night(tab, :daeng)
  expect tab.address() == "/?night=2" and tab.is_visible("Promised: a mango for Madam Daeng")
  expect other.is_visible(pineapple_promised)
  tab.visit("/?night=9999")
  expect tab.is_visible("9:30 pm") and tab.count(css(".promised")) == 0
}

test "the book says so when every night has been begun" {
  set_time_limit(2m)
  tab = open_night(1)
  var progress = Progress {}
  for seed in 1..=last_seed { progress.record(seed, [:wait]) }
  tab.store(:local, "progress", json.encode(progress))
  store_book_lacking(tab, :mali)
  promise_another_night(tab, :mali)
  expect tab.has_text(css(".life.of-mali [role=alert]"), "There’s no night left for this promise.")
  expect tab.address() == "/?night=1" and tab.count(css(".promised")) == 0
}

// What the open book says beside her favor. It has to say nothing beside any other.
fn hitch_of(tab: BrowserTab, seller: Seller) -> Text {
  expect tab.count(css(".book [role=alert]")) == 1
  tab.texts(css(".life.of-{seller.name} .favor [role=alert]"))[0]
}

// The lines of "Choose a night" that list nights, whether begun or promised.
fn nights_listed(tab: BrowserTab) -> List<Text> {
  tab.click("Night {tab.address().cut('=').1 else "1"}")
  lines = tab.texts(css("dialog p")).filter(line => line.starts_with("Nights"))
  tab.click("Cancel")
  lines
}

fn all_saved(tab: BrowserTab) -> List<Text?> {
  ["progress", "book", "endings", "promises"].map(key => tab.stored(:local, key))
}

test "a promise made partway takes no turn, moves no coin and leaves the diary as it was" {
  set_time_limit(2m)
  tab = open_with_favors(13)
  play_moves(tab, [pineapple_for_seven])
  (diary, coins, saved) = (read_diary(tab), coins_in(tab, ".scene"), all_saved(tab))
  promise_tonight(tab, :noi)
  expect tab.count(css("dialog")) == 0 and tab.is_visible(pineapple_promised) and not is_ticked(tab)
  expect tab.is_visible("9:30 pm") and tin(tab, "you") == "10 1 1"
  expect tab.has_text(css(".basket"), "Auntie Noi") and tab.count(css(".basket li")) == 1
  expect read_diary(tab) == diary and coins_in(tab, ".scene") == coins
  expect all_saved(tab)[..3] == saved[..3]

  play_moves(tab, [:sell(:pineapple)])
  expect is_ticked(tab)
  play_moves(tab, night_13_win[2..])
  expect tab.is_visible("Correct Change") and tab.is_visible("You’ve earned Auntie Noi’s last page")
}

test "a sale that's been made is ticked at once, even in the air, and the promise outlasts it" {
  set_time_limit(2m)
  tab = open_with_favors(21)
  play_moves(tab, [:buy(:lantern, Coins { fives: 1, twos: 1, ones: 1 })])
  begin_move(tab, :sell(:lantern))
  if each(false, true) { let_coins_land() }
  promise_tonight(tab, :somchai)
  expect tab.is_visible("Promised: a lantern for Somchai") and is_ticked(tab)
  tab.click("Book")
  expect tab.count(css(".last-page")) == 0
  tab.click("Close")

  tab.click("Take back")
  expect not is_ticked(tab)
  tab.reload()
  expect tab.is_visible("Promised: a lantern for Somchai")
  tab.click("Night 21")
  tab.click("Start over")
  expect tab.is_visible("9:00 pm") and tab.is_visible("Promised: a lantern for Somchai")
}

test "tonight's promise shows in both tabs, and neither can replace it" {
  set_time_limit(2m)
  (tab, other) = (open_with_favors(13), open_tab("/?night=13"))
  expect nights_listed(other) == []
  promise_tonight(tab, :noi)
  expect tab.is_visible(pineapple_promised) and other.is_visible(pineapple_promised)
  saved = all_saved(tab)
  for (presser, seller) in [(other, Seller.daeng), (tab, Seller.noi)] {
    promise_tonight(presser, seller)
    expect hitch_of(presser, seller) == "Tonight has a promise already."
    expect tab.is_visible(pineapple_promised) and other.is_visible(pineapple_promised)
    expect all_saved(tab) == saved
  }

  press_beside(other, :daeng, "Promise it")
  wait(time_to_promise)
  expect other.address() == "/?night=14" and other.is_visible("9:00 pm")
  expect other.is_visible("Promised: a mango for Madam Daeng")
  expect nights_listed(other) == ["Nights with a promise: 13 (Auntie Noi), 14 (Madam Daeng)"]
}

test "of two tabs that promise tonight at the same moment, one is refused" {
  set_time_limit(2m)
  (tab, other) = (open_with_favors(13), open_tab("/?night=13"))
  for each_tab in [tab, other] { each_tab.click("Book") }
  press_beside(tab, :noi, "Promise for tonight")
  wait(before_any_answer)
  press_beside(other, :daeng, "Promise for tonight")
  expect other.count(css(".hitch")) == 0
  wait(time_to_promise)
  expect tab.count(css(".book")) == 0
    and hitch_of(other, :daeng) == "Tonight has a promise already."
  expect tab.is_visible(pineapple_promised) and other.is_visible(pineapple_promised)
}

test "of two presses that overlap in one book, each stands, or is refused while it's still open" {
  set_time_limit(2m)
  tab = open_with_favors(13)
  tab.click("Book")
  press_beside(tab, :noi, "Promise for tonight")
  wait(before_any_answer)
  is_for_tonight = each(true, false)
  press_beside(tab, :daeng, if is_for_tonight { "Promise for tonight" } else { "Promise it" })
  wait(time_to_promise * 2)
  if is_for_tonight {
    expect hitch_of(tab, :daeng) == "Tonight has a promise already."
    expect tab.is_visible(pineapple_promised)
  } else {
    expect tab.count(css(".book")) == 0
    expect nights_listed(tab) == ["Nights with a promise: 13 (Auntie Noi), 14 (Madam Daeng)"]
  }
}

test "a promise is made for the night in which it was pressed, though the book is closed at once" {
  set_time_limit(2m)
  tab = open_with_favors(13)
  tab.click("Book")
  press_beside(tab, :noi, "Promise for tonight")
  tab.click("Close")
  tab.click("Night 13")
  tab.type("Night number", "7")
  tab.click("Start at dusk")
  wait(time_to_promise)
  expect tab.count(css(".promised")) == 0
  expect nights_listed(tab) == ["Nights with a promise: 13 (Auntie Noi)"]
}

test "where nothing can be saved, a promise doesn't wait for ever to hear of the one before" {
  set_time_limit(2m)
  tab = open_with_favors(13)
  tab.set_storage_full(true)
  promise_tonight(tab, :noi)
  tab.click("Book")
  press_beside(tab, :daeng, "Promise it")
  wait(2s)
  expect nights_listed(tab) == ["Nights with a promise: 13 (Auntie Noi), 14 (Madam Daeng)"]
}

test "a night that's over can't be promised until it's tried again" {
  set_time_limit(2m)
  tab = open_with_favors(1)
  if each(true, false) { play_moves(tab, night_1_win) } else { wait_turns(tab, 18) }
  saved = all_saved(tab)
  promise_tonight(tab, :lek)
  expect hitch_of(tab, :lek) == "The night is over, so it’s too late to promise this for tonight."
  expect tab.count(css(".promised")) == 0 and all_saved(tab) == saved

  tab.click("Close")
  tab.click("Try this night again")
  promise_tonight(tab, :lek)
  expect tab.is_visible("Night 1") and tab.is_visible("Promised: noodles for Little Lek")
}

test "a favor with no way tonight is refused, and another can be promised in its place" {
  set_time_limit(2m)
  tab = open_with_favors(7)
  saved = all_saved(tab)
  promise_tonight(tab, :heng)
  expect hitch_of(tab, :heng)
    == "Grandmother sees no way to do this favor and win tonight, even from dusk."
  expect tab.count(css(".promised")) == 0 and all_saved(tab) == saved
  press_beside(tab, :noi, "Promise for tonight")
  wait(time_to_promise)
  expect tab.is_visible("Night 7") and tab.is_visible(pineapple_promised)
}

test "a refusal doesn't keep the book open for a later promise, and is gone when it's reopened" {
  set_time_limit(2m)
  tab = open_with_favors(7)
  promise_tonight(tab, :heng)
  expect hitch_of(tab, :heng).starts_with("Grandmother sees no way")
  press_beside(tab, :lek, "Promise it")
  wait(time_to_promise)
  expect tab.count(css(".book")) == 0 and tab.is_visible("Night 9")
  expect nights_listed(tab) == ["Nights with a promise: 9 (Little Lek)"]
  tab.click("Book")
  expect tab.count(css(".favor")) == 6 and tab.count(css(".book [role=alert]")) == 0
}

test "either button can be pressed from the keyboard, which gives the focus back" {
  set_time_limit(2m)
  (tab, tabs) = (open_with_favors(13), each(1, 2))
  tab.press_in("Book", "enter")
  for _ in 0..tabs { tab.press("tab") }
  tab.press(each("enter", "space"))
  wait(time_to_promise)
  expect tab.is_visible(pineapple_promised) and tab.is_focused("Book")
  expect (tab.address() == "/?night=13") == (tabs == 2)
}

const saved_by_older_page = `[[13,{"seller":"noi","plan":[{"buy":["pineapple",{"ones":0,"twos":0,"holed":0,"fives":0,"tens":1,"twenties":0}]},{"sell":"pineapple"},{"buy":["limes",{"ones":0,"twos":0,"holed":0,"fives":0,"tens":1,"twenties":0}]},{"buy":["limes",{"ones":0,"twos":0,"holed":0,"fives":1,"tens":0,"twenties":0}]}]}]]`

test "promised nights are listed by number, begun or not, and an old save keeps its own" {
  set_time_limit(2m)
  tab = open_with_favors(100)
  tab.store(:local, "promises", saved_by_older_page)
  promise_tonight(tab, :mali)
  tab.visit("/?night=2")
  wait_turns(tab, 1)
  promise_tonight(tab, :lek)
  tab.visit("/?night=13")
  expect tab.is_visible(pineapple_promised)
  expect nights_listed(tab) == [
    "Nights that you’ve begun: 2",
    "Nights with a promise: 2 (Little Lek), 13 (Auntie Noi), 100 (Mali)",
  ]
}
