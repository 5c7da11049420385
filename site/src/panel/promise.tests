import json
import test_tabs { BrowserTab, css, open_tab, role }
import ../playing { open_night, play_moves, promise_favor, tin, wait_turns }
import ../rules/coins { Coins }
import ../rules/night { Seed, last_seed }
import ../rules/progress { Progress }

with test_tabs

const pineapple_promised = "Promised: a pineapple for Auntie Noi"

fn is_ticked(tab: BrowserTab) -> Bool {
  is_sold = tab.attribute(css(".promised .box"), "aria-label") == "Sold"
  expect tab.count(css(".promised .tick")) == if is_sold { 1 } else { 0 }
  is_sold
}

test "a promise stays with its night, in every tab, and is ticked while the sale stands" {
  set_time_limit(2m)
  (tab, other) = (open_night(12), open_tab("/?night=13"))
  purse = tin(other, "you")
  expect other.count(css(".promised")) == 0
  promise_favor(tab, :noi)
  expect tab.address() == "/?night=13" and tab.count(css("dialog")) == 0
  expect tab.is_visible(pineapple_promised) and other.is_visible(pineapple_promised)
  expect tab.is_visible("9:00 pm") and tin(tab, "you") == purse

  play_moves(tab, [:buy(:pineapple, Coins { fives: 1, twos: 1 })])
  expect not is_ticked(tab)
  play_moves(tab, [:sell(:pineapple), :wait])
  tab.reload()
  expect is_ticked(tab) and is_ticked(other)
  tab.click("Take back")
  expect is_ticked(tab)
  tab.click("Take back")
  expect not is_ticked(tab)

  tab.click("Night 13")
  tab.click("Start over")
  expect tab.is_visible(pineapple_promised)
  tab.visit("/?night=12")
  expect tab.count(css(".promised")) == 0
}

test "a night that's begun or promised in another tab is passed over, and left as it was" {
  set_time_limit(2m)
  (tab, other) = (open_night(9998), open_tab("/?night=9999"))
  wait_turns(other, 1)
  other.visit("/?night=9998")
  promise_favor(other, :noi)
  expect other.address() == "/?night=1"
  promise_favor(tab, :daeng)
  expect tab.address() == "/?night=2" and tab.is_visible("Promised: a mango for Madam Daeng")
  expect other.is_visible(pineapple_promised)
  tab.visit("/?night=9999")
  expect tab.is_visible("9:30 pm") and tab.count(css(".promised")) == 0
}

test "the book says so when every night has been begun" {
  set_time_limit(2m)
  tab = open_night(1)
  var progress = Progress {}
  for seed in 1..=last_seed { progress.record(seed, [:wait]) }
  tab.store(:local, "progress", json.encode(progress))
  promise_favor(tab, :mali)
  expect tab.has_text(css(".life.of-mali [role=alert]"), "There’s no night left for this promise.")
  expect tab.address() == "/?night=1" and tab.count(css(".promised")) == 0
}
