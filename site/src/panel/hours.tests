import test_tabs { BrowserTab, css }
import ../playing { buy, deal, open_night, skip_ahead, toss, wait_turns }
import ../rules/night { Night }
import ../rules/samples { careless_night }

with test_tabs

test "the strip tells the time, and what's coming" {
  tab = open_night(1)
  expect tab.texts(css(".now > *")) == ["9:00 pm", "Steady rain, 18 turns left"]
  expect [3, 4, 5].map(n => tab.attribute(css(".hours li:nth-child({n})"), "data-tip") else "") == [
    "10:00 pm. Downpour. The coin is out of reach.",
    "10:30 pm. Downpour. The coin is a long toss away. Old Heng is due to buy limes.",
    "11:00 pm. Downpour. The coin is an easy toss away.",
  ]
  toss(tab, "Wait")
  expect tab.texts(css(".now > *")) == ["9:30 pm", "Downpour, 17 turns left"]
  expect tab.attribute(css(".hours .past"), "data-tip")
    == "9:00 pm. Steady rain. Somchai is due to buy a candle."
}

// Tabs along the strip, and returns all that Enter brings up there.
fn found_by_keys(tab: BrowserTab) -> Text {
  var found = ""
  tab.focus("How to play")
  tab.press("tab")
  while tab.count(css(".hours :focus")) == 1 {
    tab.press("enter")
    found.add(tab.texts(css("dialog, [role=dialog], [role=tooltip]")).join(" "))
    tab.press("escape")
    tab.press("tab")
  }

  found
}

test "with only a keyboard, you can find out whose errand is due when" {
  expect found_by_keys(open_night(1)).contains("Old Heng is due to buy limes.")
}

test "all that a mouse finds by hovering can be found with the keyboard" {
  tab = open_night(each(1, 77))
  wait_turns(tab, each(0, 3))
  found = found_by_keys(tab)
  tips = "[data-tip]:not(button, [tabindex='0'])"
  expect tab.count(css(tips)) == turns_in_night
  for n in 1..=turns_in_night {
    expect tab.attribute(css("{tips}:nth-child({n})"), "data-tip") is some(tip)
      and found.contains(tip)
  }
}

test "once Somchai has paid just the price, he isn't due again" {
  tab = open_night(1)
  buy(tab, "Lek", "a coffee for 3", [1])
  wait_turns(tab, 8)
  deal(tab, "Somchai", "Break a 5", "Toss")
  expect tab.count(css(".hours li:not(.past) .of-somchai")) == 2
  wait_turns(tab, 1)
  expect tab.count(css(".hours li:not(.past) .of-somchai")) == 0
}

test "an errand is shown just when its buyer calls, unless he has run out of money" {
  set_time_limit(2m)
  (tab, dusk) = (open_night(18), Night.from_seed(18).dusk)
  for whim in 186..190 {
    var market = copy dusk
    moves = careless_night(dusk, whim)
    for time, move in moves {
      skip_ahead(tab, 18, moves[..time])
      aside = market.play(move).aside else continue
      buyer = aside.errand.buyer
      if market.tin(buyer).plain().value() < dusk.setting.price(aside.errand.good) { continue }
      is_shown = tab.count(css(".hours .current .of-{buyer.name}")) == 1
      expect is_shown == (aside.result != :stayed_away)
    }
  }
}
