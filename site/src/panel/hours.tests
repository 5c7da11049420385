import test_tabs { BrowserTab, css }
import ../playing { hail, open_night, toss }

with test_tabs

test "the strip tells the time, and what's coming" {
  tab = open_night(1)
  expect tab.texts(css(".now > *")) == ["9:00 pm", "Steady rain, 18 turns left"]
  expect [3, 4, 5].map(n => tab.attribute(css(".hours li:nth-child({n})"), "data-tip") else "") == [
    "10:00 pm. Downpour. The coin is out of reach.",
    "10:30 pm. Downpour. The coin is a long toss away. Old Heng is due to buy limes.",
    "11:00 pm. Downpour. The coin is an easy toss away.",
  ]
  toss(tab, "Wait")
  expect tab.texts(css(".now > *")) == ["9:30 pm", "Downpour, 17 turns left"]
  expect tab.attribute(css(".hours .past"), "data-tip")
    == "9:00 pm. Steady rain. Somchai is due to buy a candle."
}

// This goes by where the browser has laid things out, and uses none of the game's own numbers.
fn is_drawn_within(tab: BrowserTab, name: Str, ring_class: Str) -> Bool {
  ring = tab.bounding_box(css(ring_class))
  float = tab.bounding_box(css(".boat.of-{name.lower_ascii()} .float"))
  across = (2.0 * (float.x - ring.x) + float.width) / ring.width - 1.0
  down = (2.0 * (float.y - ring.y) + float.height) / ring.height - 1.0
  across * across + down * down <= 1.0
}

test "all night, a boat answers exactly when it's drawn inside the ring" {
  set_time_limit(4m)
  tab = open_night(1)
  tab.set_reduced_motion(true)
  for _ in 0..turns_in_night {
    for name in ["Noi", "Mali"] {
      hail(tab, name)
      tab.click("About the coin")
      expect tab.is_disabled(css(".buttons .primary")) != is_drawn_within(tab, name, ".reach")
      expect tab.is_visible("An easy toss") == is_drawn_within(tab, name, ".easy-reach")
    }

    tab.click("Wait")
  }
}
