import test_tabs { BrowserTab, css, role }
import ../playing { open_night, wait_turns }

with test_tabs

// Begins nights 24 and 13, and leaves "Choose a night" open in night 13.
fn open_with_two_begun() -> BrowserTab {
  tab = open_night(24)
  wait_turns(tab, 3)
  tab.visit("/?night=13")
  wait_turns(tab, 1)
  tab.click("Night 13")
  tab
}

test "ten clicks in one place each pick a night, and erase none" {
  set_time_limit(3m)
  tab = open_with_two_begun()
  for (width, height) in [(1280, 800), (390, 844), (320, 568)] {
    tab.resize(width, height)
    tab.type("Night number", "13")
    pick = tab.bounding_box(role(:button, "Pick for me"))
    tab.hover("Pick for me")
    for _ in 0..10 {
      before = tab.value("Night number")
      tab.pointer_down()
      tab.pointer_up()
      expect tab.count(css("dialog")) == 1 and tab.value("Night number") != before
    }

    tab.type("Night number", "24")
    expect not tab.bounding_box(role(:button, "Start over")).overlaps(pick)
  }

  tab.click("Cancel")
  expect tab.texts(css(".now b")) == ["9:30 pm"]
  tab.visit("/?night=24")
  expect tab.texts(css(".now b")) == ["10:30 pm"]
}
