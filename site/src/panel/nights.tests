import test_tabs { BoundingBox, BrowserTab, css, role }
import ../playing { open_night, wait_turns, windows }

with test_tabs

test "a night is chosen by its number" {
  tab = open_night(1)
  wait_turns(tab, 1)
  tab.click("Night 1")
  tab.type("Night number", "0")
  expect tab.is_disabled("Start at dusk")
  tab.type("Night number", "77")
  tab.click("Start at dusk")
  expect tab.is_visible("Night 77") and tab.is_visible("9:00 pm")
  expect tab.address() == "/?night=77"
}

test "a night that you've begun is listed, and Enter carries on with it" {
  tab = open_night(12)
  wait_turns(tab, 2)
  tab.visit("/?night=3")
  wait_turns(tab, 1)
  tab.click("Night 3")
  expect tab.is_visible("Nights that you’ve begun: 3, 12")
  tab.type("Night number", "12")
  tab.press_in("Night number", "enter")
  expect tab.is_visible("10:00 pm") and tab.address() == "/?night=12"
  tab.click("Night 12")
  tab.click("Start over")
  expect tab.is_visible("9:00 pm")
  tab.click("Night 12")
  expect tab.is_visible("Nights that you’ve begun: 3")
}

// Begins nights 24 and 13, and leaves "Choose a night" open in night 13.
fn open_with_two_begun() -> BrowserTab {
  tab = open_night(24)
  wait_turns(tab, 3)
  tab.visit("/?night=13")
  wait_turns(tab, 1)
  tab.click("Night 13")
  tab
}

test "ten clicks in one place each pick a night, and erase none" {
  set_time_limit(3m)
  tab = open_with_two_begun()
  for (width, height) in [(1280, 800), (390, 844), (320, 568)] {
    tab.resize(width, height)
    tab.type("Night number", "13")
    pick = tab.bounding_box(role(:button, "Pick for me"))
    tab.hover("Pick for me")
    for _ in 0..10 {
      before = tab.value("Night number")
      tab.pointer_down()
      tab.pointer_up()
      expect tab.count(css("dialog")) == 1 and tab.value("Night number") != before
    }

    tab.type("Night number", "24")
    expect not tab.bounding_box(role(:button, "Start over")).overlaps(pick)
  }

  tab.click("Cancel")
  expect tab.texts(css(".now b")) == ["9:30 pm"]
  tab.visit("/?night=24")
  expect tab.texts(css(".now b")) == ["10:30 pm"]
}

// Notes where each button is, and fails if it has been anywhere else, or another has been there.
// The button that sets out counts as one, whichever words it has.
fn note_places(tab: BrowserTab, edit places: Map<Text, BoundingBox>) {
  boxes = tab.bounding_boxes(css("dialog button"))
  for i, label in tab.texts(css("dialog button")) {
    name = label.replace("Carry on", "Start at dusk")
    expect places.get_or_insert(name, boxes[i]) == boxes[i]
    for other, place in places { expect other == name or not place.overlaps(boxes[i]) }
  }
}

test "in any window, each button has a place of its own, whatever is picked or typed" {
  set_time_limit(4m)
  tab = open_with_two_begun()
  for (width, height) in windows[..] + [(390, 844), (320, 568), (545, 800)] {
    tab.resize(width, height)
    var places = Map<Text, BoundingBox>()
    for typed in ["24", "25", "", "0", "limes"] {
      tab.type("Night number", typed)
      tab.hover("Pick for me")  // A short window has to scroll back down to the buttons.
      note_places(tab, edit places)
      tab.click("Pick for me")
      note_places(tab, edit places)
    }

    expect places.size == 4 and not tab.overflows_horizontally(css("dialog"))
  }
}
