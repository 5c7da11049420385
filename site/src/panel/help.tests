import test_tabs { css }
import ../playing { open_night }

with test_tabs

test "How to play explains the buyer's rings" {
  tab = open_night(1)
  tab.click("How to play")
  expect tab.has_text(css(".customs"), "in the buyer’s color appears round the buyer’s float")
}

test "How to play explains the book, favors and promises" {
  tab = open_night(1)
  tab.click("How to play")
  expect tab.texts(css(".customs dt"))[6..] == ["The book", "Favors", "Promises"]
  expect tab.has_text(css(".customs"), "as it stood at that night’s first turn")
  expect tab.has_text(css(".customs"), "“Promise for tonight” gives your word for the night")
}
