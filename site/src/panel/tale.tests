import test_tabs { css }
import ../playing { buy, hail, open_night, toss }

with test_tabs

test "each purchase opens a little more of a life, and the diary keeps it all" {
  tab = open_night(1)
  expect tab.has_text(css(".tale"), "three boats away")
  buy(tab, "Lek", "a coffee for 3", [1])
  expect tab.has_text(css(".tale"), "I’m the manager")
  buy(tab, "Lek", "a coffee for 3", [1])
  expect tab.has_text(css(".tale"), "the night bus")
  hail(tab, "Daeng")
  tab.click("About the candles")
  toss(tab, "Ask")
  expect tab.has_text(css(".tale"), "the only theater we have")

  tab.click("Diary")
  expect tab.texts(css(".diary h3")) == ["9:00 pm", "9:30 pm", "10:00 pm"]
  expect tab.texts(css(".diary b")) == ["Little Lek.", "Little Lek.", "Madam Daeng."]
  expect tab.has_text(css(".diary"), "and overpays by 2.")
}
