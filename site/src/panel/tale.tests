import test_tabs { css }
import ../playing { buy, hail, open_night, play_moves, read_diary, toss }
import ../rules/samples { night_2_win, night_3_win }

with test_tabs

test "each purchase opens a little more of a life, and the diary keeps it all" {
  tab = open_night(1)
  expect tab.has_text(css(".tale"), "three boats away")
  buy(tab, "Lek", "a coffee for 3", [1])
  expect tab.has_text(css(".tale"), "I’m the manager")
  buy(tab, "Lek", "a coffee for 3", [1])
  expect tab.has_text(css(".tale"), "the night bus")
  hail(tab, "Daeng")
  tab.click("About the candles")
  toss(tab, "Ask")
  expect tab.has_text(css(".tale"), "the only theater we have")

  tab.click("Diary")
  expect tab.texts(css(".diary h3")) == ["9:00 pm", "9:30 pm", "10:00 pm"]
  expect tab.texts(css(".diary b")) == ["Little Lek.", "Little Lek.", "Madam Daeng."]
  expect tab.has_text(css(".diary"), "and overpays by 2.")
}

test "a night picks up where the book stood at its first turn, and afresh from dusk" {
  set_time_limit(2m)
  tab = open_night(3)
  play_moves(tab, night_3_win[..3])
  expect tab.has_text(css(".tale"), "Forty years I’ve sold limes")
  diary = read_diary(tab)

  tab.visit("/?night=2")
  play_moves(tab, night_2_win)
  tab.visit("/?night=3")
  expect read_diary(tab) == diary

  // One turn still stands, so the night goes on as it began.
  for _ in 0..2 { tab.click("Take back") }
  play_moves(tab, night_3_win[1..3])
  expect read_diary(tab) == diary

  for _ in 0..3 { tab.click("Take back") }
  play_moves(tab, night_3_win[..3])
  expect tab.has_text(css(".tale"), "The cutting fruited this year")
}
