import test_tabs { BrowserTab, css }
import ../playing { open_night, play_moves, read_diary, wait_turns }
import ../rules/cast { Seller }
import ../rules/coins { Coins }
import ../rules/samples {
  break_somchais_five, coffee_for_five, coffee_for_ten, night_2_win, night_3_win,
}

with test_tabs

test "each purchase opens a little more of a life, and the diary keeps it all" {
  tab = open_night(1)
  expect tab.has_text(css(".tale"), "three boats away")
  play_moves(tab, [coffee_for_ten])
  expect tab.has_text(css(".tale"), "I’m the manager")
  play_moves(tab, [coffee_for_five])
  expect tab.has_text(css(".tale"), "the night bus")
  play_moves(tab, [:ask(:daeng, :the_candles)])
  expect tab.has_text(css(".tale"), "the only theater we have")

  tab.click("Diary")
  expect tab.texts(css(".diary h3")) == ["9:00 pm", "9:30 pm", "10:00 pm"]
  expect tab.texts(css(".diary b")) == ["Little Lek.", "Little Lek.", "Madam Daeng."]
  expect tab.has_text(css(".diary"), "and overpays by 2.")
}

test "a night picks up where the book stood at its first turn, and afresh from dusk" {
  set_time_limit(2m)
  tab = open_night(3)
  play_moves(tab, night_3_win[..3])
  expect tab.has_text(css(".tale"), "Forty years I’ve sold limes")
  diary = read_diary(tab)

  tab.visit("/?night=2")
  play_moves(tab, night_2_win)
  tab.visit("/?night=3")
  expect read_diary(tab) == diary

  // One turn still stands, so the night goes on as it began.
  for _ in 0..2 { tab.click("Take back") }
  play_moves(tab, night_3_win[1..3])
  expect read_diary(tab) == diary

  for _ in 0..3 { tab.click("Take back") }
  play_moves(tab, night_3_win[..3])
  expect tab.has_text(css(".tale"), "The cutting fruited this year")
}

test "a seller has other words for a second sale of the same good" {
  tab = open_night(3)
  play_moves(tab, [coffee_for_ten, coffee_for_five])
  play_moves(tab, [:sell(:coffee), :sell(:coffee)])
  diary = read_diary(tab)
  expect diary[3].starts_with("Auntie Noi. “That child makes it stronger every week.”")
  expect diary[4] == "Auntie Noi. “More? Well, the last did me no harm.”"
}

fn ask_about_candles(tab: BrowserTab, seller: Seller) -> Text {
  play_moves(tab, [:ask(seller, :the_candles)])
  tab.texts(css(".tale p"))[0]
}

test "Somchai speaks of his change once he has had it, and the diary keeps what he said before" {
  set_time_limit(2m)
  tab = open_night(1)
  play_moves(tab, [coffee_for_ten])
  wait_turns(tab, 8)
  play_moves(tab, [break_somchais_five])
  expect tab.texts(css(".now b")) == ["2:00 am"]
  before = ask_about_candles(tab, :somchai)
  expect before.contains("She never has change, so I have to keep going back.")
  after = ask_about_candles(tab, :somchai)
  expect after.contains("My change came out right")
  expect read_diary(tab)[11..] == [before, after]
  tab.reload()
  expect read_diary(tab)[11..] == [before, after]
}

test "Mali and Lek know that Somchai has a lantern, and that his change is still to be fixed" {
  set_time_limit(2m)
  tab = open_night(21)
  play_moves(tab, [:buy(:lantern, Coins { fives: 1, twos: 1, ones: 1 }), :sell(:lantern)])
  wait_turns(tab, 7)
  expect tab.texts(css(".now b")) == ["1:30 am"]
  expect ask_about_candles(tab, :mali).contains("He has one of my lanterns")
  tab.click("Take back")
  lek = ask_about_candles(tab, :lek)
  expect lek.contains("That leaves his change") and not lek.lower_ascii().contains("sell")
}
