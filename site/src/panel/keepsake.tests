import test_tabs { BrowserTab, css, open_tab, role }
import ../playing {
  endings_shown, every_confidence, open_book, open_night, open_with_favors, play_moves,
  promise_tonight, read_diary, store_book, store_book_lacking, wait_turns, windows,
}
import ../rules/coins { Coins }
import ../rules/market { Move }
import ../rules/samples {
  limes_for_five, limes_for_ten, night_13_win, night_1_win, night_2_win, night_3_win,
}

with test_tabs

const both_buttons: List<Text> = ["Promise it", "Promise for tonight"]

// Opens the book, from the ending if that's showing, and reads what `place` selects in it.
fn read_book(tab: BrowserTab, place: Str) -> List<Text> {
  open_book(tab)
  found = tab.texts(css(".book {place}"))
  tab.click("Close")
  found
}

// These are Noi's, Daeng's, Heng's, Somchai's, Mali's and Lek's.
fn counts(tab: BrowserTab) -> Text { read_book(tab, ".count").map(count => count[..1]).join(" ") }

fn says(tab: BrowserTab, words: Str) -> Bool { tab.has_text(css(".tale"), words) }

fn win(tab: BrowserTab, seed: Int, moves: [Move]) {
  tab.visit("/?night={seed}")
  play_moves(tab, moves)
  expect tab.is_visible("Correct Change")
}

fn take_back(tab: BrowserTab, turns: Int) {
  if tab.is_visible("Look around") { tab.click("Look around") }
  for _ in 0..turns { tab.click("Take back") }
}

test "a night's confidences go into the book with the move that ends it" {
  set_time_limit(2m)
  tab = open_night(2)
  play_moves(tab, night_2_win[..5])
  expect counts(tab) == "0 0 0 0 0 0"
  expect read_book(tab, ".heard") == [] and read_book(tab, ".blank").size == 30

  play_moves(tab, night_2_win[5..])
  six_counts: List<Text> = ["3 of 6", "1 of 6", "0 of 6", "0 of 3", "0 of 6", "0 of 3"]
  expect tab.texts(css(".tally b")) == six_counts and read_book(tab, ".count") == six_counts
  expect read_book(tab, ".of-noi .heard") == lives.confidences(:noi)[..3]
  expect read_book(tab, ".of-daeng .heard") == lives.confidences(:daeng)[..1]
  expect read_book(tab, ".blank").size == 26 and read_book(tab, ".portrait").size == 6
  expect read_book(tab, ".favor") == [] and tab.is_visible("You’ve found 2 of 10 endings.")
}

test "the next night tells the next confidences, and taking back a win takes none from the book" {
  set_time_limit(2m)
  tab = open_night(2)
  win(tab, 2, night_2_win)
  tab.click("Next night")
  play_moves(tab, night_3_win[..3])
  expect says(tab, "The cutting fruited this year")
  take_back(tab, 1)
  play_moves(tab, [limes_for_ten])
  expect says(tab, "The cutting fruited this year") and counts(tab) == "3 1 0 0 0 0"

  play_moves(tab, [limes_for_ten])
  expect counts(tab) == "5 1 1 0 0 0" and read_book(tab, ".last-page") == []
  take_back(tab, 1)
  expect counts(tab) == "5 1 1 0 0 0"
  play_moves(tab, [limes_for_ten])
  expect says(tab, "The hospital never sent a bill") and counts(tab) == "5 1 1 0 0 0"

  tab.visit("/?night=2")
  tab.click("Look around")
  expect read_diary(tab)[4..] == lives.confidences(:noi)[..3].map(line => "Auntie Noi. {line}")
}

fn hear_all_of_noi() -> BrowserTab {
  tab = open_night(2)
  win(tab, 2, night_2_win)
  win(tab, 3, night_3_win)
  win(tab, 1, night_1_win)
  tab
}

test "after her last confidence Noi makes small talk, which the next night takes further" {
  set_time_limit(2m)
  tab = hear_all_of_noi()
  expect says(tab, "Roll a lime before you cut it") and counts(tab) == "6 1 1 0 0 1"
  expect read_book(tab, ".favor p") == ["A favor: sell Auntie Noi a pineapple, and win the night."]
  expect read_book(tab, ".of-noi button") == both_buttons
  tab.click("Look around")
  expect read_diary(tab)[4].contains("The land was sold that same spring")

  tab.visit("/?night=13")
  play_moves(tab, [:wait, limes_for_ten])
  expect says(tab, "You again.")
}

test "two nights begun together tell the same lines, and one that's tried again goes on from them" {
  set_time_limit(2m)
  (tab, other) = (open_night(5), open_tab("/?night=2"))
  break_five = Move.break_coin(:heng, :five, Coins { twos: 1, ones: 3 })
  play_moves(tab, [break_five])
  win(other, 2, night_2_win)
  for i, move in [limes_for_ten, limes_for_five, limes_for_five] {
    play_moves(tab, [move])
    expect says(tab, lives.confidences(:noi)[i])
  }

  expect tab.is_visible("Correct Change")
  expect counts(tab) == "3 1 0 0 0 0" and counts(other) == "3 1 0 0 0 0"
  tab.click("Try this night again")
  play_moves(tab, [break_five, limes_for_ten])
  expect says(tab, "The cutting fruited this year")
}

const save_from_before_the_book = `{"seed":3,"moves":[{"buy":["noodles",{"ones":1,"twos":1,"holed":0,"fives":1,"tens":0,"twenties":0}]},{"sell":"noodles"},{"buy":["limes",{"ones":0,"twos":0,"holed":0,"fives":0,"tens":1,"twenties":0}]}],"put_aside":[]}`

test "a night that was saved before there was a book picked up from an empty one" {
  set_time_limit(2m)
  tab = open_night(3)
  tab.store(:local, "progress", save_from_before_the_book)
  tab.store(:local, "endings", `["dawn","even"]`)
  tab.reload()
  diary = read_diary(tab)
  expect diary[3].contains("Forty years I’ve sold limes") and counts(tab) == "0 0 0 0 0 0"

  win(tab, 2, night_2_win)
  expect tab.texts(css(".found")) == ["Correct Change", "In Circulation", "Still Owing", "Even"]
  tab.visit("/?night=3")
  expect read_diary(tab) == diary
  play_moves(tab, [limes_for_ten])
  expect tab.is_visible("Correct Change") and says(tab, "A mango tree, by the old landing")
  expect counts(tab) == "3 1 1 0 0 0"
}

test "a night that's lost goes into the book too, even where nothing can be saved" {
  set_time_limit(2m)
  tab = open_night(1)
  tab.set_storage_full(each(false, true))
  play_moves(tab, night_1_win[..1])
  wait_turns(tab, 17)
  expect tab.is_visible("In Circulation") and counts(tab) == "0 0 0 0 0 1"
  tab.click("Try this night again")
  play_moves(tab, night_1_win[..1])
  expect says(tab, "the night bus")
}

test "a favor earns its page in a night that's won, and not in one that's lost" {
  set_time_limit(3m)
  tab = hear_all_of_noi()
  tab.visit("/?night=13")
  play_moves(tab, night_13_win[..3])
  wait_turns(tab, 15)
  expect counts(tab) == "6 2 1 0 0 1" and read_book(tab, ".last-page") == []
  expect tab.count(css(".earned")) == 0 and read_book(tab, ".favor button") == both_buttons

  take_back(tab, 15)
  play_moves(tab, night_13_win[3..])
  expect counts(tab) == "6 2 1 0 0 1"
  expect read_book(tab, ".last-page p") == [lives.last_page(:noi)]
  expect read_book(tab, ".favor button") == []
  tab.reload()
  expect tab.texts(css(".earned h3")) == ["You’ve earned Auntie Noi’s last page"]

  take_back(tab, 1)
  play_moves(tab, night_13_win[3..])
  expect tab.count(css(".earned")) == 0 and read_book(tab, ".last-page").size == 1
}

test "a favor earns nothing until the confidences are in, and an earlier win doesn't count" {
  set_time_limit(2m)
  tab = open_night(13)
  win(tab, 13, night_13_win)
  expect counts(tab) == "2 1 0 0 0 0" and read_book(tab, ".last-page") == []
  win(tab, 2, night_2_win)
  win(tab, 3, night_3_win)
  tab.visit("/?night=13")
  expect counts(tab) == "6 2 1 0 0 0" and read_book(tab, ".last-page") == []
  expect tab.count(css(".earned")) == 0
}

test "the confidences of the winning night count toward its page" {
  set_time_limit(2m)
  (tab, noi) = (open_night(13), each(3, 4))
  store_book(tab, [noi, 0, 0, 0, 0, 0], [])
  play_moves(tab, night_13_win)
  expect tab.count(css(".earned")) == if noi == 4 { 1 } else { 0 }
}

test "the win that earns the sixth page brings the tenth ending, and no later win does" {
  set_time_limit(2m)
  tab = open_night(21)
  store_book_lacking(tab, :somchai)
  expect read_book(tab, ".tenth-ending") == [] and read_book(tab, ".blank") == []
  lantern = Move.buy(:lantern, Coins { fives: 1, twos: 1, ones: 1 })
  play_moves(tab, [lantern])
  expect says(tab, "Keep it out of the wet.")
  play_moves(tab, [:sell(:lantern), limes_for_ten])
  expect says(tab, "Roll a lime before you cut it")
  play_moves(tab, [limes_for_ten])
  expect says(tab, "You again.")
  expect endings_shown(tab)
    == ["Correct Change", "An Open Secret", "You’ve earned Somchai’s last page", "Who You Met"]
  expect tab.texts(css(".found")) == ["Correct Change", "An Open Secret", "Who You Met"]

  win(tab, 13, night_13_win)
  expect endings_shown(tab) == ["Correct Change", "Still Owing"]
  expect read_book(tab, ".tenth-ending h3") == ["Who You Met"]
  expect read_book(tab, ".last-page p") == Seller.all.map(seller => "{lives.last_page(seller)}")
}

test "each seller's favor is the sale that she'd like" {
  tab = open_night(1)
  store_book(tab, every_confidence, [:lek])
  expect read_book(tab, ".favor p") == [
    "A favor: sell Auntie Noi a pineapple, and win the night.",
    "A favor: sell Madam Daeng a mango, and win the night.",
    "A favor: sell Old Heng a candle, and win the night.",
    "A favor: sell Somchai a lantern, and win the night.",
    "A favor: sell Mali a pomelo, and win the night.",
    "A favor done: sell Little Lek noodles, and win the night.",
  ]
}

test "in any window the book fits, and Tab reaches each promise's button clear of Close" {
  set_time_limit(4m)
  tab = open_night(9999)
  store_book(tab, every_confidence, [:heng])
  for (width, height) in windows {
    tab.resize(width, height)
    expect tab.bounding_box(role(:button, "Book")).y
      == tab.bounding_box(role(:button, "How to play")).y
    tab.click("Book")
    expect not tab.overflows_horizontally(css(".book"))
    for i in 0..10 {
      tab.press("tab")
      expect tab.texts(css(".favor button:focus")) == [both_buttons[i % 2]]
      focused = tab.bounding_box(css(".favor button:focus"))
      expect focused.y >= 0.0 and not focused.overlaps(tab.bounding_box(css(".book footer")))
      slip = tab.bounding_box(css(".favor:focus-within"))
      expect slip.x <= focused.x and focused.x + focused.width <= slip.x + slip.width
    }

    tab.click("Close")
  }
}

test "in any window the reason for a refusal can be read, clear of Close" {
  set_time_limit(4m)
  tab = open_with_favors(7)
  for (width, height) in windows {
    tab.resize(width, height)
    promise_tonight(tab, :heng)
    reason = tab.bounding_box(css(".hitch"))
    expect 0.0 <= reason.y and reason.y + reason.height <= tab.bounding_box(css(".book footer")).y
    tab.click("Close")
  }
}

test "Escape closes the book and leaves the ending that it was opened from" {
  set_time_limit(2m)
  tab = open_night(3)
  win(tab, 3, night_3_win)
  tab.click("Open the book")
  tab.press("escape")
  expect tab.count(css(".book")) == 0 and tab.is_focused("Open the book")
}
