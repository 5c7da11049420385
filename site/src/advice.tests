import test_tabs { BrowserTab, css, open_tab, wait }
import ./playing {
  let_coins_land, open_night, open_with_favors, play_moves, promise_another_night, promise_tonight,
  skip_ahead, store_book_lacking, time_to_promise, wait_turns,
}
import ./rules/cast { Seller }
import ./rules/coins { Coins }
import ./rules/night { Night }
import ./rules/samples { careless_night, night_1_win, night_2_win, night_3_win }
import ./rules/setting { turns_in_night }

with test_tabs

const question = "What would Grandmother do?"

const only_the_coin = "“I can’t see a way to keep your promise from here, only to the coin.”"

const not_yet = "“I can’t see a way yet. Wait a turn and ask me again, or take back a turn or two.”"

const too_late = "“I can’t see a way from here. Take back a turn or two.”"

// Asks her and does as she says, and returns what she said.
fn take_advice(tab: BrowserTab) -> List<Text> {
  tab.click(question)
  advice = tab.texts(css(".advice"))
  button = tab.texts(css(".buttons .primary"))[0]
  tab.click(if advice.any(line => line.contains("Wait")) { "Wait" } else { button })
  let_coins_land()
  advice
}

fn follow_her(tab: BrowserTab) {
  while tab.is_visible(question) { expect not take_advice(tab).has(only_the_coin) }
}

test "her advice wins a night from dusk" {
  tab = open_night(each(1, 2, 8, 4321))
  follow_her(tab)
  expect tab.texts(css("dialog h2")) == ["Correct Change"]
}

test "she finds another way once you've strayed from hers" {
  tab = open_night(1)
  play_moves(tab, [:buy(:pineapple, Coins { tens: 1 })])
  follow_her(tab)
  expect tab.texts(css("dialog h2")) == ["Correct Change"]
}

test "she doesn't vouch for a deal that you've altered" {
  tab = open_night(1)
  tab.click(question)
  expect tab.texts(css(".advice")) == ["“This, child. It could be home in 7 turns.”"]
  tab.click("About the coin")
  expect tab.count(css(".advice")) == 0
}

test "she says so when it's too late, until you take turns back" {
  tab = open_night(1)
  wait_turns(tab, 17)
  tab.click(question)
  expect tab.has_text(css(".advice"), "I can’t see a way")
  tab.click("Take back")
  expect tab.count(css(".advice")) == 0
}

test "she says that waiting may do, until there are three turns left" {
  set_time_limit(2m)
  tab = open_night(90)
  way = "“This, child. It could be home in 11 turns.”"
  for (waits, words) in [(1, not_yet), (3, way), (10, not_yet), (1, too_late)] {
    wait_turns(tab, waits)
    tab.click(question)
    expect tab.texts(css(".advice")) == [words]
  }
}

// search.tests checks that she misses no win that's three turns away. Beyond that she can't know.
test "wherever careless play has led, she rules out a way only if she has looked as far as dawn" {
  set_time_limit(4m)
  tab = open_night(1)
  var said = Set<Text>()
  for seed in 1..=4 {
    tab.visit("/?night={seed}")
    moves = careless_night(Night.from_seed(seed).dusk, seed)
    for played in 0..moves.size {
      skip_ahead(tab, seed, moves[..played])
      tab.click(question)
      words = tab.texts(css(".advice"))[0]
      if words.contains("It could be home") { continue }
      expect words == if played + 3 >= turns_in_night { too_late } else { not_yet }
      said.add(words)
    }
  }

  expect said.size == 2
}

test "she sees a win on the last turn that takes two coins to pay for" {
  tab = open_night(116)
  moves = careless_night(Night.from_seed(116).dusk, 116)
  skip_ahead(tab, 116, moves[..17])
  tab.click(question)
  expect tab.texts(css(".advice")) == ["“This, child. It could be home in 1 turn.”"]
  expect tab.count(css(".purse [aria-pressed=true]")) == 2
  tab.click("Toss")
  let_coins_land()
  expect tab.texts(css("dialog h2")) == ["Correct Change"]
}

fn pages_earned(tab: BrowserTab) -> List<Text> { tab.texts(css(".earned h3")) }

test "Noi's favor is promised from the ending, and her advice keeps it" {
  set_time_limit(3m)
  tab = open_night(2)
  for (seed, moves) in [(2, night_2_win), (3, night_3_win), (1, night_1_win)] {
    tab.visit("/?night={seed}")
    play_moves(tab, moves)
  }

  tab.click("Open the book")
  tab.click("Promise it")
  wait(time_to_promise)
  expect tab.count(css("dialog")) == 0
  tab.reload()
  expect tab.is_visible("Night 4") and tab.is_visible("9:00 pm")
  expect tab.is_visible("Promised: a pineapple for Auntie Noi")

  var turns_since_sale = 0
  while tab.is_visible(question) {
    _ = take_advice(tab)
    if turns_since_sale > 0 or tab.has_text(css(".tale"), "Hers, is it?") { turns_since_sale += 1 }
    expect tab.count(css(".promised .tick")) == min(turns_since_sale, 1)
  }

  expect tab.is_visible("Correct Change")
  expect pages_earned(tab) == ["You’ve earned Auntie Noi’s last page"]
  tab.click("Look around")
  for _ in 0..turns_since_sale { tab.click("Take back") }
  expect tab.count(css(".promised")) == 1 and tab.count(css(".promised .tick")) == 0
  tab.click("Book")
  expect tab.count(css(".of-noi .last-page")) == 1
}

test "followed from dusk she keeps any promise, though a reload makes her forget her route" {
  set_time_limit(3m)
  seller = each(Seller.all)
  tab = open_night(1000 * Int(seller) + 1)
  store_book_lacking(tab, seller)
  promise_another_night(tab, seller)
  for _ in 0..3 { expect take_advice(tab).size == 1 }
  tab.reload()
  follow_her(tab)
  expect pages_earned(tab) == ["You’ve earned {seller.title}’s last page"]
}

test "she finds another way to keep a promise once you've strayed from hers" {
  set_time_limit(2m)
  tab = open_night(12)
  store_book_lacking(tab, :noi)
  promise_another_night(tab, :noi)
  wait_turns(tab, 5)
  follow_her(tab)
  expect pages_earned(tab) == ["You’ve earned Auntie Noi’s last page"]
}

test "she says so when she sees only a way to the coin, and suggests that" {
  set_time_limit(2m)
  tab = open_night(115)
  store_book_lacking(tab, :noi)
  promise_another_night(tab, :noi)
  skip_ahead(tab, 116, careless_night(Night.from_seed(116).dusk, 116)[..17])
  expect take_advice(tab) == [only_the_coin, "“This, child. It could be home in 1 turn.”"]
  expect tab.is_visible("Correct Change") and pages_earned(tab) == []
}

test "advice is put away when another tab promises the night" {
  set_time_limit(2m)
  tab = open_night(13)
  tab.click(question)
  expect tab.count(css(".advice")) == 1
  other = open_tab("/?night=12")
  store_book_lacking(other, :noi)
  promise_another_night(other, :noi)
  expect tab.count(css(".promised")) == 1 and tab.count(css(".advice")) == 0
}

test "her advice keeps a promise for tonight, and then the favor has neither button" {
  set_time_limit(2m)
  tab = open_with_favors(13)
  promise_tonight(tab, :noi)
  expect tab.count(css("dialog")) == 0 and tab.is_visible("Night 13") and tab.is_visible("9:00 pm")
  expect tab.is_visible("Promised: a pineapple for Auntie Noi")
  expect tab.count(css(".promised .tick")) == 0
  follow_her(tab)
  expect tab.is_visible("Correct Change")
  expect pages_earned(tab) == ["You’ve earned Auntie Noi’s last page"]
  tab.click("Open the book")
  expect tab.count(css(".life.of-noi button")) == 0 and tab.count(css(".life.of-daeng button")) == 2
}

// The chart has no way for Noi's favor in night 8.
test "she keeps a promise that was made partway, from that turn or from dusk" {
  set_time_limit(2m)
  tab = open_with_favors(8)
  skip_ahead(tab, 8, careless_night(Night.from_seed(8).dusk, 8)[..3])
  promise_tonight(tab, :noi)
  tab.reload()
  for _ in 0..each(0, 3) { tab.click("Take back") }
  follow_her(tab)
  expect pages_earned(tab) == ["You’ve earned Auntie Noi’s last page"]
}

test "a promise that's made too late to keep from here is kept by starting over" {
  set_time_limit(2m)
  tab = open_with_favors(116)
  skip_ahead(tab, 116, careless_night(Night.from_seed(116).dusk, 116)[..17])
  promise_tonight(tab, :noi)
  expect take_advice(tab) == [only_the_coin, "“This, child. It could be home in 1 turn.”"]
  tab.click("Try this night again")
  follow_her(tab)
  expect pages_earned(tab) == ["You’ve earned Auntie Noi’s last page"]
}
