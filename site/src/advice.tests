import test_tabs { BrowserTab, css }
import ./playing { buy, open_night, skip_ahead, toss, wait_turns }
import ./rules/night { Night }
import ./rules/samples { careless_night }

with test_tabs

const question = "What would Grandmother do?"

fn follow_her(tab: BrowserTab) {
  while tab.is_visible(question) {
    tab.click(question)
    button = tab.texts(css(".buttons .primary"))[0]
    toss(tab, if tab.has_text(css(".advice"), "Wait") { "Wait" } else { button })
  }
}

test "her advice wins a night from dusk" {
  tab = open_night(each(1, 2, 8, 4321))
  follow_her(tab)
  expect tab.texts(css("dialog h2")) == ["Correct Change"]
}

test "she finds another way once you've strayed from hers" {
  tab = open_night(1)
  buy(tab, "Daeng", "a pineapple for 8", [1])
  follow_her(tab)
  expect tab.texts(css("dialog h2")) == ["Correct Change"]
}

test "she doesn't vouch for a deal that you've altered" {
  tab = open_night(1)
  tab.click(question)
  expect tab.texts(css(".advice")) == ["“This, child. It could be home in 7 turns.”"]
  tab.click("About the coin")
  expect tab.count(css(".advice")) == 0
}

test "she says so when it's too late, until you take turns back" {
  tab = open_night(1)
  wait_turns(tab, 17)
  tab.click(question)
  expect tab.has_text(css(".advice"), "I can’t see a way")
  tab.click("Take back")
  expect tab.count(css(".advice")) == 0
}

test "she sees a win on the last turn that takes two coins to pay for" {
  tab = open_night(116)
  moves = careless_night(Night.from_seed(116).dusk, 116)
  skip_ahead(tab, 116, moves[..17])
  tab.click(question)
  expect tab.texts(css(".advice")) == ["“This, child. It could be home in 1 turn.”"]
  expect tab.count(css(".purse [aria-pressed=true]")) == 2
  toss(tab, "Toss")
  expect tab.texts(css("dialog h2")) == ["Correct Change"]
}
