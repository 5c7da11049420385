import json
import random
import test_tabs { css, open_tab, role }
import ./playing { open_night, play_moves, skip_ahead, tin, wait_turns }
import ./rules/coins { Coins }
import ./rules/samples { coffee_for_ten }
import ./words/phrases { clock }

with test_tabs

test "a night carries on after a reload, and can still be taken back" {
  tab = open_night(1)
  play_moves(tab, [coffee_for_ten])
  tab.reload()
  expect tin(tab, "you") == "5 2 2 1 1" and tab.has_text(css(".tale"), "I’m the manager")
  tab.click("Take back")
  tab.reload()
  expect tin(tab, "you") == "10 2 1 1"
}

test "a link to another night starts at dusk, and a bad one carries on with the saved night" {
  tab = open_night(1)
  wait_turns(tab, 2)
  tab.visit("/?night=2")
  expect tab.is_visible("Night 2") and tab.is_visible("9:00 pm")
  tab.visit("/?night={each("0", "10000", "limes")}")
  expect tab.is_visible("Night 1") and tab.is_visible("10:00 pm")
}

test "a saved move that breaks the rules is dropped, with all that follow it" {
  tab = open_night(1)
  forged = Progress { moves: [:wait, :sell(:mango), :wait] }
  tab.store(:local, "progress", json.encode(forged))
  tab.reload()
  expect tab.is_visible("9:30 pm") and tin(tab, "you") == "10 2 1 1"
}

test "endings are kept from night to night, and each counts once" {
  tab = open_night(9999)
  wait_turns(tab, 18)
  tab.click("Try this night again")
  wait_turns(tab, 18)
  tab.click("Next night")
  tab.reload()
  tab.click("Night 1")
  expect tab.texts(css(".found")) == ["In Circulation", "Still Owing"]
  expect tab.is_visible("You’ve found 2 of 10 endings.")
}

test "a move in a tab that was left open doesn't undo the turns played in another" {
  (tab, left_open) = (open_night(1), open_tab("/?night=1"))
  wait_turns(tab, 4)
  wait_turns(left_open, 1)
  tab.reload()
  expect tab.texts(css(".now b")) == ["11:30 pm"]
}

test "trying a night from a link doesn't erase the one that you were playing" {
  tab = open_night(1)
  wait_turns(tab, 4)
  tab.visit("/?night=2")
  wait_turns(tab, 1)
  tab.visit("/?night=1")
  expect tab.texts(css(".now b")) == ["11:00 pm"]
}

type Step = visit(Seed) | reload | wait | take_back

test "in any mix of tabs, links and reloads, a night keeps each turn until it's taken back" {
  set_time_limit(4m)
  var rng = random.new(each(1, 2)), turns_played = [0; 4], showing = [1, 1]
  tabs = [open_night(1), open_tab("/")]
  for _ in 0..30 {
    steps: [Step; 6] = [:visit(rng.between(1, 3)), :reload, :wait, :wait, :wait, :take_back]
    which = rng.below(2)
    edit played = turns_played[showing[which]]
    match steps[rng.below(steps.size)] {
      :visit(linked) => {
        tabs[which].visit("/?night={linked}")
        showing[which] = linked
      }
      :reload => tabs[which].reload()
      :wait => {
        wait_turns(tabs[which], 1)
        played += 1
      }
      :take_back => {
        tabs[which].press("z")
        played = max(played - 1, 0)
      }
    }

    for i, tab in tabs {
      expect tab.is_visible("Night {showing[i]}")
      expect tab.texts(css(".now b")) == [clock(turns_played[showing[i]])]
    }
  }
}

test "the next night is one that you haven't begun" {
  tab = open_night(2)
  wait_turns(tab, 1)
  tab.visit("/?night=1")
  wait_turns(tab, 18)
  tab.click("Next night")
  tab.click("Night 3")
  expect tab.is_visible("Nights that you’ve begun: 1, 2")
}

test "a turn in another tab puts away a half-made deal, but only on the same night" {
  tab = open_night(1)
  tab.click("What would Grandmother do?")
  wait_turns(open_tab("/?night=2"), 1)
  expect tab.count(css(".advice")) == 1 and tab.count(css(".choice[aria-pressed=true]")) == 1
  wait_turns(open_tab("/?night=1"), 1)
  expect tab.count(css(".advice, aside [aria-pressed=true]")) == 0
}

test "a night that was saved before others could be put aside carries on" {
  tab = open_night(1)
  tab.store(:local, "progress", `{"seed":3,"moves":["wait",{"buy":["coffee",{"fives":1}]}]}`)
  tab.visit("/")
  expect tab.is_visible("Night 3") and tab.is_visible("10:00 pm")
}

test "a night can be played where nothing can be saved" {
  tab = open_night(1)
  wait_turns(tab, 1)
  tab.set_storage_full(true)
  wait_turns(tab, 3)
  tab.click("Take back")
  tab.hide()
  tab.show()
  expect tab.is_visible("10:30 pm")
  expect tab.has_text(role(:alert), "couldn't be saved")
}

test "a saved handful that's too large to add up is refused, and doesn't stop the page" {
  tab = open_night(1)
  hoard = Coins { twos: Int.max_value(), twenties: Int.max_value() }
  skip_ahead(tab, 1, [:wait, each(Move.buy(:coffee, hoard), Move.break_coin(:lek, :five, hoard))])
  tab.reload()
  expect tab.is_visible("9:30 pm") and tin(tab, "you") == "10 2 1 1"
}
