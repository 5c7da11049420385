// These play night 1, and their answers are worked out by hand from the tins in the first test.
import test_tabs { BrowserTab, css, open_tab, role, wait }
import ./playing {
  coins_in, hail, let_coins_land, open_night, pick_coins, play_moves, prepare_move, tin, wait_turns,
  windows,
}
import ./rules/cast { Seller }
import ./rules/coins { Coins }
import ./rules/samples { coffee_for_five, coffee_for_ten, limes_for_ten, rambutans_for_ten }

with test_tabs

test "every coin shows above its boat" {
  tab = open_night(1)
  expect tin(tab, "you") == "10 2 1 1"
  expect tin(tab, "noi") == "10 5 O 2 2 2 2 2 1 1"
  expect tin(tab, "daeng") == "20 10 5 5 2 1"
  expect tin(tab, "heng") == "10 5 5 2 2 2 1 1"
  expect tin(tab, "somchai") == "10 10 5 5 5 5"
  expect tin(tab, "mali") == "5 5"
  expect tin(tab, "lek") == "10 5 5 2 2 1 1"
}

test "a purchase does what its forecast said" {
  tab = open_night(1)
  tab.click(css(".boat.of-lek"))
  tab.click("Buy a coffee for 3")
  pick_coins(tab, Coins { tens: 1 })
  expect coins_in(tab, ".forecast .yours") == "10 5 2"
  tab.click("Toss")
  let_coins_land()
  expect tin(tab, "you") == "5 2 2 1 1" and tin(tab, "lek") == "10 10 5 2 1 1"
  expect coins_in(tab, ".stall > .handful") == "10 10 5 2 1 1"
  expect tab.is_visible("Your purse: 11") and tab.is_visible("2 to spare")
  expect tab.texts(css(".carried > *")) == ["Coffee ×1", "for Auntie Noi"]
}

test "the basket shows each good's picture and count, and its buyer's face and name" {
  tab = open_night(1)
  expect not tab.is_visible("In your basket")
  play_moves(tab, [coffee_for_ten, coffee_for_five, :buy(:rambutans, Coins { twos: 1 })])
  expect tab.is_visible("In your basket")
  expect tab.texts(css(".carried > *"))
    == ["Rambutans ×1", "for Little Lek", "Coffee ×2", "for Auntie Noi"]

  expect tab.count(css(".basket li:first-child .person.of-lek")) == 1
  expect tab.count(css(".basket li:last-child .person.of-noi")) == 1
  outline = ".neon-tube path:first-child"
  expect tab.attribute(css(".basket li:first-child {outline}"), "d")
    == tab.attribute(css("[aria-label^='Buy rambutans'] {outline}"), "d")
}

test "a stall lists its prices and stock, and what you have to sell there" {
  tab = open_night(1)
  play_moves(tab, [coffee_for_ten])
  hail(tab, :noi)
  expect tab.texts(css(".ware > span")) == ["Limes 3", "Mango 6", "Pineapple 10", "Coffee 5"]
  expect tab.texts(css(".ware > small")) == ["3 to spare", "3 to spare", "you have 0", "you have 1"]
}

test "a purchase's button has its price in its label" {
  tab = open_night(1)
  for (seller, label) in [
    (Seller.noi, "Buy limes for 3"),
    (Seller.daeng, "Buy rambutans for 2"),
    (Seller.daeng, "Buy a pineapple for 8"),
    (Seller.mali, "Buy a lantern for 9"),
    (Seller.lek, "Buy a coffee for 3"),
  ] {
    hail(tab, seller)
    expect tab.is_enabled(label)
  }
}

test "left alone, the coin reaches Heng as change, and the strip follows it there" {
  tab = open_night(1)
  wait_turns(tab, 13)
  expect tab.is_visible("The coin is about to pass to Old Heng.")
  wait_turns(tab, 1)
  expect tin(tab, "heng") == "10 5 O 2"
  expect tab.count(css(".hours .ring")) == 3
}

test "a payment that's short, or has a coin to spare, is explained and can't be tossed" {
  tab = open_night(1)
  prepare_move(tab, :buy(:coffee, Coins { twos: 1 }))
  expect tab.is_visible("Pick coins worth 1 more.") and tab.is_disabled("Toss")
  pick_coins(tab, Coins { twos: 1, ones: 2 })
  expect tab.is_visible("That’s a coin more than the price needs. Put one back.")
  expect tab.is_disabled("Toss")
  pick_coins(tab, Coins { twos: 1, ones: 1 })
  expect not tab.is_disabled("Toss")
}

test "a sale with nothing to sell, a withdrawn offer and an uneven swap are each explained" {
  tab = open_night(1)
  prepare_move(tab, :sell(:rambutans))
  expect tab.texts(css(".forecast p"))
    == ["You have none to sell.", "Madam Daeng sells rambutans for 2."]
  tab.click("Sell rambutans for 5")
  expect tab.count(css(".choice[aria-pressed=true]")) == 0
  expect tab.is_visible("Hail a boat within reach and choose a deal, or wait.")
  prepare_move(tab, :break_coin(:lek, :ten, Coins { tens: 1 }))
  expect tab.texts(css(".forecast p")) == ["It takes smaller coins that come to exactly the same."]
}

test "change that can't be counted out is explained, beside what the good would sell for" {
  tab = open_night(1)
  wait_turns(tab, 7)
  prepare_move(tab, :buy(:candle, Coins { tens: 1 }))
  expect tab.texts(css(".forecast p"))
    == ["Mali can’t count out exactly 7.", "Old Heng pays 5 for a candle."]
}

test "a boat that's out of reach can be planned for, but not paid" {
  tab = open_night(1)
  prepare_move(tab, limes_for_ten)
  expect tab.is_visible("Auntie Noi is out of reach.") and tab.is_disabled("Toss")
  expect coins_in(tab, ".forecast") == "5 2" and tab.is_visible("In reach in 3 turns")
}

test "hailing another boat puts a half-made deal away" {
  tab = open_night(1)
  prepare_move(tab, coffee_for_ten)
  expect tab.count(css("aside [aria-pressed=true]")) == 2
  hail(tab, :somchai)
  expect tab.count(css("aside [aria-pressed=true]")) == 0 and tab.is_disabled("Toss")
}

test "breaking a coin picks the small ones for you, and turns can be taken back" {
  tab = open_night(1)
  play_moves(tab, [coffee_for_ten])
  tab.click("Break a 5")
  expect coins_in(tab, ".purse [aria-pressed=true]") == "2 2 1"
  tab.click("Toss")
  let_coins_land()
  expect tin(tab, "you") == "5 5 1"
  tab.click("Take back")
  expect tin(tab, "you") == "5 2 2 1 1"
  tab.click("Take back")
  expect tin(tab, "you") == "10 2 1 1" and tin(tab, "mali") == "5 5"
  expect tab.is_disabled("Take back")
}

test "the holder's stall counts the plain 2s that are in the way" {
  tab = open_night(1)
  expect tab.has_text(css(".forecast"), "Auntie Noi will give 5 plain 2s before Grandmother’s.")
  hail(tab, :lek)
  expect not tab.has_text(css(".forecast"), "plain 2s")
}

test "keys deal, wait and take back, but not from behind a dialog" {
  tab = open_night(1)
  tab.press("t")
  tab.click("How to play")
  tab.press("w")
  tab.click("Close")
  expect tab.is_disabled("Take back")

  // The second press comes while Somchai's coin is in the air.
  tab.press("w")
  tab.press("w")
  wait(5s)
  expect tab.is_visible("9:30 pm")
  tab.press("z")
  hail(tab, :lek)
  tab.click("About the coin")
  tab.press("t")
  expect tab.has_text(css(".tale"), "Business advice?")
}

test "random clicking breaks nothing" {
  set_time_limit(4m)
  tab = open_night(1)
  tab.run_random_steps(150)
  expect tab.count(css(".scene .coin-holed")) == 1
}

test "on a phone the page fits, and a toss brings the picture back into view" {
  set_time_limit(2m)
  tab = open_night(1)
  tab.resize(360, 640)
  play_moves(tab, [coffee_for_ten])
  expect not tab.overflows_horizontally(css("html"))
  expect tab.bounding_box(css(".stage")).y >= 0.0
}

test "a turn plays out with sound, which stays off once it's turned off" {
  set_time_limit(2m)
  tab = open_tab("/")
  play_moves(tab, [rambutans_for_ten])
  expect tin(tab, "you") == "5 2 2 1 1"
  tab.click("Turn sound off")
  tab.reload()
  expect tab.is_visible("Turn sound on")
}

test "holding Z takes back one turn, and not the whole night" {
  tab = open_night(1)
  wait_turns(tab, 4)
  tab.key_down("z")
  for _ in 0..5 { tab.key_repeat("z") }
  expect tab.texts(css(".now b")) == ["10:30 pm"]
}

test "no key that's held down plays or takes back a second turn" {
  set_time_limit(2m)
  tab = open_night(1)
  wait_turns(tab, 3)
  for button in ["Wait", "Take back"] {
    for key in keys.map(command => "{command.keys}") + ["enter", "space"] {
      tab.focus(button)
      tab.key_down(key)
      let_coins_land()
      after_one_press = tab.texts(css(".now b"))
      tab.key_repeat(key)
      let_coins_land()
      expect tab.texts(css(".now b")) == after_one_press
      tab.key_up(key)
      let_coins_land()
    }
  }
}

test "on a phone held sideways, Mali's tin is on the screen as Somchai's coin flies to it" {
  set_time_limit(2m)
  tab = open_night(1)
  tab.resize(740, 360)
  tab.click("Wait")
  expect tab.bounding_box(css(".scene .of-mali .tin")).y >= 0.0
}

test "in any window, a turn brings the whole picture onto the screen" {
  set_time_limit(4m)
  tab = open_night(1)
  for width in [320, 740, 896, 932, 1280] {
    for height in [300, 430, 800] {
      tab.resize(width, height)
      tab.click("What would Grandmother do?")
      tab.click("Wait")
      picture = tab.bounding_box(css(".stage"))
      expect picture.y > -1.0 and picture.y + picture.height < F64(height + 1)
      tab.click("Take back")
    }
  }
}

fn is_focus_covered(tab: BrowserTab) -> Bool {
  tab.bounding_box(css(":focus")).overlaps(tab.bounding_box(css(".buttons")))
}

test "in a narrow window, the seller that you tab to isn't hidden behind Toss" {
  set_time_limit(2m)
  tab = open_night(1)
  tab.resize(360, 640)
  while not tab.is_focused(role(:tab, "Noi")) { tab.press("tab") }
  expect not is_focus_covered(tab)
}

test "in any window, Tab reaches each control of a deal, and none is covered" {
  set_time_limit(4m)
  tab = open_night(1)
  tab.click("Buy limes for 3")
  for (width, height) in windows[..] + [(1280, 560)] {
    tab.resize(width, height)
    tab.click("Diary")
    tab.click("Close")
    var reached = 0
    while not tab.is_focused("What would Grandmother do?") {
      tab.press("tab")
      if tab.count(css("aside button:focus")) == 0 { continue }
      reached += 1
      expect not is_focus_covered(tab)
    }

    // There's a seller, eight offers, four coins and Grandmother.
    expect reached == 14
  }
}
