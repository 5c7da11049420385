import test_tabs { BrowserTab, css }
import ../playing { begin_move, endings_shown, open_night, play_moves, skip_ahead, wait_turns }
import ../rules/coins { Coins }
import ../rules/night { Night, Seed }
import ../rules/samples {
  break_somchais_five, careless_night, coffee_for_ten, is_candle_at_its_price, sample_setting,
}
import ../rules/setting { Setting }

with test_tabs

test "the strip tells the time, and what's coming" {
  tab = open_night(1)
  expect tab.texts(css(".now > *")) == ["9:00 pm", "Steady rain, 18 turns left"]
  expect [3, 4, 5].map(n => tab.attribute(css(".hours li:nth-child({n})"), "data-tip") else "") == [
    "10:00 pm. Downpour. The coin is out of reach.",
    "10:30 pm. Downpour. The coin is a long toss away. Old Heng is due to buy limes, by an easy toss.",
    "11:00 pm. Downpour. The coin is an easy toss away.",
  ]
  wait_turns(tab, 1)
  expect tab.texts(css(".now > *")) == ["9:30 pm", "Downpour, 17 turns left"]
  expect tab.attribute(css(".hours .past"), "data-tip")
    == "9:00 pm. Steady rain. Somchai is due to buy a candle, by an easy toss."
}

// Tabs along the strip, and returns all that Enter brings up there.
fn found_by_keys(tab: BrowserTab) -> Text {
  var found = ""
  tab.focus("How to play")
  tab.press("tab")
  while tab.count(css(".hours :focus")) == 1 {
    tab.press("enter")
    found.add(tab.texts(css("dialog, [role=dialog], [role=tooltip]")).join(" "))
    tab.press("escape")
    tab.press("tab")
  }

  found
}

test "with only a keyboard, you can find out whose errand is due when" {
  expect found_by_keys(open_night(1)).contains("Old Heng is due to buy limes, by an easy toss.")
}

test "all that a mouse finds by hovering can be found with the keyboard" {
  tab = open_night(each(1, 77))
  wait_turns(tab, each(0, 3))
  found = found_by_keys(tab)
  tips = "[data-tip]:not(button, [tabindex='0'])"
  expect tab.count(css(tips)) == turns_in_night
  for n in 1..=turns_in_night {
    expect tab.attribute(css("{tips}:nth-child({n})"), "data-tip") is some(tip)
      and found.contains(tip)
  }
}

test "once Somchai has paid just the price, he isn't due again" {
  tab = open_night(1)
  play_moves(tab, [coffee_for_ten])
  wait_turns(tab, 8)
  play_moves(tab, [break_somchais_five])
  expect tab.count(css(".hours li:not(.past) .of-somchai")) == 2
  wait_turns(tab, 1)
  expect tab.count(css(".hours li:not(.past) .of-somchai")) == 0
}

const all_his_hours: List<Text> = ["9:00 pm", "11:30 pm", "2:00 am", "4:30 am"]

// The hours at which Somchai is said to be due, which the dots and Hour by hour have to agree on.
fn somchais_hours(tab: BrowserTab) -> List<Text> {
  tab.click(css(".now"))
  lines = tab.texts(css(".timetable p"))
  tab.click("Close")
  for i, line in lines {
    hour = ".hours li:nth-child({i + 1})"
    expect tab.attribute(css(hour), "data-tip") == line
    expect (tab.count(css("{hour} .of-somchai")) == 1) == line.contains("Somchai is due")
  }

  lines.filter(line => line.contains("Somchai is due")).map(line => line.cut('.').0)
}

test "an errand that Somchai gave up doesn't come back when its hour has passed" {
  set_time_limit(4m)
  tab = open_night(5)
  play_moves(tab, [:buy(:candle, Coins { twos: 1, ones: 1 })])
  expect somchais_hours(tab) == ["9:00 pm"]
  for _ in 0..16 {
    wait_turns(tab, 1)
    expect somchais_hours(tab) == ["9:00 pm"]
  }

  for _ in 0..17 { tab.click("Take back") }
  expect somchais_hours(tab) == all_his_hours
}

test "Somchai keeps all his hours until the coins that end them have landed" {
  set_time_limit(2m)
  tab = open_night(5)
  begin_move(tab, :buy(:candle, Coins { twos: 1, ones: 1 }))
  expect somchais_hours(tab) == all_his_hours and tab.count(css(".in-the-air")) == 1
  tab.click("Skip")
  expect somchais_hours(tab) == ["9:00 pm"]
  wait_turns(tab, 5)
  tab.click("Diary")
  expect tab.texts(css(".diary li:last-child h3")) == ["11:30 pm"]
  expect tab.texts(css(".diary li:last-child .errand")) == ["Somchai doesn’t call on Mali."]
}

test "change that Somchai would get at his next candle counts for the ending, and nothing else" {
  set_time_limit(2m)
  tab = open_night(5)
  play_moves(tab, [:buy(:dumplings, Coins { tens: 1 })])
  wait_turns(tab, 10)
  play_moves(tab, [:buy(:pomelo, Coins { fives: 1, twos: 2 })])
  wait_turns(tab, 5)
  expect tab.texts(css(".now b")) == ["5:30 am"] and somchais_hours(tab) == all_his_hours
  play_moves(tab, [:ask(:noi, :the_candles)])
  expect tab.texts(css(".tale p"))[0].starts_with("Auntie Noi. “Six years of wrong change.")
  expect endings_shown(tab) == ["In Circulation", "Even"]
}

test "at any turn, Somchai is due at just those of his hours that began with his change unfixed" {
  set_time_limit(8m)
  tab = open_night(1)
  var last_visits = Set<Text>()
  for seed in 1..=200 {
    var market = Night.from_seed(seed).dusk, had_lost_excuse: List<Bool> = [false]
    moves = careless_night(market, seed)
    for move in moves {
      turn = market.play(move)
      had_lost_excuse.push(had_lost_excuse.has(true) or is_candle_at_its_price(turn))
    }

    // One whole night is enough for each hour at which he can pay just the price, and for none.
    last_visit = had_lost_excuse.find(true).map(time => clock(time - 1)) else "never"
    if moves.size < turns_in_night or last_visits.has(last_visit) { continue }
    last_visits.add(last_visit)
    tab.visit("/?night={seed}")
    for now in 0..turns_in_night {
      skip_ahead(tab, seed, moves[..now])
      due = [0, 5, 10, 15].filter(hour => not had_lost_excuse[min(hour, now)])
      expect somchais_hours(tab) == due.map(hour => clock(hour))
    }
  }

  expect last_visits.size == 5
}

test "an errand is shown just when its buyer calls, unless he has run out of money" {
  set_time_limit(2m)
  (tab, dusk) = (open_night(18), Night.from_seed(18).dusk)
  for whim in 186..190 {
    var market = copy dusk
    moves = careless_night(dusk, whim)
    for time, move in moves {
      skip_ahead(tab, 18, moves[..time])
      aside = market.play(move).aside else continue
      buyer = aside.errand.buyer
      if market.tin(buyer).plain().value() < dusk.setting.price(aside.errand.good) { continue }
      is_shown = tab.count(css(".hours .current .of-{buyer.name}")) == 1
      expect is_shown == (aside.result != :stayed_away)
    }
  }
}

test "Hour by hour gives each errand's range, by where the boats are then" {
  tab = open_night(8)
  tab.click(css(".now"))
  lines = tab.texts(css(".timetable p"))
  expect lines[..4] == [
    "9:00 pm. Steady rain. The coin is out of reach. Somchai is due to buy a candle, by an easy toss.",
    "9:30 pm. Downpour. The coin is out of reach. Madam Daeng is due to buy limes, by a long toss.",
    "10:00 pm. Downpour. The coin is out of reach.",
    "10:30 pm. Downpour. The coin is a long toss away. Old Heng is due to buy limes, by a long toss.",
  ]
  expect lines[8]
    == "1:00 am. Downpour. The coin is out of reach. Old Heng is due to buy limes, by an easy toss."
}

test "an errand that comes to nothing has its range too, before and after" {
  tab = open_night(50)
  for _ in 0..3 {
    expect tab.attribute(css(".hours li:nth-child(2)"), "data-tip") is some(tip)
      and tip.ends_with("Madam Daeng is due to buy limes, by a long toss.")
    wait_turns(tab, 1)
  }
}

// No night is dealt with the boats so far apart.
test "a buyer who is across the canal from the seller is out of reach" {
  setting = Setting { ..sample_setting, places: [0, 6, 10, 4, 2, 8] }
  market = Market(setting, Night.from_seed(1).dusk.money)
  expect summary(market, 1).ends_with(" Madam Daeng is due to buy limes, but is out of reach.")
}

test "from dusk on, the strip gives the range at which an errand is run" (seed: Seed, whim: u32) {
  var market = copy Night.from_seed(seed).dusk
  var markets = List<Market>()
  for move in careless_night(market, whim) {
    markets.push(market)
    turn = market.play(move)
    paid = turn.aside?.exchange?.paid else continue
    is_long = market.setting.range(paid.from, paid.to, turn.time) == :long
    ending = if is_long { ", by a long toss." } else { ", by an easy toss." }
    for shown in markets + [market] { expect summary(shown, turn.time).ends_with(ending) }
  }
}
