// Whether each coin can really be seen, going by where Chromium lays things out in five sizes of
// window.
import test_tabs { BoundingBox, BrowserTab, css }
import ../playing { open_night, skip_ahead, windows }
import ../rules/night { Night }
import ../rules/progress { Progress }
import ../rules/samples { after_moves, careless_night }

const five = Coins { fives: 1 }
const ten = Coins { tens: 1 }

// A search for the fullest tin found these. This leaves Noi with 35 coins.
const hoard = Progress {
  seed: 7834,
  moves: [
    :buy(:rambutans, five),
    :wait,
    :buy(:mango, ten),
    :sell(:mango),
    :buy(:mango, Coins { twos: 2, ones: 4 }),
    :break_coin(:noi, :ten, Coins { fives: 2 }),
    :wait,
    :buy(:coffee, ten),
    :sell(:rambutans),
    :buy(:coffee, five),
    :wait,
    :wait,
    :wait,
    :sell(:mango),
    :buy(:limes, Coins { twos: 2 }),
    :buy(:limes, Coins { twos: 2 }),
    :buy(:mango, Coins { twos: 2, ones: 4 }),
    :buy(:limes, Coins { twos: 1, ones: 1 }),
  ],
}

// This leaves her with 26, in the far right corner.
const far_hoard = Progress {
  seed: 828,
  moves: [
    :buy(:pineapple, Coins { fives: 1, twos: 1 }),
    :wait,
    :buy(:mango, ten),
    :sell(:mango),
    :buy(:mango, Coins { fives: 1, twos: 1, ones: 1 }),
    :sell(:mango),
    :buy(:mango, Coins { fives: 1, ones: 3 }),
    :break_coin(:heng, :ten, Coins { fives: 2 }),
    :buy(:noodles, ten),
    :sell(:noodles),
    :buy(:coffee, ten),
    :wait,
  ],
}

fn is_inside(box: BoundingBox, frame: BoundingBox) -> Bool {
  frame.x <= box.x
    and box.x + box.width <= frame.x + frame.width
    and frame.y <= box.y
    and box.y + box.height <= frame.y + frame.height
}

// Coins are round, so the corners of their boxes may overlap.
fn are_touching(a: BoundingBox, b: BoundingBox) -> Bool {
  across = a.x - b.x + (a.width - b.width) / 2.0
  down = a.y - b.y + (a.height - b.height) / 2.0
  (across * across + down * down).sqrt() < (a.width + b.width) / 2.0
}

// The coins that are whole in the frame, and clear of other coins, other tins and the buttons.
fn coins_in_sight(tab: BrowserTab) -> Int {
  frame = tab.bounding_box(css(".scene"))
  coins = tab.bounding_boxes(css(".scene .coin .metal"))
  tins = tab.bounding_boxes(css(".scene .tin rect"))
  buttons = tab.bounding_boxes(css(".stage button"))
  coins.count(coin => {
    is_inside(coin, frame)
      and coins.count(other => are_touching(coin, other)) == 1
      and tins.count(tin => tin.overlaps(coin)) <= 1
      and not buttons.any(button => button.overlaps(coin))
  })
}

fn open_saved(saved: Progress) -> BrowserTab {
  tab = open_night(saved.seed)
  tab.set_reduced_motion(true)
  skip_ahead(tab, saved.seed, saved.moves)
  tab.reload()
  if tab.is_visible("Look around") { tab.click("Look around") }
  tab
}

fn expect_all_in_sight(tab: BrowserTab, night: Night) {
  for (width, height) in windows {
    tab.resize(width, height)
    expect coins_in_sight(tab) == night.dusk.money.at_dusk.size()

    // A full tin may cover a float on the far side, but never one that you could toss to.
    tins = tab.bounding_boxes(css(".scene .tin rect"))
    floats = tab.bounding_boxes(css(".boat:not(.range-too_far) .float"))
    expect not floats.is_empty() and not floats.any(float => tins.any(tin => tin.overlaps(float)))
  }
}

test "every coin can be seen in each window, even in the fullest tins" with test_tabs {
  set_time_limit(8m)
  (saved, fullest) = each((hoard, 35), (far_hoard, 26))
  (tab, night) = (open_saved(saved), Night.from_seed(saved.seed))
  expect tab.count(css(".scene .of-noi .tin .coin")) == fullest

  // The night is taken back a turn at a time, as far as dusk.
  expect_all_in_sight(tab, night)
  for _ in saved.moves {
    tab.click("Take back")
    expect_all_in_sight(tab, night)
  }
}

test "every coin can be seen on the bed, after the most careless of 200 nights" with test_tabs {
  set_time_limit(2m)
  night = Night.from_seed(1)
  nights = List.filled_by(200, whim => careless_night(night.dusk, whim))
  most_careless = nights.max_by(tried => after_moves(night.dusk, tried).money.bed.size)
  moves = most_careless else panic("there are no nights")
  tab = open_saved(Progress { seed: 1, moves })
  expect tab.count(css(".bed .coin")) >= 4
  expect_all_in_sight(tab, night)
}

test "every coin can be seen under a promise, which takes some of the picture's room"
    with test_tabs {
  set_time_limit(8m)
  (tab, night) = (open_saved(far_hoard), Night.from_seed(far_hoard.seed))
  tab.store(:local, "promises", `[[` + "{far_hoard.seed}" + `,{"seller":"daeng","plan":[]}]]`)
  expect tab.is_visible("Promised: a mango for Madam Daeng")
  for _ in far_hoard.moves {
    expect_all_in_sight(tab, night)
    tab.click("Take back")
  }
}
