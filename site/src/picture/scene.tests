// These play whole nights on the page, and compare the picture with the proved rules.
import test_tabs { BoundingBox, BrowserTab, css, wait }
import ../playing { begin_move, coins_in, hail, open_night, play_moves, tin, wait_turns, windows }
import ../rules/canal { Range }
import ../rules/coins { Coin }
import ../rules/market { Turn }
import ../rules/money { Toss }
import ../rules/night { Night, Seed }
import ../rules/samples { careless_night }

with test_tabs

fn faces(coins: [Coin]) -> Text {
  coins.map(coin => if coin == :holed { "O" } else { coin.label }).join(" ")
}

fn kinds_drawn(tab: BrowserTab) -> List<Int> {
  Coin.all.map(coin => tab.texts(css(".scene .coin-{coin.name}")).size)
}

test "the picture always has every kind of coin in full, and each lands where the rules say" {
  set_time_limit(4m)
  seed: Seed = each(2, 77, 9999)
  night = Night.from_seed(seed)
  moves = if each(true, false) { night.plan } else { careless_night(night.dusk, seed) }
  at_dusk = Coin.all.map(coin => night.dusk.money.at_dusk.count(coin))
  tab = open_night(seed)
  var market = copy night.dusk
  for move in moves {
    always(() => kinds_drawn(tab) == at_dusk, () => play_moves(tab, [move]))
    _ = market.play(move)
    expect tin(tab, "you") == faces(market.purse().list())
    for seller in Seller.all {
      expect tin(tab, seller.name) == faces(market.tin(seller).list())
    }

    expect coins_in(tab, ".bed") == faces(market.money.bed.map(sunk => sunk.coin))
  }
}

fn middle(box: BoundingBox) -> (F64, F64) { (box.x + box.width / 2.0, box.y + box.height / 2.0) }

// Whether the middle of `box` is inside the ellipse that fills `oval`.
fn is_inside(box: BoundingBox, oval: BoundingBox) -> Bool {
  across = 2.0 * (middle(box).0 - middle(oval).0) / oval.width
  down = 2.0 * (middle(box).1 - middle(oval).1) / oval.height
  across * across + down * down <= 1.0
}

// Your boat has no float, so its hull stands in.
fn float_of(tab: BrowserTab, boat: Boat) -> BoundingBox {
  :seller(seller) = boat else return tab.bounding_box(css(".of-you .hull"))
  tab.bounding_box(css(".boat.of-{seller.name} .float"))
}

// These go by where the browser has laid things out, and use none of the game's own numbers.
fn drawn_within(tab: BrowserTab, ring_class: Str) -> List<Seller> {
  ring = tab.bounding_box(css(ring_class))
  Seller.all.filter(seller => is_inside(float_of(tab, :seller(seller)), ring))
}

// This is none unless there's a pair of rings round `ringed`.
fn range_drawn(tab: BrowserTab, ringed: Boat, other: Seller) -> Range? {
  (center, float) = (float_of(tab, ringed), float_of(tab, :seller(other)))
  dashed = try tab.bounding_boxes(css(".reach")).first_where(ring => is_inside(ring, center))
  solid = try tab.bounding_boxes(css(".easy-reach")).first_where(ring => is_inside(ring, center))
  if is_inside(float, solid) { :easy } else if is_inside(float, dashed) { :long } else { :too_far }
}

const measured_nights: [Seed; 2] = [1, 5]

test "the nights that are measured have a boat at every place in every rain, and drift both ways" {
  settings = measured_nights.map(seed => Night.from_seed(seed).dusk.setting)
  var seen = Set<(canal.Point, Rain)>()
  for setting in settings {
    for time in 0..turns_in_night {
      for seller in Seller.all {
        seen.add((setting.position(:seller(seller), time), setting.rains[time]))
      }
    }
  }

  expect seen.size == canal.eddy.size * Rain.all.size
  expect Set.of(settings.map(setting => setting.is_mirrored)).size == 2
}

test "all night, as the window changes, a boat answers exactly when it's drawn inside the ring" {
  set_time_limit(8m)
  tab = open_night(measured_nights[each(0, 1)])
  tab.set_reduced_motion(true)
  for time in 0..turns_in_night {
    (width, height) = windows[time % windows.size]
    tab.resize(width, height)
    var answering = List<Seller>(), easy = List<Seller>()
    for seller in Seller.all {
      hail(tab, seller)
      tab.click("About the coin")
      if tab.is_enabled(css(".buttons .primary")) { answering.push(seller) }
      if tab.is_visible("An easy toss") { easy.push(seller) }
    }

    expect drawn_within(tab, ".reach") == answering
    expect drawn_within(tab, ".easy-reach") == easy
    tab.click("Wait")
  }
}

test "Daeng's rings show a long toss to Noi, both ways, until the 2 has sunk" {
  set_time_limit(2m)
  tab = open_night(8)
  wait_turns(tab, 1)
  tab.click("Wait")
  for (pause, coins) in [(0s, "20"), (1100ms, "10 5 2"), (1800ms, "10 5 2")] {
    wait(pause)
    expect coins_in(tab, ".in-the-air") == coins
    expect range_drawn(tab, :seller(:daeng), :noi) == :long
  }

  wait(200ms)
  expect coins_in(tab, ".bed") == "2" and tab.count(css(".reach, .easy-reach")) == 2
  expect range_drawn(tab, :you, :noi) == :too_far
}

test "Somchai's rings show an easy toss to Mali, who is outside yours" {
  set_time_limit(2m)
  tab = open_night(1)
  tab.click("Wait")
  expect coins_in(tab, ".in-the-air") == "5" and range_drawn(tab, :you, :mali) == :too_far
  expect range_drawn(tab, :seller(:somchai), :mali) == :easy
}

// Each toss of a turn, with the boat that should have the rings, and the seller at its other end.
fn tosses_in(turn: Turn) -> List<(Toss, Boat, Seller)> {
  var found = List<(Toss, Boat, Seller)>()
  if turn.exchange is some(yours) and turn.move.hailed() is some(seller) {
    for toss in [yours.paid, yours.back] { found.push((toss, :you, seller)) }
  }

  if turn.aside is some(aside) and aside.exchange is some(theirs) {
    for toss in [theirs.paid, theirs.back] {
      found.push((toss, :seller(aside.errand.buyer), aside.errand.good.seller))
    }
  }

  found.filter(((toss, _, _)) => toss.coins.size() > 0)
}

fn has_pairs_of_one_size(tab: BrowserTab, pairs: Int) -> Bool {
  [".reach", ".easy-reach"].all(ring_class => {
    rings = tab.bounding_boxes(css(ring_class))
    rings.size == pairs
      and rings.all(
        ring => (ring.width - rings[0].width).abs() + (ring.height - rings[0].height).abs() < 0.1
      )
  })
}

// Each toss is measured this long after it starts, well clear of the one before.
const time_into_toss = 100ms

test "every toss, whoever makes it, is drawn with rings that show its range" {
  set_time_limit(8m)
  seed: Seed = each(38, 215)
  tab = open_night(seed)
  var market = copy Night.from_seed(seed).dusk
  var ranges = Set<(Boat, Range)>(), rains = Set<Rain>()
  for time, move in careless_night(market, seed) {
    (width, height) = windows[time % windows.size]
    tab.resize(width, height)
    begin_move(tab, move)
    wait(time_into_toss)
    for (toss, ringed, other) in tosses_in(market.play(move)) {
      range = market.setting.range(toss.from, toss.to, time)
      expect coins_in(tab, ".in-the-air") == faces(toss.coins.list())
      expect range != :too_far and range_drawn(tab, ringed, other) == range
      expect has_pairs_of_one_size(tab, if ringed == :you { 1 } else { 2 })
      ranges.add((ringed, range))
      if ringed != :you { rains.add(market.setting.rains[time]) }
      wait(if toss.short is none { 1s } else { 2s })
    }

    expect tab.count(css(".in-the-air")) == 0 and has_pairs_of_one_size(tab, 1)
  }

  // You and the three buyers each made an easy toss and a long one, and errands ran in every rain.
  expect ranges.size == 8 and rains.size == Rain.all.size
}
