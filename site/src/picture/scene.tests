// These play whole nights on the page, and compare the picture with the proved rules.
import test_tabs { BrowserTab, css, wait }
import ../playing { begin_move, coins_in, hail, open_night, short_name, tin, windows }
import ../rules/coins { Coin }
import ../rules/night { Night, Seed }
import ../rules/samples { careless_night }

with test_tabs

fn faces(coins: [Coin]) -> Text {
  coins.map(coin => if coin == :holed { "O" } else { coin.label }).join(" ")
}

fn kinds_drawn(tab: BrowserTab) -> List<Int> {
  Coin.all.map(coin => tab.texts(css(".scene .coin-{coin.name}")).size)
}

test "the picture always has every kind of coin in full, and each lands where the rules say" {
  set_time_limit(4m)
  seed: Seed = each(2, 77, 9999)
  night = Night.from_seed(seed)
  moves = if each(true, false) { night.plan } else { careless_night(night.dusk, seed) }
  at_dusk = Coin.all.map(coin => night.dusk.money.at_dusk.count(coin))
  tab = open_night(seed)
  var market = copy night.dusk
  for move in moves {
    always(
      () => kinds_drawn(tab) == at_dusk,
      () => {
        begin_move(tab, move)
        wait(9s)
      },
    )

    _ = market.play(move)
    expect tin(tab, "you") == faces(market.purse().list())
    for seller in Seller.all {
      expect tin(tab, seller.name) == faces(market.tin(seller).list())
    }

    expect coins_in(tab, ".bed") == faces(market.money.bed.map(sunk => sunk.coin))
  }
}

// This goes by where the browser has laid things out, and uses none of the game's own numbers.
fn drawn_within(tab: BrowserTab, ring_class: Str) -> List<Seller> {
  ring = tab.bounding_box(css(ring_class))
  Seller.all.filter(seller => {
    float = tab.bounding_box(css(".boat.of-{seller.name} .float"))
    across = (2.0 * (float.x - ring.x) + float.width) / ring.width - 1.0
    down = (2.0 * (float.y - ring.y) + float.height) / ring.height - 1.0
    across * across + down * down <= 1.0
  })
}

const measured_nights: [Seed; 2] = [1, 5]

test "the nights that are measured have a boat at every place in every rain, and drift both ways" {
  settings = measured_nights.map(seed => Night.from_seed(seed).dusk.setting)
  var seen = Set<(canal.Point, Rain)>()
  for setting in settings {
    for time in 0..turns_in_night {
      for seller in Seller.all {
        seen.add((setting.position(:seller(seller), time), setting.rains[time]))
      }
    }
  }

  expect seen.size == canal.eddy.size * Rain.all.size
  expect Set.of(settings.map(setting => setting.is_mirrored)).size == 2
}

test "all night, as the window changes, a boat answers exactly when it's drawn inside the ring" {
  set_time_limit(8m)
  tab = open_night(measured_nights[each(0, 1)])
  tab.set_reduced_motion(true)
  for time in 0..turns_in_night {
    (width, height) = windows[time % windows.size]
    tab.resize(width, height)
    var answering = List<Seller>(), easy = List<Seller>()
    for seller in Seller.all {
      hail(tab, short_name(seller))
      tab.click("About the coin")
      if tab.is_enabled(css(".buttons .primary")) { answering.push(seller) }
      if tab.is_visible("An easy toss") { easy.push(seller) }
    }

    expect drawn_within(tab, ".reach") == answering
    expect drawn_within(tab, ".easy-reach") == easy
    tab.click("Wait")
  }
}
