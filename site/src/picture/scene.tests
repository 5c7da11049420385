// These play whole nights on the page, and compare the picture with the proved rules.
import test_tabs { BrowserTab, css, wait }
import ../playing { begin_move, coins_in, open_night, tin }
import ../rules/coins { Coin }
import ../rules/night { Night, Seed }
import ../rules/samples { careless_night }

with test_tabs

fn faces(coins: [Coin]) -> Text {
  coins.map(coin => if coin == :holed { "O" } else { coin.label }).join(" ")
}

fn kinds_drawn(tab: BrowserTab) -> List<Int> {
  Coin.all.map(coin => tab.texts(css(".scene .coin-{coin.name}")).size)
}

test "the picture always has every kind of coin in full, and each lands where the rules say" {
  set_time_limit(4m)
  seed: Seed = each(2, 77, 9999)
  night = Night.from_seed(seed)
  moves = if each(true, false) { night.plan } else { careless_night(night.dusk, seed) }
  at_dusk = Coin.all.map(coin => night.dusk.money.at_dusk.count(coin))
  tab = open_night(seed)
  var market = copy night.dusk
  for move in moves {
    always(
      () => kinds_drawn(tab) == at_dusk,
      () => {
        begin_move(tab, move)
        wait(9s)
      },
    )

    _ = market.play(move)
    expect tin(tab, "you") == faces(market.purse().list())
    for seller in Seller.all {
      expect tin(tab, seller.name) == faces(market.tin(seller).list())
    }

    expect coins_in(tab, ".bed") == faces(market.money.bed.map(sunk => sunk.coin))
  }
}
