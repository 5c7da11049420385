import ../rules/coins { Coins }
import ../rules/market { Move }
import ../rules/night { Night }
import ../rules/samples { after_moves, careless_night, sample_market, wait_until }

const ten = Coins { tens: 1 }

test "a mango, a bowl of noodles and a lantern each change a life" {
  tins = [(Seller.daeng, Coins { tens: 2 }), (Seller.lek, ten), (Seller.somchai, Coins { tens: 5 })]
  var market = sample_market(Coins { fives: 3, ones: 5 }, tins)
  _ = market.play(:buy(:mango, Coins { fives: 1, ones: 1 }))
  _ = market.play(:buy(:noodles, Coins { fives: 1, ones: 2 }))
  _ = market.play(:sell(:noodles))
  wait_until(edit market, 4)

  // One of these falls short, which leaves Mali still unable to change a 10.
  _ = market.play(:buy(:lantern, Coins { fives: 1, ones: 2 }))
  wait_until(edit market, 8)
  _ = market.play(:sell(:lantern))
  _ = market.play(:sell(:mango))
  expect endings_of(market) == []
  wait_until(edit market, 18)
  expect endings_of(market) == [:dawn, :open_secret, :sisters, :portions]
}

test "the canal keeps a coin that sinks" {
  var market = sample_market(Coins { twenties: 1 }, [(:noi, Coins { tens: 1, fives: 1, holed: 1 })])
  wait_until(edit market, 2)
  _ = market.play(:buy(:limes, Coins { twenties: 1 }))
  expect endings_of(market) == [:canal_keeps_it, :still_owing]
}

// Careless play hardly ever sinks the coin, so a search found this.
const sinking: List<Move> = [
  :wait,
  :buy(:coffee, Coins { fives: 1 }),
  :buy(:limes, ten),
  :sell(:coffee),
  :sell(:limes),
  :break_coin(:daeng, :ten, Coins { twos: 5 }),
  :break_coin(:noi, :twenty, Coins { tens: 1, fives: 2 }),
  :buy(:limes, Coins { twenties: 1 }),
]

test "the nine endings that need no book can all be reached on a night that's really dealt" {
  dusk = Night.from_seed(3).dusk
  var reached = Set<Ending>()
  for moves in List.filled_by(300, whim => careless_night(dusk, whim)) + [sinking] {
    for ending in endings_of(after_moves(dusk, moves)) { reached.add(ending) }
  }

  expect reached.size == 9
}
