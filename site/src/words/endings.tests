import ../rules/coins { Coins }
import ../rules/samples { sample_market, wait_until }

const ten = Coins { tens: 1 }

test "a mango, a bowl of noodles and a lantern each change a life" {
  tins = [(Seller.daeng, Coins { tens: 2 }), (Seller.lek, ten), (Seller.somchai, Coins { tens: 5 })]
  var market = sample_market(Coins { fives: 3, ones: 5 }, tins)
  _ = market.play(:buy(:mango, Coins { fives: 1, ones: 1 }))
  _ = market.play(:buy(:noodles, Coins { fives: 1, ones: 2 }))
  _ = market.play(:sell(:noodles))
  wait_until(edit market, 4)

  // One of these falls short, which leaves Mali still unable to change a 10.
  _ = market.play(:buy(:lantern, Coins { fives: 1, ones: 2 }))
  wait_until(edit market, 8)
  _ = market.play(:sell(:lantern))
  _ = market.play(:sell(:mango))
  expect endings_of(market) == []
  wait_until(edit market, 18)
  expect endings_of(market) == [:dawn, :open_secret, :sisters, :portions]
}

test "the canal keeps a coin that sinks" {
  var market = sample_market(Coins { twenties: 1 }, [(:noi, Coins { tens: 1, fives: 1, holed: 1 })])
  wait_until(edit market, 2)
  _ = market.play(:buy(:limes, Coins { twenties: 1 }))
  expect endings_of(market) == [:canal_keeps_it, :still_owing]
}
