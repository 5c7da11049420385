import ./samples { sample_market, wait_until }

const fives = Coins { fives: 4 }

test "each errand comes round every fifth turn" {
  round: List<Errand?> = [:courtship, :spite, none, :soup, none]
  for time in 0..18 { expect errand_at(time) == round[time % 5] }
}

expect Errand.soup.payment(Coins { tens: 1, twos: 1, ones: 1 }, 3) == Coins { twos: 1, ones: 1 }
expect Errand.soup.payment(Coins { tens: 1, twos: 2 }, 3) == Coins { twos: 2 }
expect Errand.soup.payment(Coins { holed: 1, ones: 1 }, 3) is none
expect Errand.spite.payment(Coins { tens: 1, twos: 1, ones: 1 }, 3) == Coins { tens: 1 }

test "Somchai overpays all night, since Mali has no change" {
  var market = sample_market(Coins {}, [(:somchai, fives)])
  expect market.play(:wait).aside?.result == :overpaid(2)
  wait_until(edit market, 18)
  expect market.tin(:mali) == fives and not market.loses_excuse_by_next_candle()
}

test "once Mali can make his change, he stops coming" {
  var market = sample_market(Coins {}, [(:somchai, fives), (:mali, Coins { twos: 1 })])
  expect market.loses_excuse_by_next_candle()
  expect market.play(:wait).aside?.result == :correct_change
  wait_until(edit market, 5)
  expect market.play(:wait).aside?.result == :stayed_away
  expect market.tin(:mali) == Coins { fives: 1 } and market.loses_excuse_by_next_candle()
}

test "Daeng's large coin can draw the coin with the hole out of Noi's tin" {
  noi = Coins { fives: 1, holed: 1 }
  var market = sample_market(Coins {}, [(:noi, noi), (:daeng, Coins { tens: 1, ones: 3 })])
  wait_until(edit market, 2)
  expect market.holder() == :daeng and market.tin(:noi) == Coins { tens: 1 }
}

test "Noi can't change Daeng's 20, but break it and Daeng drains her for you" {
  tins = [(Seller.noi, Coins { twos: 2, holed: 1 }), (Seller.daeng, Coins { twenties: 1 })]
  var left_alone = sample_market(fives, tins)
  _ = left_alone.play(:wait)
  expect left_alone.play(:wait).aside?.result == :no_change(17)

  var helped = sample_market(fives, tins)
  _ = helped.play(:break_coin(:daeng, :twenty, fives))
  _ = helped.play(:wait)
  expect helped.tin(:noi) == Coins { fives: 1, twos: 1, holed: 1 }
}
