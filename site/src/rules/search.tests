import ./samples { sample_market }

test "a plan wins only if all of its moves are allowed, and the coin ends in your purse" {
  dusk = sample_market(Coins { fives: 2 }, [(:noi, Coins { twos: 1, holed: 1 })])
  limes = Move.buy(:limes, Coins { fives: 1 })
  expect wins(dusk, [limes, limes])
  expect not wins(dusk, []) and not wins(dusk, [limes])
  expect not wins(dusk, [limes, :sell(:mango), limes])
  expect not wins(dusk, [limes, limes, :wait])
}

test "a plan that sinks the coin doesn't win" {
  dusk = sample_market(Coins { twenties: 1 }, [(:noi, Coins { tens: 1, fives: 1, holed: 1 })])
  limes = Move.buy(:limes, Coins { twenties: 1 })
  expect wins(dusk, [limes]) and not wins(dusk, [:wait, :wait, limes])
}
