import ./night { Night, Seed }

test "a turn's flights leave the money just where the turn did" (seed: Seed) {
  night = Night.from_seed(seed)
  var market = copy night.dusk
  for move in night.plan {
    before = market
    flights = flights_of(market.play(move), before)
    expect (flights.last()?.after else before.money) == market.money
  }
}
