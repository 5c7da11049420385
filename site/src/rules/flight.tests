import ./cast { Seller }
import ./night { Night, Seed }
import ./samples { careless_night }

fn all_shown(market: Market, flight: Flight) -> Coins {
  var shown = Coins.from_list(flight.before.bed.map(sunk => sunk.coin)).plus(flight.toss.coins)
  for seller in Seller.all { shown = shown.plus(in_tin(:seller(seller), market, flight)) }
  shown.plus(in_tin(:you, market, flight))
}

test "a turn's flights show every coin, and leave them where the turn did" (seed: Seed, whim: u32) {
  night = Night.from_seed(seed)
  for moves in [night.plan, careless_night(night.dusk, whim)] {
    var market = copy night.dusk
    for move in moves {
      before = market
      flights = flights_of(market.play(move), before)
      for flight in flights { expect all_shown(before, flight) == before.money.at_dusk }
      expect (flights.last()?.after else before.money) == market.money
    }
  }
}
