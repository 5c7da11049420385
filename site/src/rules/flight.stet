// A turn in slow motion, with one toss in the air at a time.
import ./cast { Boat }
import ./coins { Coins }
import ./market { Exchange, Market, Turn }
import ./money { Money, Toss }

pub data Flight { key number: Int, toss: Toss, before: Money, after: Money }

// What's in a tin while `flight` is in the air, or between turns if it's none.
pub fn in_tin(boat: Boat, market: Market, flight: Flight?) -> Coins {
  flying = flight else return market.money.tin(boat)
  tin = flying.before.tin(boat)
  if boat == flying.toss.from { tin.without(flying.toss.coins) } else { tin }
}

// `market` is as it was before the turn.
pub fn flights_of(turn: Turn, market: Market) -> List<Flight> {
  var flights = List<Flight>(), money = copy market.money
  for toss in tosses_of(turn.exchange) + tosses_of(turn.aside?.exchange) {
    before = copy money
    midway = market.setting.midway(toss.from, toss.to, turn.time)
    _ = money.toss(toss.from, toss.to, toss.coins, toss.short is not none, midway)
    flights.push(Flight { number: flights.size, toss, before, after: money })
  }

  flights
}

fn tosses_of(exchange: Exchange?) -> List<Toss> {
  done = exchange else return []
  [done.paid, done.back].filter(toss => toss.coins.size() > 0)
}
