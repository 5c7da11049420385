// A turn in slow motion, with one toss in the air at a time.
import ./cast { Boat }
import ./coins { Coins }
import ./errands { Errand }
import ./market { Exchange, Market, Turn }
import ./money { Money, Toss }

// `errand` is none if the toss is part of your own deal.
pub data Flight { key number: Int, toss: Toss, errand: Errand?, before: Money, after: Money }

// What's in a tin while `flight` is in the air, or between turns if it's none.
pub fn in_tin(boat: Boat, market: Market, flight: Flight?) -> Coins {
  flying = flight else return market.money.tin(boat)
  tin = flying.before.tin(boat)
  if boat == flying.toss.from { tin.without(flying.toss.coins) } else { tin }
}

// `market` is as it was before the turn.
pub fn flights_of(turn: Turn, market: Market) -> List<Flight> {
  var flights = List<Flight>(), money = copy market.money
  yours = tosses_of(turn.exchange)
  for number, toss in yours + tosses_of(turn.aside?.exchange) {
    errand = if number < yours.size { none } else { turn.aside?.errand }
    before = copy money
    midway = market.setting.midway(toss.from, toss.to, turn.time)
    _ = money.toss(toss.from, toss.to, toss.coins, toss.short is not none, midway)
    flights.push(Flight { number, toss, errand, before, after: money })
  }

  flights
}

fn tosses_of(exchange: Exchange?) -> List<Toss> {
  done = exchange else return []
  [done.paid, done.back].filter(toss => toss.coins.size() > 0)
}
