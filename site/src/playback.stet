// Shows the turn that was just played. The game has already moved on, so this can stop at any time.
import ./game
import ./rules/flight { Flight, flights_of }
import ./rules/market { Market, Turn }
import ./sound

// This is long enough for the animations in picture/tosses.css.
const flight_time = 1s

var earlier: Market? = none
pub var in_the_air: Flight? = none

// The market as the page shows it.
pub live shown = @earlier else game.market

pub action show(turn: Turn, before: Market) {
  restart if running

  if Window.matches_media("(prefers-reduced-motion: reduce)") { return }
  @earlier = before
  for flight in flights_of(turn, before) {
    @in_the_air = flight
    sound.play(flight.toss)
    await sleep(if flight.toss.short is none { flight_time } else { flight_time * 2 })
  }

  land()
}

pub fn skip() {
  show.stop()
  land()
}

fn land() {
  @earlier = none
  @in_the_air = none
}
