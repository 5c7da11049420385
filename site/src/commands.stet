// What the page's buttons do, where that touches more than one part of its state.
import ./advice
import ./draft { Offer }
import ./game
import ./playback
import ./promising
import ./rules/cast { Seller }
import ./rules/market { Move }
import ./rules/night { Seed }

pub live can_move = game.market.outcome() is none and playback.in_the_air is none

// A half-made deal and a piece of advice are for one turn, and another tab may end it too, or
// make a promise that the advice didn't allow for.
task clear_counter {
  restart on game.seed, game.turns, promising.tonight

  draft.clear()
  advice.forget()
}

pub fn carry_on(seed: Seed) {
  playback.skip()
  game.open(seed)
}

pub fn start(seed: Seed) {
  carry_on(seed)
  game.return_to_dusk()
}

pub fn promise_another_night(seller: Seller) {
  start(await promising.promise_another_night(seller))
  Window.scroll_into_view("stage")
}

// Any coins in the air land, so that a sale that was just made is ticked at once.
pub fn promise_tonight(seller: Seller) {
  await promising.promise_tonight(seller)
  playback.skip()
}

pub fn choose(offer: Offer) {
  draft.choose(offer)
  Window.scroll_into_view("purse")
}

pub fn play(move: Move) {
  if not @can_move { return }
  before = game.market
  turn = game.play(move) else return
  playback.show(turn, before)

  // On a phone, the picture has been scrolled away to reach the purse.
  Window.scroll_into_view("stage")
}

pub fn take_back() {
  playback.skip()
  game.take_back()
}
