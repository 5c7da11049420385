// What the page's buttons do, where that touches more than one part of its state.
import ./advice
import ./draft { Offer }
import ./game
import ./playback
import ./rules/market { Move }
import ./rules/night { Seed }

pub live can_move = game.market.outcome() is none and playback.in_the_air is none

pub fn start(seed: Seed) {
  playback.skip()
  game.start(seed)
  clear_counter()
}

pub fn choose(offer: Offer) {
  draft.choose(offer)
  Window.scroll_into_view("purse")
}

pub fn play(move: Move) {
  if not @can_move { return }
  before = game.market
  turn = game.play(move) else return
  playback.show(turn, before)
  clear_counter()

  // On a phone, the picture has been scrolled away to reach the purse.
  Window.scroll_into_view("stage")
}

pub fn take_back() {
  playback.skip()
  game.take_back()
  clear_counter()
}

fn clear_counter() {
  draft.clear()
  advice.forget()
}
