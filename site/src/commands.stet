// What the page's buttons do, where that touches more than one part of its state.
import ./draft
import ./game
import ./rules/market { Move }

pub fn play(move: Move) {
  game.play(move)
  draft.clear()
}

pub fn take_back() {
  game.take_back()
  draft.clear()
}
