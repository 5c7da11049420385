// The night that's being played.
import ./rules/market { Market, Move, Turn }
import ./rules/night { Night }

pub var night = Night.from_seed(1)
pub var market: Market = @night.dusk
pub var turns: List<Turn> = []

// Returns none if the move is refused.
pub fn play(move: Move) -> Turn? {
  turn = @market.play(move) catch _ { return none }
  @turns.push(turn)
  turn
}

pub fn take_back() {
  _ = @turns.pop()
  @market = @night.dusk
  for turn in @turns { _ = @market.play(turn.move) }
}
