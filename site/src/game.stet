// The night that's being played.
import ./rules/market { Market, Move, Turn }
import ./rules/night { Night }

pub var night = Night.from_seed(1)
pub var market: Market = @night.dusk
pub var turns: List<Turn> = []

pub fn play(move: Move) {
  turn = @market.play(move) catch _ { return }
  @turns.push(turn)
}

pub fn take_back() {
  _ = @turns.pop()
  @market = @night.dusk
  for turn in @turns { _ = @market.play(turn.move) }
}
