// How far you've got in each night that you've played.
import json { Json }
import ./market { Move }
import ./night { Seed }

// `seed` and `moves` are those of the night that was played last.
pub data Progress {
  seed: Seed = 1,
  moves: List<Move> = [],
  put_aside: Map<Seed, List<Move>> = Map(),
}

Progress is Json

pub fn Progress.moves_of(self, night: Seed) -> List<Move> {
  if night == @seed { @moves } else { @put_aside.get(night) else [] }
}

pub fn Progress.record(edit self, night: Seed, take moves: List<Move>) {
  claim @seed == night and @moves_of(night) == old moves

  // Playing one night never changes another.
  claim every other: Seed {
    other == night or @moves_of(other) == (old self).moves_of(other)
  }

  if not @moves.is_empty() { @put_aside[@seed] = @moves } else { _ = @put_aside.swap_remove(@seed) }
  _ = @put_aside.swap_remove(night)
  @seed = night
  @moves = moves
}

pub fn Progress.nights_begun(self) -> List<Seed> {
  (@put_aside.keys() + [@seed]).filter(night => not @moves_of(night).is_empty()).sorted()
}
