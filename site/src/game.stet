// The night that's being played. Only its number and its moves are saved, and the rest is replayed
// from those, so no saved text can put the market in a state that breaks its rules.
import json { Json }
import router
import storage
import ./rules/market { Market, Move, Turn }
import ./rules/night { Night, Seed }
import ./words/endings { Ending, endings_of }

data Progress { seed: Seed = 1, moves: List<Move> = [] }
Progress is Json

live saved = storage.slot("progress", Progress {})
live collection = storage.slot("endings", List<Ending>())

pub var seed: Seed = seed_in_address() else @saved.value.seed
pub var night = Night.from_seed(@seed)

pub var turns =
  turns_from(@night.dusk, if @seed == @saved.value.seed { @saved.value.moves } else { [] })

pub live market = market_after(@night.dusk, @turns)
pub live endings_found = @collection.value

fn seed_in_address() -> Seed? { Seed.of(try router.query("night")?.to_int()) }

// This stops at the first move that's refused.
fn turns_from(take replayed: Market, moves: [Move]) -> List<Turn> {
  var played = List<Turn>()
  for move in moves {
    played.push(replayed.play(move) catch _ { break })
  }

  played
}

fn market_after(take replayed: Market, played: [Turn]) -> Market {
  for turn in played {
    _ = replayed.play(turn.move) catch _ { panic("a turn didn't replay") }
  }

  replayed
}

pub fn start(chosen: Seed) {
  @seed = chosen
  @night = Night.from_seed(chosen)
  @turns = []
  router.replace("?night={chosen}")
  save()
}

// Returns none if the move is refused.
pub fn play(move: Move) -> Turn? {
  turn = try turns_from(@market, [move]).first()
  @turns.push(turn)
  save()
  for ending in endings_of(@market) {
    @collection.change(found => if not found.has(ending) { found.push(ending) })
  }

  turn
}

pub fn take_back() {
  _ = @turns.pop()
  save()
}

fn save() {
  @saved.set(Progress { seed: @seed, moves: @turns.map(turn => turn.move) })
}
