// The night that's being played. Only its number and its moves are saved, and the rest is replayed
// from those, so no saved text can put the market in a state that breaks its rules.
import router
import storage
import ./collected
import ./rules/market { Market, Move, Turn }
import ./rules/night { Night, Seed }
import ./rules/progress { Progress }

live saved = storage.slot("progress", Progress {})

pub var seed: Seed = seed_in_address() else @saved.value.seed
pub live night = Night.from_seed(@seed)

// A tab keeps no copy of the moves, so it can't save stale ones over another tab's.
pub live turns = turns_from(@night.dusk, @saved.value.moves_of(@seed))
pub live market = market_after(@night.dusk, @turns)
pub live nights_begun = @saved.value.nights_begun()
pub live picked_up = collected.book.picked_up(@seed)

// A reload then comes back to this night, whichever one another tab has played since.
task keep_seed_in_address {
  restart on @seed

  router.replace("?night={@seed}")
}

fn seed_in_address() -> Seed? { Seed.of(try router.query("night")?.to_int()) }

// This stops at the first move that's refused.
fn turns_from(take replayed: Market, moves: [Move]) -> List<Turn> {
  var played = List<Turn>()
  for move in moves {
    played.push(replayed.play(move) catch _ { break })
  }

  played
}

fn market_after(take replayed: Market, played: [Turn]) -> Market {
  for turn in played {
    _ = replayed.play(turn.move) catch _ { panic("a turn didn't replay") }
  }

  replayed
}

// The night carries on from where you left it.
pub fn open(chosen: Seed) { @seed = chosen }

pub fn return_to_dusk() { save([]) }

// Returns none if the move is refused.
pub fn play(move: Move) -> Turn? {
  turn = try turns_from(@market, [move]).first()
  if @turns.is_empty() { collected.begin_night(@seed) }
  save(@turns + [turn])
  if @market.outcome() is not none { collected.end_night(@seed, @market) }
  turn
}

pub fn take_back() {
  if not @turns.is_empty() { save(@turns[..@turns.size - 1]) }
}

fn save(played: [Turn]) {
  (number, moves) = (@seed, played.map(turn => turn.move))
  @saved.change(progress => progress.record(number, moves))
}
