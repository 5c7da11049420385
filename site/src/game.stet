// The night that's being played. Only its number and its moves are saved, and the rest is replayed
// from those, so no saved text can put the market in a state that breaks its rules.
import router
import storage
import ./rules/book { Book }
import ./rules/cast { Seller }
import ./rules/market { Market, Move, Turn }
import ./rules/night { Night, Seed }
import ./rules/progress { Progress }
import ./rules/promises { Hitch, Promise, add_promise, find_night, promise_partway }
import ./tab_lock { with_lock }
import ./words/endings { Ending, endings_of }

live saved = storage.slot("progress", Progress {})
live collection = storage.slot("endings", List<Ending>())

// These have slots of their own, which a tab that still runs an older page can't write over.
live saved_book = storage.slot("book", Book())
live saved_promises = storage.slot("promises", Map<Seed, Promise>())

pub var seed: Seed = seed_in_address() else @saved.value.seed
pub live night = Night.from_seed(@seed)

// A tab keeps no copy of the moves, so it can't save stale ones over another tab's.
pub live turns = turns_from(@night.dusk, @saved.value.moves_of(@seed))
pub live market = market_after(@night.dusk, @turns)
pub live nights_begun = @saved.value.nights_begun()
pub live book = @saved_book.value
pub live picked_up = @book.picked_up(@seed)
pub live promise = @saved_promises.value.get(@seed)
pub live nights_promised = promises.in_order(@saved_promises.value)

// It's the book that keeps the tenth ending, so an older page can still read the collection.
pub live endings_found = @collection.value + if @book.is_full() { [Ending.who_you_met] } else { [] }

// A reload then comes back to this night, whichever one another tab has played since.
task keep_seed_in_address {
  restart on @seed

  router.replace("?night={@seed}")
}

fn seed_in_address() -> Seed? { Seed.of(try router.query("night")?.to_int()) }

// This stops at the first move that's refused.
fn turns_from(take replayed: Market, moves: [Move]) -> List<Turn> {
  var played = List<Turn>()
  for move in moves {
    played.push(replayed.play(move) catch _ { break })
  }

  played
}

fn market_after(take replayed: Market, played: [Turn]) -> Market {
  for turn in played {
    _ = replayed.play(turn.move) catch _ { panic("a turn didn't replay") }
  }

  replayed
}

// The night carries on from where you left it.
pub fn open(chosen: Seed) { @seed = chosen }

pub fn return_to_dusk() { save([]) }

// Returns the night that the favor is now promised for, or fails if there's no such night.
pub fn promise_favor(seller: Seller) -> Seed {
  current = @seed
  loop {
    taken = Set.of(@nights_begun + @saved_promises.value.keys())
    (number, made) = find_night(seller, current, taken) else fail Hitch.no_night_left

    // Another tab may have begun or promised that night during the search.
    is_added = await with_lock(() => not @nights_begun.has(number) and save_promise(number, made))
    if is_added { return number }
  }
}

// Fails with the reason if the promise can't be made.
pub fn promise_tonight(seller: Seller) {
  if @market.outcome() is not none { fail Hitch.night_is_over }
  if @promise is not none { fail Hitch.promised_already }
  (number, played) = (@seed, @turns.map(turn => turn.move))
  made = promise_partway(number, seller, played, @market) else fail Hitch.no_way
  if not await with_lock(() => save_promise(number, made)) { fail Hitch.promised_already }
}

// Returns false if the night has a promise already.
fn save_promise(number: Seed, made: Promise) -> Bool {
  @saved_promises.change(all => add_promise(edit all, number, made))
}

// Returns none if the move is refused.
pub fn play(move: Move) -> Turn? {
  turn = try turns_from(@market, [move]).first()
  number = @seed
  if @turns.is_empty() { @saved_book.change(it => it.pick_up(number)) }
  save(@turns + [turn])
  if @market.outcome() is not none { finish(number, @market) }
  turn
}

fn finish(number: Seed, end: Market) {
  @saved_book.change(it => it.write_up(number, end))
  for ending in endings_of(end) {
    @collection.change(found => if not found.has(ending) { found.push(ending) })
  }
}

pub fn take_back() {
  if not @turns.is_empty() { save(@turns[..@turns.size - 1]) }
}

fn save(played: [Turn]) {
  (number, moves) = (@seed, played.map(turn => turn.move))
  @saved.change(progress => progress.record(number, moves))
}
