// The promises that you've made, which all of the browser's tabs add to, one at a time.
import storage
import ./game
import ./rules/cast { Seller }
import ./rules/night { Seed }
import ./rules/promises { Hitch, Promise, add_promise, find_for_another_night, find_for_tonight }
import ./tab_lock { with_lock }

// They have a slot of their own, which a tab that still runs an older page can't write over.
live saved = storage.slot("promises", Map<Seed, Promise>())

// The promise for the night that's open, if it has one.
pub live tonight = @saved.value.get(game.seed)
pub live nights_promised = promises.in_order(@saved.value)

// Returns the night that the favor is now promised for, or fails if there's no such night.
pub fn promise_another_night(seller: Seller) -> Seed {
  current = game.seed
  loop {
    taken = Set.of(game.nights_begun + @saved.value.keys())
    (number, made) = find_for_another_night(seller, current, taken) else fail Hitch.no_night_left

    // Another tab may have begun or promised that night during the search.
    is_added = await with_lock(() => not game.nights_begun.has(number) and save(number, made))
    if is_added { return number }
  }
}

// Fails with the reason if the promise can't be made.
pub fn promise_tonight(seller: Seller) {
  if game.market.outcome() is not none { fail Hitch.night_is_over }
  if @tonight is not none { fail Hitch.promised_already }
  (number, played) = (game.seed, game.turns.map(turn => turn.move))
  made = find_for_tonight(number, seller, played, game.market) else fail Hitch.no_way
  if not await with_lock(() => save(number, made)) { fail Hitch.promised_already }
}

// Returns false if the night has a promise already.
fn save(number: Seed, made: Promise) -> Bool {
  @saved.change(all => add_promise(edit all, number, made))
}
