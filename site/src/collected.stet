// What you collect from night to night: Grandmother's book, and the endings that you've found.
import storage
import ./rules/book { Book }
import ./rules/market { Market }
import ./rules/night { Seed }
import ./words/endings { Ending, endings_of }

live saved_endings = storage.slot("endings", List<Ending>())

// It has a slot of its own, which a tab that still runs an older page can't write over.
live saved_book = storage.slot("book", Book())

pub live book = @saved_book.value

// It's the book that keeps the tenth ending, so an older page can still read the other nine.
pub live endings_found = @saved_endings.value
  + if @book.is_full() { [Ending.who_you_met] } else { [] }

// This is for a night's first turn.
pub fn begin_night(number: Seed) { @saved_book.change(it => it.pick_up(number)) }

// This is for the move that ends a night, and leaves the market as `end`.
pub fn end_night(number: Seed, end: Market) {
  @saved_book.change(it => it.write_up(number, end))
  for ending in endings_of(end) {
    @saved_endings.change(found => if not found.has(ending) { found.push(ending) })
  }
}
