import json
import random
import ./market { Move }
import ./night { Night }
import ./samples { after_moves, careless_night }
import ./search { look_for_win }

// A night as the model has it. `lines` is the diary: the line that each purchase told, by number.
data Sitting { moves: List<Move> = [], next: [Int; 6] = [0; 6], lines: List<(Seller, Int)> = [] }

const favors = [Good.pineapple, :mango, :candle, :lantern, :pomelo, :noodles]
const lives_long = [6, 6, 6, 3, 6, 3]

// These are whole nights, some won with a favor done and some played carelessly.
fn ways_through(dusk: Market) -> List<List<Move>> {
  favors.filter_map(good => look_for_win(dusk, :quick, sale: good))
    + List.filled_by(3, whim => careless_night(dusk, whim))
}

test "with three nights played by turns, the book has just the lines told and the pages earned" {
  set_time_limit(4m)
  dusks = [1, 3, 5].map(seed => Night.from_seed(seed).dusk)
  ways = dusks.map(ways_through)
  var books_filled = 0
  for whim in 0..10 {
    var rng = random.new(whim), book = Book(), sittings = List.filled(3, Sitting {})
    var chosen = [0; 3], written = Set<(Seller, Int)>(), pages = Set<Seller>()
    for _ in 0..1500 {
      which = rng.below(3)
      night = Seed(which + 1)
      edit sitting = sittings[which]
      if sitting.moves.is_empty() { chosen[which] = rng.below(ways[which].size) }
      way = ways[which][chosen[which]]

      // Taking back goes any distance, as far as dusk.
      if sitting.moves.size == way.size or rng.below(30) == 0 {
        sitting.moves.truncate(
          if rng.below(3) == 0 { rng.below(sitting.moves.size + 1) } else { 0 }
        )
        sitting.lines.truncate(sitting.moves.count(move => move is :buy(_, _)))
        continue
      }

      if sitting.moves.is_empty() {
        book.pick_up(night)
        for seller in Seller.all {
          sitting.next[Int(seller)] = written.keys().count(line => line.0 == seller)
        }
      }

      move = way[sitting.moves.size]
      sitting.moves.push(move)
      if move is :buy(good, _) {
        earlier = sitting.lines.count(line => line.0 == good.seller)
        sitting.lines.push((good.seller, sitting.next[Int(good.seller)] + earlier))
      }

      if sitting.moves.size < way.size { continue }
      end = after_moves(dusks[which], way)
      book.write_up(night, end)
      for line in sitting.lines { written.add(line) }
      earned = Seller.all.filter(
        seller => end.purse().has(:holed)
          and way.has(:sell(favors[Int(seller)]))
          and written.has((seller, lives_long[Int(seller)] - 1))
          and not pages.has(seller)
      )

      for seller in earned { pages.add(seller) }
      book = json.decode<Book>(json.encode(book))
      expect book.bookmark(night).pages_earned == earned
      expect book.bookmark(night).filled_the_book == (pages.size == 6 and not earned.is_empty())
      for seller in Seller.all {
        expect book.has_page(seller) == pages.has(seller)
        expect book.picked_up(night)[Int(seller)] == sitting.next[Int(seller)]
        for line in 0..lives_long[Int(seller)] {
          expect (line < book.heard(seller)) == written.has((seller, line))
        }
      }
    }

    if book.is_full() { books_filled += 1 }
  }

  expect books_filled > 0
}
