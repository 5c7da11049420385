// Prints what site/src/rules/ways.txt should hold. It searches every night for every favor, which
// takes a minute, so run it only after a change to the search:
//
//     stet build slow/chart_ways.stet && tmp/chart_ways > site/src/rules/ways.txt
import parallel
import ../site/src/rules/book { favor }
import ../site/src/rules/cast { Seller }
import ../site/src/rules/night { Night, Seed, last_seed }
import ../site/src/rules/search { look_for_win }

fn mark_for(night: Seed) -> u8 {
  dusk = Night.from_seed(night).dusk
  found = Seller.all.filter(seller => look_for_win(dusk, :quick, sale: favor(seller)) is not none)
  '0' + u8(found.sum(seller => 1 << Int(seller)))
}

fn main() {
  marks = parallel.filled_by(last_seed, i => mark_for(i + 1))
  for line in marks.chunks(100) { Console.print(line.utf8_lossy()) }
}
