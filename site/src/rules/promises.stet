// Finds a night on which a favor can be promised.
import json { Json }
import ./book { favor }
import ./cast { Seller }
import ./market { Move }
import ./night { Night, Seed, last_seed }
import ./search { look_for_win, wins }

// The plan is saved too, so that Grandmother still knows the way if the search is ever changed.
pub data Promise { seller: Seller, plan: List<Move> }

Promise is Json

// The search finds no way on about one night in five, and trying those could take over a minute
// once the rest are taken. So slow/chart_ways.stet has tried them all beforehand. Each night has a
// character, which is '0' plus a bit for each seller whose favor it found a way to do.
const chart_lines: [u8] = embed "ways.txt"
const chart: List<u8> = chart_lines.replace("\n", "")

fn is_charted(night: Seed, seller: Seller) -> Bool {
  ((chart[night - 1] - '0') >> Int(seller)) & 1 == 1
}

// The chart and the search only propose, and a replay decides.
fn promise_for(night: Seed, seller: Seller) -> Promise? {
  claim if result is some(promise) {
    promise.seller == seller
      and wins(Night.from_seed(night).dusk, promise.plan, sale: favor(seller))
  }

  if not is_charted(night, seller) { return none }
  dusk = Night.from_seed(night).dusk
  plan = try look_for_win(dusk, :quick, sale: favor(seller))
  if wins(dusk, plan, sale: favor(seller)) { Promise { seller, plan } } else { none }
}

// This looks onward from the night after `current`, and comes to that one last.
pub fn find_night(seller: Seller, current: Seed, taken: Set<Seed>) -> (Seed, Promise)? {
  // A promised night can be won with its favor done, and isn't one that you were keeping.
  claim if result is some((night, promise)) {
    not taken.has(night)
      and promise.seller == seller
      and wins(Night.from_seed(night).dusk, promise.plan, sale: favor(seller))
  }

  for passed in 0..last_seed {
    night: Seed = (current + passed) % last_seed + 1
    if taken.has(night) { continue }
    if promise_for(night, seller) is some(promise) { return (night, promise) }
  }

  none
}
