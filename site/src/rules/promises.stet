// Finds a way to keep a promise, on another night or on the one that's open.
import json { Json }
import ./book { favor }
import ./cast { Good, Seller }
import ./market { Market, Move }
import ./night { Night, Seed, last_seed }
import ./search { look_for_win, wins }

// The plan is saved too, so that Grandmother still knows the way if the search is ever changed.
pub data Promise { seller: Seller, plan: List<Move> }

Promise is Json

// Whether the promise is to `seller`, and its plan wins `night` from dusk with her favor done.
spec fn is_keepable(promise: Promise, night: Seed, seller: Seller) -> Bool {
  promise.seller == seller and wins(Night.from_seed(night).dusk, promise.plan, sale: favor(seller))
}

// Why a promise can't be made. The first is for another night, and the rest are for tonight.
pub type Hitch = no_night_left | night_is_over | promised_already | no_way

// Returns false if the night has a promise already.
pub fn add_promise(edit all: Map<Seed, Promise>, night: Seed, promise: Promise) -> Bool {
  claim result == not (old all).has(night)
  claim if result { all.get(night) == promise }

  // No promise is ever replaced or lost, and no other night gets one.
  claim every other, made in old all { all.get(other) == made }
  claim every other, _ in all { other == night or (old all).has(other) }

  if all.has(night) { return false }
  all[night] = promise
  true
}

// Each night that has a promise, in order of number, and whom the promise was made to.
pub fn in_order(all: Map<Seed, Promise>) -> List<(Seed, Seller)> {
  claim is_permutation(result, all.map((night, made) => (night, made.seller)))
  claim every i in 1..result.size { result[i - 1].0 <= result[i].0 }

  all.map((night, made) => (night, made.seller)).sorted_by(((night, _)) => night)
}

// The search finds no way on about one night in five, and trying those could take over a minute
// once the rest are taken. So slow/chart_ways.stet has tried them all beforehand. Each night has a
// character, which is '0' plus a bit for each seller whose favor it found a way to do.
const chart_lines: [u8] = embed "ways.txt"
const chart: List<u8> = chart_lines.replace("\n", "")

fn is_charted(night: Seed, seller: Seller) -> Bool {
  ((chart[night - 1] - '0') >> Int(seller)) & 1 == 1
}

// The chart and the search only propose, and a replay decides.
fn find_if_charted(night: Seed, seller: Seller) -> Promise? {
  claim if result is some(promise) { is_keepable(promise, night, seller) }

  if not is_charted(night, seller) { return none }
  dusk = Night.from_seed(night).dusk
  plan = try look_for_win(dusk, :quick, sale: favor(seller))
  if wins(dusk, plan, sale: favor(seller)) { Promise { seller, plan } } else { none }
}

// Looks onward from the night after `current`, and comes to that one last.
pub fn find_for_another_night(seller: Seller, current: Seed, taken: Set<Seed>) -> (Seed, Promise)? {
  // A promised night can be won with its favor done, and isn't one that you were keeping.
  claim if result is some((night, promise)) {
    not taken.has(night) and is_keepable(promise, night, seller)
  }

  for passed in 0..last_seed {
    night: Seed = (current + passed) % last_seed + 1
    if taken.has(night) { continue }
    if find_if_charted(night, seller) is some(promise) { return (night, promise) }
  }

  none
}

// Tonight, the `played` moves have led to `now`. A way that goes on from there is best, but one
// from dusk will do, since any turn can be taken back.
pub fn find_for_tonight(night: Seed, seller: Seller, played: [Move], now: Market) -> Promise? {
  // This promised night can be won with its favor done too, whatever has been played.
  claim if result is some(promise) { is_keepable(promise, night, seller) }

  (dusk, sale) = (Night.from_seed(night).dusk, favor(seller))
  var found = way_from(now, sale).map(rest => played + rest)
  if found is none and not played.is_empty() { found = way_from(dusk, sale) }
  plan = try found
  if wins(dusk, plan, sale: sale) { Promise { seller, plan } } else { none }
}

// A search is apt to spend its coins before the favor's boats come round. So quick ones that wait
// a while first find more ways than a thorough one does, and sooner.
fn way_from(start: Market, sale: Good) -> List<Move>? {
  var market = copy start, waits = List<Move>()
  while market.outcome() is none {
    if look_for_win(market, :quick, sale: sale) is some(rest) { return waits + rest }
    _ = market.play(:wait) catch _ { panic("a wait was refused") }
    waits.push(:wait)
  }

  look_for_win(start, :thorough, sale: sale)
}
