// Deals a night from its number. The dealing and the search only propose, and a replay decides.
import random { Rng }
import ./canal { Rain }
import ./cast { Good, Seller }
import ./coins { Coins }
import ./market { Market, Move }
import ./money { Money }
import ./search { replayed, wins }
import ./setting { Price, Setting }

pub const last_seed = 9999

// The picture has room for this many, even if they all end in one tin or on the bed.
pub const most_coins = 54

const deals_to_try = 60

// This stands in for any seed whose own deals all fail. A test shows that it doesn't fail itself.
const spare_seed = 0

pub type Seed = Int where 1 <= it <= last_seed, "Choose a night from 1 to 9999."

pub type Night { pub readonly dusk: Market, pub readonly plan: List<Move> }
  // Every night can be won.
  claim replayed(@dusk, @plan) is some(end) and end.outcome() == :won

  // It isn't won already. At dusk there's one coin with a hole, and Noi has it.
  claim @dusk.time == 0 and @dusk.money.bed.is_empty() and @dusk.purse().holed == 0
  claim @dusk.money.at_dusk.holed == 1 and @dusk.tin(:noi).holed == 1
  claim @dusk.money.at_dusk.size() <= most_coins

pub fn Night.from_seed(seed: Seed) -> Night {
  deal_winnable(seed) else deal_winnable(spare_seed) else panic("the spare night can't be won")
}

fn deal_winnable(seed: Int) -> Night? {
  var rng = random.new(seed)
  for _ in 0..deals_to_try {
    dusk = Market(deal_setting(edit rng), deal_money(edit rng))
    if not lasts_until_dawn(dusk) { continue }
    plan = search.look_for_win(dusk, :quick) else continue
    if is_good_puzzle(plan) and wins(dusk, plan) { return Night { dusk, plan } }
  }

  none
}

// The sellers mustn't sink the coin all by themselves.
fn lasts_until_dawn(dusk: Market) -> Bool { dusk.left_alone().outcome() == :dawn }

// A good night takes some scheming, and leaves time over for mistakes and gossip.
fn is_good_puzzle(plan: [Move]) -> Bool {
  hailed = plan.filter_map(move => move.hailed())
  4 <= hailed.size <= 6 and plan.size <= 9 and hailed.any(seller => seller != :noi)
}

fn deal_setting(edit rng: Rng) -> Setting {
  var prices: [Price; 10] = [1; 10]
  for good in Good.all {
    prices[Int(good)] = if good.offer == 5 { rng.between(2, 4) } else { rng.between(6, 9) }
  }

  Setting {
    places: deal_places(edit rng),
    is_mirrored: rng.below(2) == 0,
    rains: deal_rains(edit rng),
    prices,
  }
}

// Noi is the third boat along from you. Those who run errands to each other are neighbors.
fn deal_places(edit rng: Rng) -> [Int; 6] {
  var beside_noi = [Seller.daeng, Seller.heng], couple = [Seller.somchai, Seller.mali]
  rng.shuffle(edit beside_noi)
  rng.shuffle(edit couple)
  order: [Seller; 6] = if rng.below(2) == 0 {
    [couple[0], beside_noi[0], :noi, beside_noi[1], :lek, couple[1]]
  } else {
    [:lek, beside_noi[0], :noi, beside_noi[1], couple[0], couple[1]]
  }

  var places = [0; 6]
  for i, seller in order { places[Int(seller)] = -2 * i }
  places
}

// The night opens in steady rain, which then changes at most once an hour.
fn deal_rains(edit rng: Rng) -> [Rain; 19] {
  var rains = [Rain.steady; 19]
  for time in 1..rains.size by 2 {
    rain: Rain = [Rain.drizzle, Rain.steady, Rain.steady, Rain.downpour][rng.below(4)]
    rains[time] = rain
    rains[time + 1] = rain
  }

  rains
}

// Somchai and Mali have no small coins, so he overpays until you give one of them some.
fn deal_money(edit rng: Rng) -> Money {
  claim result.at_dusk.size() <= most_coins and result.bed.is_empty()
  claim result.at_dusk.holed == 1 and result.tin(:seller(:noi)).holed == 1
  claim result.tin(:you).holed == 0

  purse = Coins { tens: 1, fives: rng.below(2), twos: rng.below(2), ones: rng.between(1, 3) }
  noi = Coins {
    tens: rng.below(2),
    fives: rng.between(1, 2),
    holed: 1,
    twos: rng.between(4, 6),
    ones: rng.between(1, 3),
  }

  daeng = Coins {
    twenties: rng.below(2),
    tens: 1,
    fives: rng.between(1, 2),
    twos: rng.between(1, 2),
    ones: 1,
  }

  heng = Coins { tens: rng.below(2), fives: 2, twos: rng.between(2, 3), ones: rng.between(2, 3) }
  somchai = Coins { tens: 2, fives: 4 }
  mali = Coins { tens: rng.below(2), fives: rng.between(2, 3) }
  lek = Coins { tens: 1, fives: rng.between(1, 2), twos: rng.below(3), ones: rng.between(2, 4) }
  prove purse.size() <= 6 and noi.size() <= 13 and daeng.size() <= 7
  prove heng.size() <= 9 and mali.size() <= 4 and lek.size() <= 9
  Money([purse, noi, daeng, heng, somchai, mali, lek])
}
