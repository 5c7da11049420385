// What a seller will accept, going only by the coins.
import ./change { can_make, fewest, is_fewest, pays }
import ./coins { Coin, Coins }
import ./setting { Price }

pub type Refusal =
  | night_is_over
  | out_of_reach
  | sold_out
  | not_yours
  | too_little(missing: Int)
  | spare_coin
  | cannot_make(amount: Int)
  | nothing_to_break
  | uneven

// Whether `paid` would still cover the price with one of its coins put back.
pub spec fn has_spare_coin(paid: Coins, price: Int) -> Bool {
  any coin: Coin { paid.has(coin) and paid.value() - coin.value >= price }
}

// Whether a seller who has `tin` takes `paid` for something that costs `price`.
pub spec fn is_fair_payment(paid: Coins, price: Int, tin: Coins) -> Bool {
  paid.value() >= price and not has_spare_coin(paid, price) and can_make(tin, paid.value() - price)
}

// The change for a purchase. A seller takes no coin that the price doesn't need, so the change is
// worth less than any coin that was paid, and has to come from what was in the tin before.
pub fn change_for(paid: Coins, price: Price, tin: Coins) -> Coins {
  claim succeeds == is_fair_payment(paid, price, tin)
  claim if succeeds { is_fewest(result, tin, paid.value() - price) }
  claim if succeeds {
    every coin: Coin { not paid.has(coin) or result.value() < coin.value }
  }

  claim if fails Refusal.cannot_make(amount) {
    amount == paid.value() - price and not can_make(tin, amount)
  }

  due = paid.value() - price
  if due < 0 { fail Refusal.too_little(-due) }
  if paid.smallest() is some(coin) and coin.value <= due { fail Refusal.spare_coin }
  fewest(tin, due) else fail Refusal.cannot_make(due)
}

// What a seller pays you for something. She never spends the coin with the hole.
pub fn payment_for(offer: Int, tin: Coins) -> Coins {
  require offer >= 0
  claim succeeds == can_make(tin.plain(), offer)
  claim if succeeds { is_fewest(result, tin.plain(), offer) }

  fewest(tin.plain(), offer) else fail Refusal.cannot_make(offer)
}

pub fn is_breakable(coin: Coin) -> Bool { coin.value >= 5 }

// Whether `tin` has a `large` coin of 5 or more, and `small` makes its worth in lesser coins.
pub spec fn is_fair_swap(large: Coin, small: Coins, tin: Coins) -> Bool {
  large.value >= 5
    and tin.has(large)
    and small.value() == large.value
    and every coin: Coin { not small.has(coin) or coin.value < large.value }
}

// What a seller gives you for breaking her `large` coin into `small` ones.
pub fn broken(large: Coin, small: Coins, tin: Coins) -> Coins {
  claim succeeds == is_fair_swap(large, small, tin)
  claim if succeeds { pays(result, tin, small.value()) and result.holed == 0 }

  if not is_breakable(large) or not tin.has(large) { fail Refusal.nothing_to_break }
  if small.value() < large.value { fail Refusal.too_little(large.value - small.value()) }
  if small.value() > large.value or small.has(large) { fail Refusal.uneven }
  Coins.just(large)
}
