// What a seller will accept, going only by the coins.
import ./change { fewest, is_fewest, pays }
import ./coins { Coin, Coins }
import ./setting { Price }

pub type Refusal =
  | night_is_over
  | out_of_reach
  | sold_out
  | not_yours
  | too_little(missing: Int)
  | spare_coin
  | cannot_make(amount: Int)
  | nothing_to_break
  | uneven

// The change for a purchase. A seller takes no coin that the price doesn't need, so the change is
// worth less than any coin that was paid, and has to come from what was in the tin before.
pub fn change_for(paid: Coins, price: Price, tin: Coins) -> Coins {
  claim if succeeds { is_fewest(result, tin, paid.value() - price) }
  claim if succeeds {
    every coin: Coin { not paid.has(coin) or result.value() < coin.value }
  }

  claim if fails Refusal.cannot_make(_) {
    every other: Coins { not pays(other, tin, paid.value() - price) }
  }

  claim if paid.value() == price { succeeds }

  due = paid.value() - price
  if due < 0 { fail Refusal.too_little(-due) }
  if paid.smallest() is some(coin) and coin.value <= due { fail Refusal.spare_coin }
  fewest(tin, due) else fail Refusal.cannot_make(due)
}

// What a seller pays you for something. She never spends the coin with the hole.
pub fn payment_for(offer: Int, tin: Coins) -> Coins {
  require offer >= 0
  claim if succeeds { pays(result, tin, offer) and result.holed == 0 }

  fewest(tin.plain(), offer) else fail Refusal.cannot_make(offer)
}

pub fn is_breakable(coin: Coin) -> Bool { coin.value >= 5 }

// What a seller gives you for breaking her `large` coin into `small` ones.
pub fn broken(large: Coin, small: Coins, tin: Coins) -> Coins {
  claim if succeeds { pays(result, tin, small.value()) and result.holed == 0 }

  if not is_breakable(large) or not tin.has(large) { fail Refusal.nothing_to_break }
  if small.value() < large.value { fail Refusal.too_little(large.value - small.value()) }
  if small.value() > large.value or small.has(large) { fail Refusal.uneven }
  Coins.just(large)
}
