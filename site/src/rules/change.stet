// How a seller counts out an amount. Taking the largest coin first isn't enough, since a tin with a
// 5 and three 2s can make 6 only by leaving the 5 alone.
import ./coins { Coins, Count }

// Whether `handful` is a way to pay exactly `amount` out of `tin`.
pub spec fn pays(handful: Coins, tin: Coins, amount: Int) -> Bool {
  tin.includes(handful) and handful.value() == amount
}

// Whether any handful at all from `tin` comes to exactly `amount`.
pub spec fn can_make(tin: Coins, amount: Int) -> Bool {
  any handful: Coins { pays(handful, tin, amount) }
}

// Whether `handful` pays `amount` in the fewest coins, and has the coin with the hole only if no
// other way is as short.
pub spec fn is_fewest(handful: Coins, tin: Coins, amount: Int) -> Bool {
  pays(handful, tin, amount) and every other: Coins {
    if pays(other, tin, amount) {
      handful.size() <= other.size()
        and (handful.size() < other.size() or handful.holed <= other.holed)
    }
  }
}

// Returns none if the tin can't make the amount exactly.
pub fn fewest(tin: Coins, amount: Count) -> Coins? {
  claim if result is some(handful) { is_fewest(handful, tin, amount) }
  claim (result is none) == not can_make(tin, amount)

  var best: Coins? = none

  // The large coins come to some multiple of five, so each multiple is tried.
  for multiple in 0..=amount / 5 {
    invariant if best is some(known) { pays(known, tin, amount) }
    invariant every other: Coins {
      if pays(other, tin, amount) and other.fives + 2 * other.tens + 4 * other.twenties < multiple {
        best is some(known) and not is_better(other, known)
      }
    }

    large = in_large_coins(tin, 5 * multiple) else continue
    small = in_small_coins(tin, amount - 5 * multiple) else continue
    handful = large.plus(small)
    if best is some(known) and not is_better(handful, known) { continue }
    best = handful
  }

  best
}

fn is_better(a: Coins, b: Coins) -> Bool {
  a.size() < b.size() or (a.size() == b.size() and a.holed < b.holed)
}

// Each of these coins divides the next, so here it's safe to take the largest first.
fn in_large_coins(tin: Coins, amount: Count) -> Coins? {
  twenties = min(tin.twenties, amount / 20)
  tens = min(tin.tens, (amount - 20 * twenties) / 10)
  fives = (amount - 20 * twenties - 10 * tens) / 5
  if fives <= tin.fives { Coins { twenties, tens, fives } } else { none }
}

fn in_small_coins(tin: Coins, amount: Count) -> Coins? {
  twos = min(tin.twos, amount / 2)
  holed = min(tin.holed, amount / 2 - twos)
  ones = amount - 2 * (twos + holed)
  if ones <= tin.ones { Coins { twos, holed, ones } } else { none }
}
