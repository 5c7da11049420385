// What the sellers buy from each other. Each has a habit of paying, which you can scheme around.
import ./cast { Good, Seller }
import ./change { fewest }
import ./coins { Coins }
import ./setting { Price, Time }

pub table Errand | buyer: Seller | good: Good {
  courtship      | :somchai      | :candle
  spite          | :daeng        | :limes
  soup           | :heng         | :limes
}

pub fn errand_at(time: Time) -> Errand? {
  match time % 5 {
    0 => :courtship
    1 => :spite
    3 => :soup
    else => none
  }
}

// Daeng pays with her largest coin, to empty Noi's tin. Anyone else comes as close to the price as
// their coins allow. This is none if the buyer can't afford it.
pub fn Errand.payment(self, tin: Coins, price: Price) -> Coins? {
  claim if result is some(paid) {
    tin.includes(paid) and paid.holed == 0 and paid.value() >= price
  }

  spendable = tin.plain()
  if self == :spite and spendable.largest() is some(coin) and coin.value >= price {
    return Coins.just(coin)
  }

  for amount in price..=20 {
    if fewest(spendable, amount) is some(paid) { return paid }
  }

  none
}
