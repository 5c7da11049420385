// What the sellers buy from each other. Each has a habit of paying, which you can scheme around.
import ./canal { Range }
import ./cast { Good, Seller }
import ./change { fewest, is_fewest }
import ./coins { Coin, Coins }
import ./setting { Price, Setting, Time }

pub table Errand | buyer: Seller | good: Good {
  courtship      | :somchai      | :candle
  spite          | :daeng        | :limes
  soup           | :heng         | :limes
}

pub fn errand_at(time: Time) -> Errand? {
  match time % 5 {
    0 => :courtship
    1 => :spite
    3 => :soup
    else => none
  }
}

// How far apart the buyer and the seller are at that hour, in its rain.
pub fn Errand.range(self, setting: Setting, time: Time) -> Range {
  setting.range(:seller(@buyer), :seller(@good.seller), time)
}

// Daeng pays with her largest coin if that's enough, to empty Noi's tin. Otherwise a buyer comes as
// close to the price as the coins allow. Nobody spends the coin with the hole.
pub spec fn Errand.is_habit(self, paid: Coins, tin: Coins, price: Int) -> Bool {
  spendable = tin.plain()
  if self == :spite and spendable.largest() is some(coin) and coin.value >= price {
    return paid == Coins.just(coin)
  }

  is_fewest(paid, spendable, paid.value()) and every other: Coins {
    not (spendable.includes(other) and price <= other.value() < paid.value())
  }
}

// This is none if the buyer can't afford it.
pub fn Errand.payment(self, tin: Coins, price: Price) -> Coins? {
  claim (result is none) == (tin.plain().value() < price)
  claim if result is some(paid) {
    tin.includes(paid) and paid.holed == 0 and paid.value() >= price
  }

  claim if result is some(paid) { @is_habit(paid, tin, price) }

  spendable = tin.plain()
  if self == :spite and spendable.largest() is some(coin) and coin.value >= price {
    return Coins.just(coin)
  }

  for amount in price..21 {
    invariant every other: Coins {
      not (spendable.includes(other) and price <= other.value() < amount)
    }

    if fewest(spendable, amount) is some(paid) { return paid }
  }

  none
}
