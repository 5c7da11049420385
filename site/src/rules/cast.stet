// Who is on the water tonight, and what they trade.

pub table Seller | title: Str    | trade: Str {
  noi            | "Auntie Noi"  | "the lime seller"
  daeng          | "Madam Daeng" | "Noi’s rival"
  heng           | "Old Heng"    | "the noodle cook"
  somchai        | "Somchai"     | "the pomelo man"
  mali           | "Mali"        | "the lantern woman"
  lek            | "Little Lek"  | "the coffee boy"
}

pub type Boat = you | seller(Seller)

// Each good is sold on one boat and wanted on another. The buyer's offer is a single coin's worth,
// so carrying things about turns small change back into large coins.
pub table Good | title: Str  | noun: Str     | seller: Seller | buyer: Seller | offer: Int {
  limes        | "Limes"     | "limes"       | :noi           | :heng         | 5
  mango        | "Mango"     | "a mango"     | :noi           | :daeng        | 10
  rambutans    | "Rambutans" | "rambutans"   | :daeng         | :lek          | 5
  pineapple    | "Pineapple" | "a pineapple" | :daeng         | :noi          | 10
  dumplings    | "Dumplings" | "dumplings"   | :heng          | :daeng        | 5
  noodles      | "Noodles"   | "noodles"     | :heng          | :lek          | 10
  pomelo       | "Pomelo"    | "a pomelo"    | :somchai       | :mali         | 10
  candle       | "Candle"    | "a candle"    | :mali          | :heng         | 5
  lantern      | "Lantern"   | "a lantern"   | :mali          | :somchai      | 10
  coffee       | "Coffee"    | "a coffee"    | :lek           | :noi          | 5
}

pub fn Seller.goods(self) -> List<Good> { Good.all.filter(good => good.seller == self) }

pub fn Seller.wants(self) -> List<Good> { Good.all.filter(good => good.buyer == self) }
