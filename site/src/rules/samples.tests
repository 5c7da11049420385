// A market whose every number is written out, for tests to work their answers from.
import ./canal { Rain }
import ./cast { Seller }
import ./coins { Coins }
import ./market { Market }
import ./money { Money }
import ./setting { Setting }

// Noi starts beside you, with Daeng and Heng a long toss away on either side.
pub const sample_setting = Setting {
  places: [0, 2, 10, 4, 6, 8],
  is_mirrored: false,
  rains: [Rain.steady; 19],
  prices: [3, 6, 4, 8, 2, 7, 9, 3, 7, 4],
}

// The tins that aren't listed are empty.
pub fn sample_market(purse: Coins, tins: [(Seller, Coins)]) -> Market {
  var all = [Coins {}; 7]
  all[0] = purse
  for (seller, tin) in tins { all[Int(seller) + 1] = tin }
  Market(sample_setting, Money(all))
}

pub fn wait_until(edit market: Market, time: Int) {
  while market.time < time { _ = market.play(:wait) }
}
