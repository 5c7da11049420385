import ./night { Night, Seed }
import ./samples { careless_night, sample_market, wait_until }

const five = Coins { fives: 1 }
const ten = Coins { tens: 1 }
const twenty = Coins { twenties: 1 }

test "limes drain her plain 2, and then she has to give the coin with the hole" {
  var market = sample_market(Coins { fives: 2 }, [(:noi, Coins { twos: 1, holed: 1, ones: 2 })])
  expect market.play(:buy(:limes, five)).exchange?.back.coins == Coins { twos: 1 }
  expect market.outcome() is none and market.holder() == :noi
  expect market.play(:buy(:limes, five)).exchange?.back.coins == Coins { holed: 1 }
  expect market.outcome() == :won
  expect market.play(:wait) fails Refusal.night_is_over
}

test "a purchase is refused for each thing that can be wrong with it" {
  var market = sample_market(Coins { tens: 1, fives: 1, ones: 1 }, [(:noi, Coins { twos: 2 })])
  expect market.play(:buy(:limes, twenty)) fails Refusal.not_yours
  expect market.play(:buy(:mango, five)) fails Refusal.too_little(1)
  expect market.play(:buy(:limes, Coins { fives: 1, ones: 1 })) fails Refusal.spare_coin
  expect market.play(:buy(:limes, ten)) fails Refusal.cannot_make(7)
  expect market.play(:buy(:pomelo, ten)) fails Refusal.out_of_reach
  expect market.time == 0
}

test "there are three of each good" {
  var market = sample_market(Coins { twos: 4 }, [])
  for _ in 0..3 { _ = market.play(:buy(:dumplings, Coins { twos: 1 })) }
  expect market.play(:buy(:dumplings, Coins { twos: 1 })) fails Refusal.sold_out
}

test "you can sell only what you've bought, and only once" {
  var market = sample_market(Coins { twos: 1, ones: 1 }, [(:heng, Coins { fives: 2 })])
  expect market.play(:sell(:limes)) fails Refusal.not_yours
  _ = market.play(:buy(:limes, Coins { twos: 1, ones: 1 }))
  _ = market.play(:sell(:limes))
  expect market.purse() == five
  expect market.play(:sell(:limes)) fails Refusal.not_yours
}

test "the coin with the hole can't be had by a sale or a swap" {
  var market = sample_market(Coins { ones: 5 }, [(:heng, Coins { holed: 1, twos: 1, ones: 1 })])
  _ = market.play(:buy(:limes, Coins { ones: 3 }))
  expect market.play(:sell(:limes)) fails Refusal.cannot_make(5)
  expect market.play(:break_coin(:heng, :holed, Coins { ones: 2 })) fails Refusal.nothing_to_break
}

test "a large coin is broken only into smaller ones of the same worth" {
  var market = sample_market(Coins { tens: 1, fives: 2, ones: 1 }, [(:noi, ten)])
  expect market.play(:break_coin(:noi, :ten, ten)) fails Refusal.uneven
  expect market.play(:break_coin(:noi, :ten, Coins { fives: 2, ones: 1 })) fails Refusal.uneven
  _ = market.play(:break_coin(:noi, :ten, Coins { fives: 2 }))
  expect market.purse() == Coins { tens: 2, ones: 1 } and market.tin(:noi) == Coins { fives: 2 }
}

test "the coin with the hole can fall short, which ends the night" {
  var market = sample_market(twenty, [(:noi, Coins { tens: 1, fives: 1, holed: 1 })])
  wait_until(edit market, 2)
  _ = market.play(:buy(:limes, twenty))
  expect market.outcome() == :sunk and market.purse() == Coins { tens: 1, fives: 1 }
}

test "dawn comes after eighteen turns" {
  var market = sample_market(five, [(:noi, Coins { holed: 1 })])
  wait_until(edit market, 18)
  expect market.outcome() == :dawn
}

fn net_catch(boat: Boat, coin: Coin, turn: Turn) -> Int {
  exchanges = [turn.exchange, turn.aside?.exchange].filter_map(exchange => exchange)
  tosses = exchanges.flat_map(exchange => [exchange.paid, exchange.back])
  caught = tosses.filter(toss => toss.to == boat).sum(toss => toss.caught().count(coin))
  caught - tosses.filter(toss => toss.from == boat).sum(toss => toss.coins.count(coin))
}

test "in any night, tins change only by the tosses that a turn reports" (seed: Seed, whim: u32) {
  var market = Night.from_seed(seed).dusk
  boats = Seller.all.map(seller => Boat.seller(seller)) + [Boat.you]
  moves = careless_night(market, whim)
  for move in moves {
    before = copy market.money
    turn = market.play(move)
    for boat in boats {
      (was, now) = (before.tin(boat), market.money.tin(boat))
      for coin in Coin.all {
        expect now.count(coin) == was.count(coin) + net_catch(boat, coin, turn)
      }
    }
  }
}
