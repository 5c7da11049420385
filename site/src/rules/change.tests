import ./coins { Coin }

expect fewest(Coins {}, 0) == Coins {}
expect fewest(Coins { fives: 2 }, 3) is none
expect fewest(Coins { fives: 1, twos: 3, ones: 1 }, 6) == Coins { fives: 1, ones: 1 }
expect fewest(Coins { fives: 1, twos: 3 }, 6) == Coins { twos: 3 }

test "the coin with the hole goes after a plain 2, but before two 1s" {
  expect fewest(Coins { twos: 1, holed: 1 }, 2) == Coins { twos: 1 }
  expect fewest(Coins { ones: 2, holed: 1 }, 2) == Coins { holed: 1 }
}

fn every_handful(tin: [Coin]) -> List<Coins> {
  var handfuls: List<Coins> = [Coins {}]
  for coin in tin {
    handfuls += handfuls.map(handful => handful.plus(Coins.just(coin)))
  }

  handfuls
}

type SmallTin = List<Coin> where it.size <= 10
type Amount = Int where 0 <= it <= 45

test "change is as short as the best of all the handfuls" (tin: SmallTin, amount: Amount) {
  exact = every_handful(tin).filter(handful => handful.value() == amount)
  best = exact.map(handful => (handful.size(), handful.holed)).min()
  expect fewest(Coins.from_list(tin), amount).map(found => (found.size(), found.holed)) == best
}
