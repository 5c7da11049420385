test "a handful has the coins that were put in it, largest first" (list: List<Coin>) {
  coins = Coins.from_list(list)
  expect coins.list() == list.sorted_by(coin => -Int(coin))
  expect coins.size() == list.size
  expect coins.value() == list.sum(coin => coin.value)
  expect coins.largest() == coins.list().first()
  expect coins.smallest() == coins.list().last()
}

test "taking away what was added leaves what was there" (first: List<Coin>, second: List<Coin>) {
  (kept, added) = (Coins.from_list(first), Coins.from_list(second))
  expect kept.plus(added).without(added) == kept
}
