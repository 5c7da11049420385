const handful = Coins { tens: 1, holed: 1, twos: 1 }

fn with_purse(purse: Coins) -> Money {
  var tins = [Coins {}; 7]
  tins[0] = purse
  Money(tins)
}

test "an easy toss arrives whole" {
  var money = with_purse(handful)
  expect money.toss(:you, :seller(:lek), handful, false, 300).short is none
  expect money.tin(:seller(:lek)) == handful
    and money.tin(:you) == Coins {}
    and money.bed.is_empty()
}

test "a long toss of two coins arrives whole" {
  var money = with_purse(handful)
  expect money.toss(:you, :seller(:lek), handful.plain(), true, 300).short is none
}

test "a long toss of three loses its smallest, and a plain 2 sinks before the one with the hole" {
  var money = with_purse(handful)
  expect money.toss(:you, :seller(:lek), handful, true, 300).short == :two
  expect money.tin(:seller(:lek)) == Coins { tens: 1, holed: 1 }
  expect money.bed == [Sunk { coin: :two, x: 300 }]
}
