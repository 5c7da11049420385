// The market's coins, and handfuls of them.

// The rows go from the smallest coin to the largest.
pub table Coin | value: Int | label: Str {
  one          | 1          | "1"
  two          | 2          | "2"
  holed        | 2          | "the coin with the hole"
  five         | 5          | "5"
  ten          | 10         | "10"
  twenty       | 20         | "20"
}

pub type Count = Int where it >= 0

// What's in a tin, a purse or a hand.
pub data Coins {
  ones: Count = 0,
  twos: Count = 0,
  holed: Count = 0,
  fives: Count = 0,
  tens: Count = 0,
  twenties: Count = 0,
}

pub fn Coins.just(coin: Coin) -> Coins {
  claim every kind: Coin {
    result.count(kind) == if kind == coin { 1 } else { 0 }
  }

  match coin {
    :one => Coins { ones: 1 }
    :two => Coins { twos: 1 }
    :holed => Coins { holed: 1 }
    :five => Coins { fives: 1 }
    :ten => Coins { tens: 1 }
    :twenty => Coins { twenties: 1 }
  }
}

pub fn Coins.from_list(list: [Coin]) -> Coins {
  var coins = Coins {}
  for coin in list { coins = coins.plus(Coins.just(coin)) }
  coins
}

pub fn Coins.count(self, coin: Coin) -> Count {
  match coin {
    :one => @ones
    :two => @twos
    :holed => @holed
    :five => @fives
    :ten => @tens
    :twenty => @twenties
  }
}

pub fn Coins.size(self) -> Int { @ones + @twos + @holed + @fives + @tens + @twenties }

pub fn Coins.value(self) -> Int {
  @ones + 2 * (@twos + @holed) + 5 * @fives + 10 * @tens + 20 * @twenties
}

// The claims on change go by `size` and `value`, so this ties those to the table of coins.
pub proof fn adds_up(coins: Coins) {
  claim coins.size() == Coin.all.sum(coin => coins.count(coin))
  claim coins.value() == Coin.all.sum(coin => coin.value * coins.count(coin))
}

pub fn Coins.has(self, coin: Coin) -> Bool { @count(coin) > 0 }

pub fn Coins.includes(self, part: Coins) -> Bool {
  claim result == every coin: Coin { part.count(coin) <= @count(coin) }

  part.ones <= @ones
    and part.twos <= @twos
    and part.holed <= @holed
    and part.fives <= @fives
    and part.tens <= @tens
    and part.twenties <= @twenties
}

pub fn Coins.plus(self, more: Coins) -> Coins {
  claim every coin: Coin { result.count(coin) == @count(coin) + more.count(coin) }

  Coins {
    ones: @ones + more.ones,
    twos: @twos + more.twos,
    holed: @holed + more.holed,
    fives: @fives + more.fives,
    tens: @tens + more.tens,
    twenties: @twenties + more.twenties,
  }
}

pub fn Coins.without(self, part: Coins) -> Coins {
  require @includes(part)
  claim every coin: Coin { result.count(coin) == @count(coin) - part.count(coin) }

  Coins {
    ones: @ones - part.ones,
    twos: @twos - part.twos,
    holed: @holed - part.holed,
    fives: @fives - part.fives,
    tens: @tens - part.tens,
    twenties: @twenties - part.twenties,
  }
}

// The coins that a seller is willing to spend, which are all but the one with the hole.
pub fn Coins.plain(self) -> Coins {
  claim every coin: Coin {
    result.count(coin) == if coin == :holed { 0 } else { @count(coin) }
  }

  Coins { ..self, holed: 0 }
}

// Whether `coin` is here and nothing is worth less. A plain 2 goes before the coin with the hole.
pub spec fn Coins.has_as_smallest(self, coin: Coin) -> Bool {
  @has(coin)
    and (coin != :holed or @twos == 0)
    and every other: Coin { not @has(other) or coin.value <= other.value }
}

pub fn Coins.smallest(self) -> Coin? {
  claim if result is some(coin) { @has_as_smallest(coin) } else { self == Coins {} }

  Coin.all.first_where(coin => @has(coin))
}

pub fn Coins.largest(self) -> Coin? {
  claim if result is some(coin) {
    @has(coin) and every other: Coin { not @has(other) or other.value <= coin.value }
  } else {
    self == Coins {}
  }

  Coin.all.last_where(coin => @has(coin))
}

// Each coin by itself, from the largest to the smallest.
pub fn Coins.list(self) -> List<Coin> {
  Coin.all.reversed().flat_map(coin => List.filled(@count(coin), coin))
}
