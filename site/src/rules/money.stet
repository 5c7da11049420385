// Every coin in the market. A toss is the only way to move one.
import ./cast { Boat }
import ./coins { Coin, Coins }

// A long toss of this many coins or more scatters.
const scattering_size = 3

// `x` is how far along the canal the coin lies.
pub data Sunk { coin: Coin, x: Int }

// `short` is the one of `coins` that doesn't arrive.
pub data Toss { from: Boat, to: Boat, coins: Coins, short: Coin? }

pub type Money { tins: [Coins; 7], pub readonly bed: List<Sunk>, pub readonly at_dusk: Coins }
  // No coin ever appears or vanishes.
  claim every coin: Coin {
    @tins.sum(tin => tin.count(coin)) + @bed.count(sunk => sunk.coin == coin)
      == @at_dusk.count(coin)
  }

// Your purse comes first, and then the sellers' tins in the order of `Seller.all`.
pub fn Money.new(tins: [Coins; 7]) -> Money {
  at_dusk = Coins {
    ones: tins.sum(tin => tin.count(:one)),
    twos: tins.sum(tin => tin.count(:two)),
    holed: tins.sum(tin => tin.count(:holed)),
    fives: tins.sum(tin => tin.count(:five)),
    tens: tins.sum(tin => tin.count(:ten)),
    twenties: tins.sum(tin => tin.count(:twenty)),
  }

  Money { tins, bed: [], at_dusk }
}

fn slot(boat: Boat) -> Int {
  if boat is :seller(seller) { Int(seller) + 1 } else { 0 }
}

pub fn Money.tin(self, boat: Boat) -> Coins { @tins[slot(boat)] }

// If the toss scatters, its smallest coin falls short and sinks at `midway`.
pub fn Money.toss(
  edit self,
  from: Boat,
  to: Boat,
  coins: Coins,
  is_long: Bool,
  midway: Int,
) -> Toss {
  require from != to and @tin(from).includes(coins)
  claim result.from == from and result.to == to and result.coins == coins
  claim (result.short is not none) == (is_long and coins.size() >= scattering_size)
  claim if result.short is some(coin) { coins.has_as_smallest(coin) }
  claim @at_dusk == old @at_dusk
  claim if result.short is some(coin) {
    @bed == old @bed + [Sunk { coin, x: midway }]
  } else {
    @bed == old @bed
  }

  claim @tin(from) == (old @tin(from)).without(coins)
  claim @tin(to) == (old @tin(to)).plus(result.caught())
  claim every boat: Boat { boat == from or boat == to or @tin(boat) == old @tin(boat) }

  short = if is_long and coins.size() >= scattering_size { coins.smallest() } else { none }
  toss = Toss { from, to, coins, short }
  @tins[slot(from)] = @tins[slot(from)].without(coins)
  @tins[slot(to)] = @tins[slot(to)].plus(toss.caught())
  if short is some(coin) { @bed.push(Sunk { coin, x: midway }) }
  toss
}

pub fn Toss.caught(self) -> Coins {
  claim every coin: Coin {
    result.count(coin) == @coins.count(coin) - if @short == coin { 1 } else { 0 }
  }

  if @short is some(coin) { @coins.without(Coins.just(coin)) } else { @coins }
}
