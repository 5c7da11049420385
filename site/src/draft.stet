// The move that you're putting together, and what would come of it.
import ./game
import ./rules/cast { Good, Seller }
import ./rules/coins { Coin, Coins }
import ./rules/market { Market, Move, Topic, Turn }
import ./rules/search
import ./rules/terms { Refusal }

pub type Offer = buy(Good) | sell(Good) | break_coin(Coin) | ask(Topic)
pub type Forecast = refused(Refusal) | allowed(turn: Turn, after: Market)

pub var hailed = Seller.noi
pub var offer: Offer? = none

// These are positions in `purse`.
pub var picked = Set<Int>()

pub live purse = game.market.purse().list()
pub live hand = Coins.from_list(@picked.keys().filter_map(position => @purse.get(position)))

// With no offer chosen, the move is to wait.
pub live move: Move = match @offer {
  some(:buy(good)) => :buy(good, @hand)
  some(:sell(good)) => :sell(good)
  some(:break_coin(large)) => :break_coin(@hailed, large, @hand)
  some(:ask(topic)) => :ask(@hailed, topic)
  none => :wait
}

pub live forecast = foresee(game.market, @move)

// The move is really played, on a copy, so a forecast can't differ from what happens.
fn foresee(take market: Market, tried: Move) -> Forecast {
  turn = market.play(tried) catch refusal { return :refused(refusal) }
  :allowed(turn, market)
}

pub fn clear() {
  @offer = none
  @picked.clear()
}

pub fn hail(seller: Seller) {
  if seller != @hailed { clear() }
  @hailed = seller
}

// Choosing an offer a second time withdraws it.
pub fn choose(chosen: Offer) {
  if @offer == chosen { return clear() }
  @offer = chosen
  @picked.clear()
  if chosen is :break_coin(large) {
    pick_up(search.small_change(game.market.purse(), large) else Coins {})
  }
}

pub fn toggle(position: Int) {
  if @picked.has(position) { @picked.swap_remove(position) } else { @picked.add(position) }
}

// Sets everything up so that one press plays this move.
pub fn prepare(suggested: Move) {
  clear()
  @hailed = suggested.hailed() else @hailed
  @offer = match suggested {
    :buy(good, _) => :buy(good)
    :sell(good) => :sell(good)
    :break_coin(_, large, _) => :break_coin(large)
    :ask(_, topic) => :ask(topic)
    :wait => none
  }

  if suggested is :buy(_, coins) | :break_coin(_, _, coins) { pick_up(coins) }
}

fn pick_up(coins: Coins) {
  for position, coin in @purse {
    if @purse[..position].count(earlier => earlier == coin) < coins.count(coin) {
      @picked.add(position)
    }
  }
}
