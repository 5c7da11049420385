// The market's customs, in the terms that `Market.play` is proved to keep. None of this runs. It's
// written apart from the code that it judges, so that one slip can't change both.
import ./canal { Range, distance_squared }
import ./cast { Boat, Good, Seller }
import ./change { can_make, is_fewest }
import ./coins { Coin, Coins }
import ./errands { Errand, errand_at }
import ./market { Aside, Exchange, Market, Move, Turn }
import ./money { Sunk, Toss }
import ./terms { Refusal, has_spare_coin, is_fair_payment, is_fair_swap }

// The night lasts 18 turns, unless the coin with the hole comes home or sinks first.
pub spec fn is_open(market: Market) -> Bool {
  market.time < 18
    and market.purse().holed == 0
    and every sunk in market.money.bed { sunk.coin != :holed }
}

spec fn is_within(distance: Int, market: Market, a: Boat, b: Boat) -> Bool {
  (setting, time) = (market.setting, market.time)
  distance_squared(setting.position(a, time), setting.position(b, time)) <= distance * distance
}

pub spec fn is_in_reach(market: Market, a: Boat, b: Boat) -> Bool {
  is_within(market.rain().reach, market, a, b)
}

pub spec fn is_too_far(market: Market, move: Move) -> Bool {
  match move {
    :buy(good, _) => not is_in_reach(market, :you, :seller(good.seller))
    :sell(good) => not is_in_reach(market, :you, :seller(good.buyer))
    :break_coin(seller, _, _) | :ask(seller, _) => not is_in_reach(market, :you, :seller(seller))
    :wait => false
  }
}

// Whether the goods and the coins allow a move, wherever the boats are.
pub spec fn is_fair(market: Market, move: Move) -> Bool {
  match move {
    :buy(good, paid) => market.stock(good) > 0
      and market.purse().includes(paid)
      and is_fair_payment(paid, market.setting.price(good), market.tin(good.seller))
    :sell(good) =>
      market.in_basket(good) > 0 and can_make(market.tin(good.buyer).plain(), good.offer)
    :break_coin(seller, large, small) =>
      market.purse().includes(small) and is_fair_swap(large, small, market.tin(seller))
    :ask(_, _) | :wait => true
  }
}

// Whether a refusal tells you the truth.
pub spec fn is_true(refusal: Refusal, market: Market, move: Move) -> Bool {
  match (refusal, move) {
    (:night_is_over, _) => not is_open(market)
    (:out_of_reach, _) => is_too_far(market, move)
    (:sold_out, :buy(good, _)) => market.stock(good) <= 0
    (:not_yours, :buy(_, coins) | :break_coin(_, _, coins)) => not market.purse().includes(coins)
    (:not_yours, :sell(good)) => market.in_basket(good) <= 0
    (:too_little(missing), :buy(good, paid)) =>
      missing > 0 and paid.value() + missing == market.setting.price(good)
    (:too_little(missing), :break_coin(_, large, small)) =>
      missing > 0 and small.value() + missing == large.value
    (:spare_coin, :buy(good, paid)) => has_spare_coin(paid, market.setting.price(good))
    (:cannot_make(amount), :buy(good, paid)) => amount == paid.value() - market.setting.price(good)
      and not can_make(market.tin(good.seller), amount)
    (:cannot_make(amount), :sell(good)) =>
      amount == good.offer and not can_make(market.tin(good.buyer).plain(), amount)
    (:nothing_to_break, :break_coin(seller, large, _)) =>
      large.value < 5 or not market.tin(seller).has(large)
    (:uneven, :break_coin(_, large, small)) => small.value() > large.value or small.has(large)
    else => false
  }
}

// A toss is within reach. It loses its smallest coin if it's long and has three or more.
spec fn is_toss(toss: Toss, market: Market, from: Boat, to: Boat) -> Bool {
  scatters = not is_within(market.rain().easy_reach, market, from, to) and toss.coins.size() >= 3
  toss.from == from
    and toss.to == to
    and is_in_reach(market, from, to)
    and if toss.short is some(coin) {
      scatters and toss.coins.has_as_smallest(coin)
    } else {
      not scatters
    }
}

pub spec fn is_between(exchange: Exchange, market: Market, payer: Boat, payee: Boat) -> Bool {
  is_toss(exchange.paid, market, payer, payee) and is_toss(exchange.back, market, payee, payer)
}

// Whether `exchange` is just the deal that the move asked for.
pub spec fn is_deal_for(move: Move, market: Market, exchange: Exchange?) -> Bool {
  done = exchange else return move is :ask(_, _) | :wait
  match move {
    :buy(good, paid) => is_between(done, market, :you, :seller(good.seller))
      and done.paid.coins == paid
      and is_fewest(
        done.back.coins,
        market.tin(good.seller),
        paid.value() - market.setting.price(good),
      )
    :sell(good) => is_between(done, market, :seller(good.buyer), :you)
      and is_fewest(done.paid.coins, market.tin(good.buyer).plain(), good.offer)
      and done.back.coins == Coins {}
    :break_coin(seller, large, small) => is_between(done, market, :you, :seller(seller))
      and done.paid.coins == small
      and done.back.coins == Coins.just(large)
    :ask(_, _) | :wait => false
  }
}

// How many of `coin` a toss adds to a boat's tin. It's negative for the boat that throws.
spec fn gain_by_toss(toss: Toss, boat: Boat, coin: Coin) -> Int {
  thrown = toss.coins.count(coin)
  caught = if toss.short == coin { thrown - 1 } else { thrown }
  (if boat == toss.to { caught } else { 0 }) - (if boat == toss.from { thrown } else { 0 })
}

pub spec fn gain(exchange: Exchange?, boat: Boat, coin: Coin) -> Int {
  done = exchange else return 0
  gain_by_toss(done.paid, boat, coin) + gain_by_toss(done.back, boat, coin)
}

spec fn lost_by_toss(toss: Toss, market: Market) -> [Sunk] {
  coin = toss.short else return []
  [Sunk { coin, x: market.setting.midway(toss.from, toss.to, market.time) }]
}

// The coins that an exchange leaves on the canal bed.
pub spec fn lost(exchange: Exchange?, market: Market) -> [Sunk] {
  done = exchange else return []
  lost_by_toss(done.paid, market) + lost_by_toss(done.back, market)
}

// Whether the stalls and your basket differ by just what the move bought or sold.
pub spec fn are_goods_moved(move: Move, before: Market, after: Market) -> Bool {
  every good: Good {
    bought = if move is :buy(chosen, _) and chosen == good { 1 } else { 0 }
    sold = if move == :sell(good) { 1 } else { 0 }
    after.stock(good) == before.stock(good) - bought
      and after.in_basket(good) == before.in_basket(good) + bought - sold
  }
}

// Whether `after` has the money that `exchange` leaves, if it's made in `before`.
pub spec fn are_coins_moved(exchange: Exchange?, before: Market, after: Market) -> Bool {
  after.money.bed == before.money.bed + lost(exchange, before) and every boat: Boat {
    every coin: Coin {
      after.money.tin(boat).count(coin) - before.money.tin(boat).count(coin)
        == gain(exchange, boat, coin)
    }
  }
}

// A buyer comes if he's in reach and has the money. Somchai also needs his excuse.
spec fn is_coming(errand: Errand, market: Market) -> Bool {
  is_in_reach(market, :seller(errand.buyer), :seller(errand.good.seller))
    and market.tin(errand.buyer).plain().value() >= market.setting.price(errand.good)
    and not (errand.buyer == :somchai and market.excuse_lost_at is not none)
}

// Whether the buyer holds out `paid`, which is `due` more than the price.
spec fn is_held_out(paid: Coins, due: Int, errand: Errand, market: Market) -> Bool {
  price = market.setting.price(errand.good)
  due >= 0
    and paid.value() == price + due
    and errand.is_habit(paid, market.tin(errand.buyer), price)
}

// A buyer who comes gets the fewest coins in change. Only if no handful makes it does Somchai let
// Mali keep the difference, or anyone else go without.
pub spec fn is_run_fairly(aside: Aside, market: Market) -> Bool {
  errand = aside.errand
  (buyer, seller) = (errand.buyer, errand.good.seller)
  if not is_coming(errand, market) {
    return aside.result == :stayed_away and aside.exchange is none
  }

  match (aside.result, aside.exchange) {
    (:correct_change, some(done)) => is_between(done, market, :seller(buyer), :seller(seller))
      and is_held_out(done.paid.coins, done.back.coins.value(), errand, market)
      and is_fewest(done.back.coins, market.tin(seller), done.back.coins.value())
    (:overpaid(due), some(done)) => buyer == :somchai
      and is_between(done, market, :seller(:somchai), :seller(:mali))
      and is_held_out(done.paid.coins, due, errand, market)
      and not can_make(market.tin(:mali), due)
      and done.back.coins == Coins {}
    (:no_change(due), none) => buyer != :somchai
      and not can_make(market.tin(seller), due)
      and any paid: Coins { is_held_out(paid, due, errand, market) }
    else => false
  }
}

// Out of reach, no coin is tossed. An easy toss loses none, and a long one scatters three or more.
pub spec fn is_run_at(range: Range, aside: Aside) -> Bool {
  if range == :too_far {
    return aside.result == :stayed_away and aside.exchange is none
  }

  done = aside.exchange else return true
  every toss in [done.paid, done.back] {
    (toss.short is not none) == (range == :long and toss.coins.size() >= 3)
  }
}

// Whether the errand that's due was run, and no other, with the coins as your move left them.
// Those are in `halfway`. If your move ended the night, there's no errand.
pub spec fn is_followed_by_errand(turn: Turn, before: Market, halfway: Market) -> Bool {
  are_coins_moved(turn.exchange, before, halfway)
    and halfway.setting == before.setting
    and halfway.time == before.time
    and halfway.excuse_lost_at == before.excuse_lost_at
    and turn.aside?.errand == (if is_open(halfway) { errand_at(before.time) } else { none })
    and if turn.aside is some(aside) { is_run_fairly(aside, halfway) } else { true }
}

// Whether `seller` gave the coin with the hole as part of the correct change for `good`.
pub spec fn is_lucky_change(
  exchange: Exchange?,
  good: Good,
  seller: Seller,
  market: Market,
) -> Bool {
  done = exchange else return false
  good.seller == seller
    and done.back.from == :seller(seller)
    and done.back.coins.has(:holed)
    and done.back.coins.value() == done.paid.coins.value() - market.setting.price(good)
}

// The worth of a coin that was thrown to you and fell short, or else 0.
spec fn dropped_on_way_to_you(exchange: Exchange?) -> Int {
  done = exchange else return 0
  toss = if done.paid.to == :you { done.paid } else { done.back }
  toss.short?.value else 0
}

// Whether `purse` is down by just the price, or up by just the offer, but for what fell short.
pub spec fn is_square(move: Move, exchange: Exchange?, before: Market, purse: Coins) -> Bool {
  earned = match move {
    :buy(good, _) => -before.setting.price(good)
    :sell(good) => good.offer
    else => 0
  }

  purse.value() == before.purse().value() + earned - dropped_on_way_to_you(exchange)
}
