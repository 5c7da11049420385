// One night's market, and the moves that you can make in it.
import ./canal { Rain, Range }
import ./cast { Boat, Good, Seller }
import ./change { fewest }
import ./coins { Coin, Coins, Count }
import ./customs { gain, is_fair, is_in_reach, is_open, is_too_far, lost }
import ./errands { Errand, errand_at }
import ./money { Money, Toss }
import ./setting { Setting, Time, turns_in_night }
import ./terms { Refusal }

pub const stock_at_dusk = 3

pub type Topic = the_coin | the_candles

pub type Move =
  | buy(good: Good, paid: Coins)
  | sell(good: Good)
  | break_coin(seller: Seller, large: Coin, small: Coins)
  | ask(seller: Seller, topic: Topic)
  | wait

pub fn Move.hailed(self) -> Seller? {
  match self {
    :buy(good, _) => good.seller
    :sell(good) => good.buyer
    :break_coin(seller, _, _) | :ask(seller, _) => seller
    :wait => none
  }
}

// A deal that has been agreed, and whose coins haven't moved yet.
pub data Deal { payer: Boat, payee: Boat, paid: Coins, back: Coins = Coins {} }

// A deal that's done. If no change was given, `back` has no coins.
pub data Exchange { paid: Toss, back: Toss }

pub type ErrandResult = correct_change | overpaid(by: Int) | no_change(due: Int) | stayed_away

// An errand that was run after your move.
pub data Aside { errand: Errand, result: ErrandResult, exchange: Exchange? }

// How things stand between Somchai and Mali. His excuse for calling on her is that he overpays, so
// he loses it when he pays just a candle's price.
pub data Courtship { has_lantern: Bool, has_lost_excuse: Bool }

// `courtship` is as it stood when the turn began.
pub data Turn { time: Time, courtship: Courtship, move: Move, exchange: Exchange?, aside: Aside? }

pub type Outcome = won | sunk | dawn

pub type Market {
  pub readonly setting: Frozen<Setting>,
  pub readonly money: Money,
  pub readonly time: Time = 0,
  bought: [Count; 10] = [0; 10],
  sold: [Count; 10] = [0; 10],
  // The hour of Somchai's last call on Mali, once he has no excuse to come back.
  pub readonly excuse_lost_at: Time? = none,
}
  // No stall sells more than it had, and neither do you.
  claim every i in 0..10 { @sold[i] <= @bought[i] <= stock_at_dusk }

pub fn Market.new(take setting: Setting, take money: Money) -> Market {
  Market { setting: Frozen.of(setting), money }
}

pub fn Market.purse(self) -> Coins { @money.tin(:you) }

pub fn Market.tin(self, seller: Seller) -> Coins { @money.tin(:seller(seller)) }

pub fn Market.stock(self, good: Good) -> Int { stock_at_dusk - @bought[Int(good)] }

pub fn Market.in_basket(self, good: Good) -> Int { @bought[Int(good)] - @sold[Int(good)] }

pub fn Market.has_sold(self, good: Good) -> Bool { @sold[Int(good)] > 0 }

pub fn Market.rain(self) -> Rain { @setting.rains[@time] }

pub fn Market.range_to(self, seller: Seller) -> Range {
  @setting.range(:you, :seller(seller), @time)
}

// The seller who has the coin with the hole.
pub fn Market.holder(self) -> Seller? { Seller.all.first_where(seller => @tin(seller).has(:holed)) }

// This is none while the night goes on.
pub fn Market.outcome(self) -> Outcome? {
  claim (result == some(:won)) == (@purse().holed > 0)
  claim (result == some(:sunk))
    == (@purse().holed == 0 and any sunk in @money.bed { sunk.coin == :holed })
  claim (result is none) == is_open(self)

  if @purse().has(:holed) { return :won }
  if @money.bed.any(sunk => sunk.coin == :holed) { return :sunk }
  if @time == turns_in_night { :dawn } else { none }
}

// Makes your move, runs the errand that's due, and lets the boats drift on.
pub fn Market.play(edit self, move: Move) -> Turn {
  claim if fails { identical(self, old self) } else { @time == old @time + 1 }
  claim @money.at_dusk == old @money.at_dusk and @setting == old @setting

  // Every fair move within reach is allowed, and any other is refused for a true reason.
  claim succeeds
    == (is_open(old self) and not is_too_far(old self, move) and is_fair(old self, move))
  claim (fails Refusal.out_of_reach) == (is_open(old self) and is_too_far(old self, move))
  claim if fails refusal { customs.is_true(refusal, old self, move) }

  // Within reach, the exact price always buys what's in stock. This doesn't go by `is_fair`, so it
  // still guards against a slip that makes both that and the code too strict.
  claim if is_open(old self) and move is :buy(good, paid) and paid.value() == @setting.price(good) {
    succeeds
      == (is_in_reach(old self, :you, :seller(good.seller))
        and old @stock(good) > 0
        and (old @purse()).includes(paid))
  }

  // You get the deal that you asked for, with correct change in the fewest coins.
  claim if succeeds { result.time == old @time and result.move == move }
  claim if succeeds { customs.is_deal_for(move, old self, result.exchange) }

  // Then the errand that's due is run. Somchai loses his excuse only by paying just the price.
  claim if succeeds {
    any halfway: Market { customs.is_followed_by_errand(result, old self, halfway) }
  }

  claim if succeeds {
    if result.aside is some(Aside { errand: :courtship, result: :correct_change, .. }) {
      @excuse_lost_at == result.time
    } else {
      @excuse_lost_at == old @excuse_lost_at
    }
  }

  // An errand is run at the range that the strip gives for it.
  claim if succeeds and result.aside is some(aside) {
    customs.is_run_at(aside.errand.range(@setting, result.time), aside)
  }

  // The tins, the bed and the goods change by just what the turn reports.
  claim if succeeds {
    every boat: Boat {
      every coin: Coin {
        @money.tin(boat).count(coin) - (old @money).tin(boat).count(coin)
          == gain(result.exchange, boat, coin) + gain(result.aside?.exchange, boat, coin)
      }
    }
  }

  claim if succeeds {
    @money.bed
      == old @money.bed + lost(result.exchange, old self) + lost(result.aside?.exchange, old self)
  }

  claim if succeeds { customs.are_goods_moved(move, old self, self) }

  // The coin with the hole leaves a seller's tin only as change, and comes home only as yours.
  claim every seller: Seller {
    if @tin(seller).holed < old @tin(seller).holed {
      succeeds
        and ((move is :buy(good, _)
            and customs.is_lucky_change(result.exchange, good, seller, self))
          or (result.aside is some(aside)
            and customs.is_lucky_change(aside.exchange, aside.errand.good, seller, self)))
    }
  }

  claim @purse().holed <= old @purse().holed or move is :buy(_, _)

  // Nobody cheats you, or is cheated by you. You lose only what falls short on its way to you.
  claim if succeeds { customs.is_square(move, result.exchange, old self, @purse()) }

  // Whatever has sunk stays where it fell.
  claim @money.bed.starts_with(old @money.bed)

  if @outcome() is not none { fail Refusal.night_is_over }
  (time, courtship) = (@time, @courtship())
  exchange = @make_move(move)
  spec halfway = self
  aside = if @outcome() is none and errand_at(time) is some(errand) {
    some(@run_errand(errand))
  } else {
    none
  }

  @time += 1
  turn = Turn { time, courtship, move, exchange, aside }
  prove customs.is_followed_by_errand(turn, old self, halfway)
  turn
}

fn Market.make_move(edit self, move: Move) -> Exchange? {
  claim if succeeds { customs.is_deal_for(move, old self, result) }
  claim if succeeds { customs.are_coins_moved(result, old self, self) }
  claim if succeeds { customs.is_square(move, result, old self, @purse()) }
  claim @purse().holed <= old @purse().holed or move is :buy(_, _)
  claim every seller: Seller {
    if @tin(seller).holed < old @tin(seller).holed {
      succeeds and move is :buy(good, _) and customs.is_lucky_change(result, good, seller, self)
    }
  }

  deal = try @agree(move)
  if move is :buy(good, _) { @bought[Int(good)] += 1 }
  if move is :sell(good) { @sold[Int(good)] += 1 }
  @settle(deal)
}

// The deal that a move comes to, or none if no money changes hands.
fn Market.agree(self, move: Move) -> Deal? {
  seller = try move.hailed()
  if @range_to(seller) == :too_far { fail Refusal.out_of_reach }

  (boat, tin) = (Boat.seller(seller), @tin(seller))
  match move {
    :buy(good, paid) => {
      if @stock(good) <= 0 { fail Refusal.sold_out }
      if not @purse().includes(paid) { fail Refusal.not_yours }
      Deal {
        payer: :you,
        payee: boat,
        paid,
        back: terms.change_for(paid, @setting.price(good), tin),
      }
    }
    :sell(good) => {
      if @in_basket(good) <= 0 { fail Refusal.not_yours }
      Deal { payer: boat, payee: :you, paid: terms.payment_for(good.offer, tin) }
    }
    :break_coin(_, large, small) => {
      if not @purse().includes(small) { fail Refusal.not_yours }
      Deal { payer: :you, payee: boat, paid: small, back: terms.broken(large, small, tin) }
    }
    :ask(_, _) | :wait => none
  }
}

fn Market.run_errand(edit self, errand: Errand) -> Aside {
  claim result.errand == errand and customs.is_run_fairly(result, old self)
  claim customs.are_coins_moved(result.exchange, old self, self)
  claim @purse() == old @purse()
  claim every seller: Seller {
    if @tin(seller).holed < old @tin(seller).holed {
      customs.is_lucky_change(result.exchange, errand.good, seller, self)
    }
  }

  (outcome, agreed) = @agree_errand(errand)
  if errand == :courtship and outcome == :correct_change { @excuse_lost_at = @time }
  exchange = if agreed is some(deal) { some(@settle(deal)) } else { none }
  Aside { errand, result: outcome, exchange }
}

fn Market.agree_errand(self, errand: Errand) -> (ErrandResult, Deal?) {
  (payer, payee) = (Boat.seller(errand.buyer), Boat.seller(errand.good.seller))
  if errand == :courtship and @excuse_lost_at is not none { return (:stayed_away, none) }
  if @setting.range(payer, payee, @time) == :too_far { return (:stayed_away, none) }

  price = @setting.price(errand.good)
  paid = errand.payment(@money.tin(payer), price) else return (:stayed_away, none)
  due = paid.value() - price
  if fewest(@money.tin(payee), due) is some(back) {
    return (:correct_change, Deal { payer, payee, paid, back })
  }

  if errand == :courtship { return (:overpaid(due), Deal { payer, payee, paid }) }
  (:no_change(due), none)
}

pub fn Market.courtship(self) -> Courtship {
  Courtship { has_lantern: @has_sold(:lantern), has_lost_excuse: @excuse_lost_at is not none }
}

// Whether Somchai has lost his excuse already, or would if he bought a candle now.
pub fn Market.loses_excuse_by_next_candle(self) -> Bool {
  @excuse_lost_at is not none or @agree_errand(:courtship).0 == :correct_change
}

// The errand for any hour of the night, past or to come, unless Somchai has given it up.
pub fn Market.errand_due(self, time: Time) -> Errand? {
  errand = try errand_at(time)
  has_given_up = errand == :courtship and @excuse_lost_at is some(last) and time > last
  if has_given_up { none } else { errand }
}

// The hour when Somchai lost his excuse makes no difference to any later turn. This forgets it, so
// that a search can count markets that play the same as one.
pub fn Market.without_history(self) -> Market {
  Market { ..self, excuse_lost_at: if @excuse_lost_at is none { none } else { 0 } }
}

// How the night would end, if you did nothing more.
pub fn Market.left_alone(self) -> Market {
  var market = copy self
  while market.outcome() is none {
    _ = market.play(:wait) catch _ { panic("a wait was refused") }
  }

  market
}

// Every toss in the game is made here.
fn Market.settle(edit self, deal: Deal) -> Exchange {
  proved require is_in_reach(self, deal.payer, deal.payee)
  proved require deal.payer != deal.payee
  proved require @money.tin(deal.payer).includes(deal.paid)
  proved require @money.tin(deal.payee).includes(deal.back)
  claim customs.is_between(result, old self, deal.payer, deal.payee)
  claim result.paid.coins == deal.paid and result.back.coins == deal.back
  claim customs.are_coins_moved(result, old self, self)

  (payer, payee) = (deal.payer, deal.payee)
  is_long = @setting.range(payer, payee, @time) == :long
  midway = @setting.midway(payer, payee, @time)
  paid = @money.toss(payer, payee, deal.paid, is_long, midway)
  back = @money.toss(payee, payer, deal.back, is_long, midway)
  Exchange { paid, back }
}
