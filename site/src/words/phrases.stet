// The short phrases that explain the rules as you run into them.
import ../rules/cast { Boat, Seller }
import ../rules/market { Market, Topic }
import ../rules/promises { Hitch }
import ../rules/setting { Time, turns_in_night }
import ../rules/terms { Refusal }

pub fn clock(time: Time) -> Text {
  hour = (8 + time / 2) % 12 + 1
  "{hour}:{(time % 2 * 30).zero_pad(2)} {if time < 6 { "pm" } else { "am" }}"
}

expect [clock(0), clock(5), clock(6), clock(9), clock(18)]
  == ["9:00 pm", "11:30 pm", "12:00 am", "1:30 am", "6:00 am"]

pub fn name_of(boat: Boat) -> Text {
  if boat is :seller(seller) { seller.title } else { "You" }
}

pub table about(topic: Topic) -> Str {
  :the_coin    => "the coin"
  :the_candles => "the candles"
}

pub fn whereabouts(seller: Seller, market: Market) -> Text {
  match market.range_to(seller) {
    :easy => "An easy toss"
    :long => "A long toss"
    :too_far => {
      for later in market.time + 1..turns_in_night {
        if market.setting.range(:you, :seller(seller), later) == :too_far { continue }
        return "In reach in {(later - market.time).with_noun("turn", "turns")}"
      }

      "Gone for the night"
    }
  }
}

pub fn excuse(refusal: Refusal, seller: Seller) -> Text {
  match refusal {
    :night_is_over => "The night is over."
    :out_of_reach => "{seller.title} is out of reach."
    :sold_out => "{seller.title} has no more to spare."
    :not_yours => "You have none to sell."
    :too_little(missing) => "Pick coins worth {missing} more."
    :spare_coin => "That’s a coin more than the price needs. Put one back."
    :cannot_make(amount) => "{seller.title} can’t count out exactly {amount}."
    :nothing_to_break => "{seller.title} has no such coin to break."
    :uneven => "It takes smaller coins that come to exactly the same."
  }
}

pub fn why_not(hitch: Hitch) -> Str {
  match hitch {
    :no_night_left => "There’s no night left for this promise. Each is begun or promised already, or Grandmother sees no way in it."
    :night_is_over => "The night is over, so it’s too late to promise this for tonight."
    :promised_already => "Tonight has a promise already."
    :no_way => "Grandmother sees no way to do this favor and win tonight, even from dusk."
  }
}
