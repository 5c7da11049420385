// The whole night at a glance: the rain to come, the errands, and when the coin is within reach.
import icons { Icon }
import ../rules/canal { Rain, Range }
import ../rules/errands { errand_at }
import ../rules/market { Market }
import ../rules/setting { Time, turns_in_night }
import ../words/phrases { clock }

pub view Hours(market: Market) {
  <section class="hours" aria-label="The night ahead">
    <p class="now">
      <b>{clock(market.time)}</b>
      <small>
        "{market.rain().title}, {(turns_in_night - market.time).with_noun("turn", "turns")} left"
      </small>
    </p>
    <ol>
      for time in 0..turns_in_night { <Hour market={market} time={time}/> }
    </ol>
  </section>
}

table nearness(range: Range?) -> Str {
  some(:easy)    => " The coin is an easy toss away."
  some(:long)    => " The coin is a long toss away."
  some(:too_far) => " The coin is out of reach."
  none           => ""
}

// This goes by who has the coin now, so it says nothing about the past.
fn range_to_coin(market: Market, time: Time) -> Range? {
  if time < market.time { return none }
  market.setting.range(:you, :seller(try market.holder()), time)
}

view Hour(market: Market, time: Time) {
  rain = market.setting.rains[time]
  range = range_to_coin(market, time)
  due = errand_at(time).map(errand => " {errand.buyer.title} is due to buy {errand.good.noun}.")
    else ""
  summary = "{clock(time)}. {rain.title}.{nearness(range)}{due}"

  <li
    class="range-{(range else :too_far).name}"
    class.past={time < market.time}
    class.current={time == market.time}
    aria-label={summary}
    data-tip={summary}
  >
    <Weather rain={rain}/>
    <span class="marks">
      if range is some(:easy | :long) { <span class="ring"></span> }
      if errand_at(time) is some(errand) { <span class="errand of-{errand.buyer.name}"></span> }
    </span>
  </li>
}

view Weather(rain: Rain) {
  match rain {
    :drizzle => <Icon name={icons.droplet}/>
    :steady => <Icon name={icons.cloud_rain}/>
    :downpour => <Icon name={icons.cloud_lightning}/>
  }
}
