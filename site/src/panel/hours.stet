// The whole night at a glance: the rain to come, the errands, and when the coin is within reach.
import icons { Icon }
import ../rules/canal { Rain, Range }
import ../rules/errands { errand_at }
import ../rules/market { Market }
import ../rules/setting { Time, turns_in_night }
import ../words/phrases { clock }

pub view Hours(market: Market) {
  <section class="hours" aria-label="The night ahead">
    <p class="now">
      <b>{clock(market.time)}</b>
      <small>
        "{market.rain().title}, {(turns_in_night - market.time).with_noun("turn", "turns")} left"
      </small>
    </p>
    <ol>
      for time in 0..turns_in_night { <Hour market={market} time={time}/> }
    </ol>
  </section>
}

table nearness(range: Range) -> Str {
  :easy    => "an easy toss away"
  :long    => "a long toss away"
  :too_far => "out of reach"
}

view Hour(market: Market, time: Time) {
  rain = market.setting.rains[time]
  range =
    market.holder().map(holder => market.setting.range(:you, :seller(holder), time)) else :too_far
  due = errand_at(time).map(errand => " {errand.buyer.title} is due to buy {errand.good.noun}.")
    else ""
  summary = "{clock(time)}. {rain.title}. The coin is {nearness(range)}.{due}"

  <li
    class="range-{range.name}"
    class.past={time < market.time}
    class.current={time == market.time}
    aria-label={summary}
    data-tip={summary}
  >
    <Weather rain={rain}/>
    <span class="marks">
      if range != :too_far { <span class="ring"></span> }
      if errand_at(time) is some(errand) { <span class="errand of-{errand.buyer.name}"></span> }
    </span>
  </li>
}

view Weather(rain: Rain) {
  match rain {
    :drizzle => <Icon name={icons.droplet}/>
    :steady => <Icon name={icons.cloud_rain}/>
    :downpour => <Icon name={icons.cloud_lightning}/>
  }
}
