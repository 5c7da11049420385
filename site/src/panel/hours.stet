// The whole night at a glance: the rain to come, the errands, and when the coin is within reach.
import icons { Icon }
import widgets/dialog
import ../rules/canal { Rain, Range }
import ../rules/market { Market }
import ../rules/setting { Time, turns_in_night }
import ../words/phrases { clock }

pub view Hours(market: Market, on.open) {
  <section class="hours" aria-label="The night ahead">
    <button class="now plain" aria-haspopup="dialog" on.click={on.open()}>
      <b>{clock(market.time)}</b>
      <small>
        "{market.rain().title}, {(turns_in_night - market.time).with_noun("turn", "turns")} left"
      </small>
    </button>
    <ol>
      for time in 0..turns_in_night { <Hour market={market} time={time}/> }
    </ol>
  </section>
}

// The strip in words, for a keyboard or a finger, which can't hover over it.
pub view Timetable(market: Market, on.close) {
  <dialog.Dialog aria-label="Hour by hour" on.close={on.close()}>
    <h2 tabindex="-1" autofocus>"Hour by hour"</h2>
    <div class="timetable">
      for time in 0..turns_in_night {
        <p class.gone={time < market.time}>{summary(market, time)}</p>
      }
    </div>
    <footer><button on.click={on.close()}>"Close"</button></footer>
  </dialog.Dialog>
}

table nearness(range: Range?) -> Str {
  some(:easy)    => " The coin is an easy toss away."
  some(:long)    => " The coin is a long toss away."
  some(:too_far) => " The coin is out of reach."
  none           => ""
}

// This goes by who has the coin now, so it says nothing about the past.
fn range_to_coin(market: Market, time: Time) -> Range? {
  if time < market.time { return none }
  market.setting.range(:you, :seller(try market.holder()), time)
}

table how_far(range: Range) -> Str {
  :easy    => "by an easy toss"
  :long    => "by a long toss"
  :too_far => "but is out of reach"
}

fn errand_notice(market: Market, time: Time) -> Text {
  errand = market.errand_due(time) else return ""
  range = errand.range(market.setting, time)
  " {errand.buyer.title} is due to buy {errand.good.noun}, {how_far(range)}."
}

fn summary(market: Market, time: Time) -> Text {
  rain = market.setting.rains[time]
  due = errand_notice(market, time)
  "{clock(time)}. {rain.title}.{nearness(range_to_coin(market, time))}{due}"
}

view Hour(market: Market, time: Time) {
  range = range_to_coin(market, time)

  <li
    class="range-{(range else :too_far).name}"
    class.past={time < market.time}
    class.current={time == market.time}
    aria-label={summary(market, time)}
    data-tip={summary(market, time)}
  >
    <Weather rain={market.setting.rains[time]}/>
    <span class="marks">
      if range is some(:easy | :long) { <span class="ring"></span> }
      if market.errand_due(time) is some(errand) {
        <span class="errand of-{errand.buyer.name}"></span>
      }
    </span>
  </li>
}

view Weather(rain: Rain) {
  match rain {
    :drizzle => <Icon name={icons.droplet}/>
    :steady => <Icon name={icons.cloud_rain}/>
    :downpour => <Icon name={icons.cloud_lightning}/>
  }
}
