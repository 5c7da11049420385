// What you have aboard: the coins that you pick from, and the goods that you carry.
import ../draft
import ../picture/coin { Token }
import ../picture/neon
import ../picture/people { Portrait }
import ../playback
import ../rules/cast { Good }
import ../rules/flight { in_tin }
import ../rules/market { Market }

pub view Purse(market: Market) {
  is_paying = draft.offer is some(:buy(_) | :break_coin(_))
  purse = in_tin(:you, market, playback.in_the_air)

  <section id="purse" class="purse" class.paying={is_paying}>
    <h2>"Your purse: {purse.value()}"</h2>
    <div class="coins">
      for position, coin in purse.list() key position {
        <button
          class="plain"
          aria-label="Coin {position + 1}: {coin.label}"
          aria-pressed={draft.picked.has(position)}
          disabled={not is_paying}
          on.click={draft.toggle(position)}
        >
          <Token coin={coin}/>
        </button>
      }
    </div>
  </section>
}

// This goes above the purse, so that a full one doesn't come between your coins and the forecast.
pub view Basket(market: Market) {
  goods = Good.all.filter(good => market.in_basket(good) > 0)

  if goods.is_empty() { return }

  <section class="basket">
    <h2>"In your basket"</h2>
    <ul>
      for good in goods {
        <li class="of-{good.buyer.name}">
          <neon.Icon good={good}/>
          <span class="carried">
            <span>"{good.title} " <b>"×{market.in_basket(good)}"</b></span>
            <small>"for {good.buyer.title}"</small>
          </span>
          <Portrait seller={good.buyer}/>
        </li>
      }
    </ul>
  </section>
}
