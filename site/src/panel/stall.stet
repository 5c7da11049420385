// The boat that you've hailed, and all that you can do there.
import widgets/tabs
import ../commands
import ../draft { Offer }
import ../picture/coin { Handful, Token }
import ../picture/neon
import ../picture/people { Portrait }
import ../playback
import ../rules/cast { Good, Seller }
import ../rules/coins { Coin }
import ../rules/flight { in_tin }
import ../rules/market { Market, Topic }
import ../rules/terms
import ../words/phrases

pub view Stall(market: Market) {
  seller = draft.hailed

  <tabs.Tabs
    id="sellers"
    class="sellers"
    aria-label="Hail a boat"
    items={Seller.all}
    selected={seller}
    on.select={draft.hail(value)}
  >
    view label(other) {
      <span class="hail range-{market.range_to(other).name}">
        <Portrait seller={other}/>
        {other.title.split(' ').list().last() else other.title}
      </span>
    }
  </tabs.Tabs>
  <tabs.Panel id="sellers" class="stall of-{seller.name}">
    <div class="heading">
      <h2>{seller.title} <small>", {seller.trade}"</small></h2>
      <span class="whereabouts range-{market.range_to(seller).name}">
        {phrases.whereabouts(seller, market)}
      </span>
    </div>
    <Handful coins={in_tin(:seller(seller), market, playback.in_the_air)}/>
    <Offers seller={seller} market={market}/>
  </tabs.Panel>
}

view Offers(seller: Seller, market: Market) {
  breakable = Coin.all.filter(coin => terms.is_breakable(coin) and market.tin(seller).has(coin))

  <fieldset class="offers" aria-label="Offers" disabled={not commands.can_move}>
    <Row title="Buy">
      for good in seller.goods() {
        <Choice offer={:buy(good)} aria-label="Buy {good.noun} for {market.setting.price(good)}">
          <Ware
            good={good}
            price={market.setting.price(good)}
            note="{market.stock(good)} to spare"
          />
        </Choice>
      }
    </Row>
    <Row title="Sell">
      for good in seller.wants() {
        held = market.in_basket(good)
        <Choice
          offer={:sell(good)}
          class.lacking={held == 0}
          aria-label="Sell {good.noun} for {good.offer}"
        >
          <Ware good={good} price={good.offer} note="you have {held}"/>
        </Choice>
      }
    </Row>
    <Row title="Break">
      for coin in breakable {
        <Choice offer={:break_coin(coin)} aria-label="Break a {coin.value}">
          <Token coin={coin}/>
        </Choice>
      }
      if breakable.is_empty() { <small>"There’s no large coin in this tin."</small> }
    </Row>
    <Row title="Ask">
      for topic in Topic.all {
        <Choice offer={:ask(topic)}>"About {phrases.about(topic)}"</Choice>
      }
    </Row>
  </fieldset>
}

view Row(title: Str, children: view()) {
  <div class="offer-row"><h3>{title}</h3>children()</div>
}

view Choice(offer: Offer, children: view(), ...button) {
  <button class="choice" aria-pressed={draft.offer == offer} on.click={commands.choose(offer)} ...>
    children()
  </button>
}

view Ware(good: Good, price: Int, note: Str) {
  <neon.Icon good={good}/>
  <span class="ware"><span>"{good.title} " <b>"{price}"</b></span><small>{note}</small></span>
}
