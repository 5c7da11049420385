// The coins that cross the water in a turn, for one that's foreseen or one that's past.
import ../picture/coin { Handful }
import ../rules/market { Aside, Exchange }
import ../rules/money { Toss }
import ../words/phrases { name_of }

pub view Receipt(exchange: Exchange) {
  <span class="receipt">
    <Tossed
      toss={exchange.paid}
      words="{name_of(exchange.paid.from)} {if exchange.paid.from == :you { "toss" } else { "tosses" }}"
    />
    if exchange.back.coins.size() > 0 {
      <Tossed
        toss={exchange.back}
        words={if exchange.back.to == :you { "and get" } else { "and gets" }}
      />
    }
  </span>
}

view Tossed(toss: Toss, words: Str) {
  "{words} " <Handful coins={toss.coins}/> " "
  if toss.short is some(coin) {
    <span class="short">
      "({if coin == :holed { "" } else { "a " }}{coin.label} falls short)"
    </span> " "
  }
}

pub view ErrandReceipt(aside: Aside) {
  (buyer, good) = (aside.errand.buyer, aside.errand.good)

  <span class="errand">
    if aside.exchange is some(exchange) {
      "For {good.noun} from {good.seller.title}, " <Receipt exchange={exchange}/>
    }
    match aside.result {
      :correct_change => {}
      :overpaid(extra) => "and overpays by {extra}."
      :no_change(
        due
      ) => "{buyer.title} wants {good.noun}, but {good.seller.title} can’t make {due} in change."
      :stayed_away => "{buyer.title} doesn’t call on {good.seller.title}."
    }
  </span>
}
