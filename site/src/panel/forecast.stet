// What would come of the move that you're putting together.
import ../draft
import ../game
import ../picture/coin { Handful }
import ../playback
import ../rules/cast { Seller }
import ../rules/coins { Coins }
import ../rules/market { Market, Move }
import ../rules/money { Toss }
import ../rules/terms { Refusal }
import ../words/phrases
import ./receipt { ErrandReceipt, Receipt }

pub view Forecast() {
  <section class="forecast" aria-live="polite">
    match draft.forecast {
      :refused(refusal) => <Refused refusal={refusal}/>
      :allowed(turn, after) => {
        <p class="yours">
          if turn.exchange is some(exchange) {
            <Receipt exchange={exchange}/>
          } else if turn.move == :wait {
            "Hail a boat within reach and choose a deal, or wait."
          } else {
            "Asking costs nothing but a turn."
          }
        </p>
        if after.outcome() == :won { <p class="omen">"That’s Grandmother’s coin!"</p> }
        if after.holder() is some(holder) and holder != game.market.holder() {
          <p class="omen">"The coin is about to pass to {holder.title}."</p>
        }
        if ends_without_excuse(after) and not ends_without_excuse(game.market) {
          <p class="omen">"This would fix Somchai’s change."</p>
        }
        if turn.aside is some(aside) {
          <p class="then"><b>"Next: "</b><ErrandReceipt aside={aside}/></p>
        }
      }
    }
    if draft.offer is none and game.market.holder() == draft.hailed {
      <Obstacle holder={draft.hailed}/>
    }
    if draft.offer is some(:buy(good)) {
      <p class="tip">"{good.buyer.title} pays {good.offer} for {good.noun}."</p>
    }
  </section>
}

// This is what the ending will go by, if you do nothing more.
fn ends_without_excuse(market: Market) -> Bool { market.left_alone().loses_excuse_by_next_candle() }

view Obstacle(holder: Seller) {
  twos = game.market.tin(holder).twos

  <p class="obstacle">
    if twos > 0 {
      "{holder.title} will give {twos.with_noun("plain 2", "plain 2s")} before Grandmother’s. "
      "Pay with large coins to draw change out."
    } else {
      "Grandmother’s is the only 2 left in {holder.title}’s tin."
    }
  </p>
}

view Refused(refusal: Refusal) {
  <p class="yours">{phrases.excuse(refusal, draft.hailed)}</p>
  if refusal == :out_of_reach and change_if_near(draft.move, game.market) is some(change) {
    <p class="then">"As the tin stands, your change would be " <Handful coins={change}/></p>
  }
  if refusal == :not_yours and draft.move is :sell(good) {
    <p class="tip">
      "{good.seller.title} sells {good.noun} for {game.market.setting.price(good)}."
    </p>
  }
}

// This lets you plan for a boat that's still on its way.
fn change_if_near(move: Move, market: Market) -> Coins? {
  :buy(good, paid) = move else return none
  change = terms.change_for(paid, market.setting.price(good), market.tin(good.seller)) catch _ {
    return none
  }

  if change.size() > 0 { change } else { none }
}

// This takes the forecast's place while coins are in the air.
pub view Commentary(toss: Toss) {
  <section class="forecast">
    <p>
      "{phrases.name_of(toss.from)} → "
      <Handful coins={toss.coins}/>
      " → {phrases.name_of(toss.to)}"
    </p>
    <p><button class="small" on.click={playback.skip()}>"Skip"</button></p>
  </section>
}
