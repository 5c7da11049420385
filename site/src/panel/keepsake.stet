// Grandmother's book, as you read it.
import widgets/dialog
import ../collected
import ../picture/coin { Token }
import ../picture/neon
import ../picture/people { Portrait }
import ../presses { Occasion }
import ../rules/book { confidence_count, favor }
import ../rules/cast { Seller }
import ../rules/promises { Hitch }
import ../words/endings { Ending, epilogue }
import ../words/lives
import ../words/phrases

pub view OpenBook(on.close) {
  <dialog.Dialog class="book" aria-label="Grandmother’s book" on.close={on.close()}>
    <div class="cover">
      <Token coin={:holed}/>
      <h2 tabindex="-1" autofocus>"Grandmother’s book"</h2>
      <p>"What you’re told on the water, she writes down when the night is over."</p>
    </div>
    <div class="spread">
      for seller in Seller.all { <Life seller={seller} on.promise={on.close()}/> }
    </div>
    if collected.book.is_full() { <TenthEnding/> }
    <footer><button on.click={on.close()}>"Close"</button></footer>
  </dialog.Dialog>
}

fn count_of(seller: Seller) -> Text {
  "{collected.book.heard(seller)} of {confidence_count(seller)}"
}

view Life(seller: Seller, on.promise) {
  <section class="life of-{seller.name}" aria-label={seller.title}>
    <div class="heading">
      <Portrait seller={seller}/>
      <h3>{seller.title} <small>{seller.trade}</small></h3>
      <b class="count">{count_of(seller)}</b>
    </div>
    <ol>
      for i, confidence in lives.confidences(seller) key i {
        if i < collected.book.heard(seller) {
          <li class="heard">{confidence}</li>
        } else {
          <li class="blank" aria-label="Not heard yet"></li>
        }
      }
    </ol>
    if collected.book.has_heard_all(seller) { <Favor seller={seller} on.promise={on.promise()}/> }
    if collected.book.has_page(seller) {
      <div class="last-page"><h4>"The last page"</h4><p>{lives.last_page(seller)}</p></div>
    }
  </section>
}

view Favor(seller: Seller, on.promise) {
  var hitch: Hitch? = none

  fn promise(occasion: Occasion) {
    await presses.promise(seller, occasion) catch reason {
      @hitch = reason

      // The reason may appear below the edge of the book, or under its Close button.
      Window.scroll_into_view("favor-{seller.name}")
    }

    if presses.are_all_accepted { await on.promise() }
  }

  <div id="favor-{seller.name}" class="favor">
    <neon.Icon good={favor(seller)}/>
    <p>
      <b>
        if collected.book.has_page(seller) { "A favor done: " } else { "A favor: " }
      </b>
      "sell {seller.title} {favor(seller).noun}, and win the night."
    </p>
    if not collected.book.has_page(seller) {
      <div class="promise-buttons">
        <button class="primary small" on.click={await promise(:another_night)}>"Promise it"</button>
        <button class="small" on.click={await promise(:tonight)}>"Promise for tonight"</button>
      </div>
    }
    if @hitch is some(hitch) { <p class="hitch" role="alert">{phrases.why_not(hitch)}</p> }
  </div>
}

pub view TenthEnding() {
  <article class="tenth-ending">
    <div class="company">
      for seller in Seller.all { <Portrait seller={seller}/> }
    </div>
    <h3>{Ending.who_you_met.title}</h3>
    <p>{epilogue(:who_you_met)}</p>
  </article>
}

// The six counts at a glance.
pub view Tally() {
  <ul class="tally" aria-label="Confidences in the book">
    for seller in Seller.all {
      <li class="of-{seller.name}">
        <Portrait seller={seller}/>
        <span>{seller.title}</span>
        <b>{count_of(seller)}</b>
      </li>
    }
  </ul>
}
