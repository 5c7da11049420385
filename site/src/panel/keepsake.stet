// Grandmother's book, as you read it.
import widgets/dialog
import ../game
import ../picture/coin { Token }
import ../picture/people { Portrait }
import ../rules/book { confidence_count }
import ../rules/cast { Seller }
import ../words/lives

pub view OpenBook(on.close) {
  <dialog.Dialog class="book" aria-label="Grandmother’s book" on.close={on.close()}>
    <div class="cover">
      <Token coin={:holed}/>
      <h2 tabindex="-1" autofocus>"Grandmother’s book"</h2>
      <p>"What you’re told on the water, she writes down when the night is over."</p>
    </div>
    <div class="spread">
      for seller in Seller.all { <Life seller={seller}/> }
    </div>
    <footer><button on.click={on.close()}>"Close"</button></footer>
  </dialog.Dialog>
}

fn count_of(seller: Seller) -> Text { "{game.book.heard(seller)} of {confidence_count(seller)}" }

view Life(seller: Seller) {
  <section class="life of-{seller.name}" aria-label={seller.title}>
    <div class="heading">
      <Portrait seller={seller}/>
      <h3>{seller.title} <small>{seller.trade}</small></h3>
      <b class="count">{count_of(seller)}</b>
    </div>
    <ol>
      for i, confidence in lives.confidences(seller) key i {
        if i < game.book.heard(seller) {
          <li class="heard">{confidence}</li>
        } else {
          <li class="blank" aria-label="Not heard yet"></li>
        }
      }
    </ol>
  </section>
}

// The six counts at a glance.
pub view Tally() {
  <ul class="tally" aria-label="Confidences in the book">
    for seller in Seller.all {
      <li class="of-{seller.name}">
        <Portrait seller={seller}/>
        <span>{seller.title}</span>
        <b>{count_of(seller)}</b>
      </li>
    }
  </ul>
}
