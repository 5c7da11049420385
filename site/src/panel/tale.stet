// The story: its latest passage under the picture, and all of it in the diary.
import widgets/dialog
import ../picture/coin { Token }
import ../picture/people { Portrait }
import ../rules/book { Told }
import ../rules/market { Turn }
import ../words/phrases { clock }
import ../words/story { Passage, latest_passage }
import ./receipt { ErrandReceipt, Receipt }

pub view Tale(passage: Passage) {
  <div class="passage">
    if passage.speaker is some(seller) {
      <Portrait seller={seller}/>
      <p class="of-{seller.name}"><b>"{seller.title}. "</b>{passage.text}</p>
    } else {
      <Token coin={:holed}/>
      <p>{passage.text}</p>
    }
  </div>
}

pub view Diary(turns: [Turn], picked_up: Told, on.close) {
  <dialog.Dialog aria-label="Diary" on.close={on.close()}>
    <h2 tabindex="-1" autofocus>"The night so far"</h2>
    <ol class="diary">
      <li><Tale passage={story.opening}/></li>
      for i, turn in turns key i {
        <li>
          <h3>{clock(turn.time)}</h3>
          <Tale passage={latest_passage(turns[..i + 1], picked_up)}/>
          if turn.exchange is some(exchange) { <small><Receipt exchange={exchange}/></small> }
          if turn.aside is some(aside) { <small><ErrandReceipt aside={aside}/></small> }
        </li>
      }
    </ol>
    <footer><button on.click={on.close()}>"Close"</button></footer>
  </dialog.Dialog>
}
