// What you're told when the night is over.
import widgets/dialog
import ../collected
import ../commands
import ../game
import ../picture/coin { Token }
import ../picture/people { Portrait }
import ../rules/market { Market }
import ../rules/night { Seed, last_seed }
import ./keepsake { OpenBook, Tally, TenthEnding }
import ./nights { Collection }
import ../words/endings { Ending, endings_of, epilogue }
import ../words/lives

// This takes the forecast's place in the panel, and opens the ending as it appears.
pub view Closing(market: Market) {
  var is_open = true

  <section class="closing">
    <p>"The night is over."</p>
    <button on.click={@is_open = true}>"Read the ending"</button>
  </section>
  if @is_open {
    <Finale reached={endings_of(market)} on.close={@is_open = false}/>
  }
}

// This passes over the nights that you've begun, since starting one of those would erase it.
fn next_night() -> Seed {
  var next: Seed = game.seed % last_seed + 1
  while next != game.seed and game.nights_begun.has(next) { next = next % last_seed + 1 }
  next
}

view Finale(reached: [Ending], on.close) {
  var is_book_open = false
  bookmark = collected.book.bookmark(game.seed)

  <dialog.Dialog aria-label="How the night ended" on.close={on.close()}>
    for ending in reached {
      if ending.subject is some(seller) {
        <article class="meanwhile of-{seller.name}">
          <Portrait seller={seller}/>
          <div><h3>{ending.title}</h3><p>{epilogue(ending)}</p></div>
        </article>
      } else {
        <article class="verdict ending-{ending.name}">
          <div class="vignette"><Token coin={:holed}/></div>
          <h2 tabindex="-1" autofocus>{ending.title}</h2>
          <p>{epilogue(ending)}</p>
        </article>
      }
    }
    for seller in bookmark.pages_earned {
      <article class="meanwhile earned of-{seller.name}">
        <Portrait seller={seller}/>
        <div>
          <h3>"You’ve earned {seller.title}’s last page"</h3><p>{lives.last_page(seller)}</p>
        </div>
      </article>
    }
    if bookmark.filled_the_book { <TenthEnding/> }
    <section class="in-the-book">
      <Tally/>
      <button class="small" on.click={@is_book_open = true}>"Open the book"</button>
    </section>
    <Collection/>
    <footer>
      <button on.click={on.close()}>"Look around"</button>
      <button on.click={commands.start(game.seed)}>"Try this night again"</button>
      <button class="primary" on.click={commands.start(next_night())}>"Next night"</button>
    </footer>
  </dialog.Dialog>
  if @is_book_open { <OpenBook on.close={@is_book_open = false}/> }
}
