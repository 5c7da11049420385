// Choosing a night to play, and the endings that you've found on all of them.
import widgets/dialog
import ../commands
import ../game
import ../rules/night { Seed, last_seed }
import ../words/endings { Ending }

pub view Nights(on.close) {
  var chosen: Seed? = game.seed

  fn set_out() {
    commands.start(@chosen else return)
    on.close()
  }

  <dialog.Dialog aria-label="Nights" on.close={on.close()}>
    <h2>"Choose a night"</h2>
    <form on.submit={set_out()}>
      <p>
        "Each of the {last_seed.with_commas()} nights has its own tins, prices and rain, and each can be won."
      </p>
      <label>"Night number" <input inputmode="numeric" value={edit @chosen}/></label>
      <Collection/>
      <footer>
        <button type="button" on.click={on.close()}>"Cancel"</button>
        <button type="button" on.click={@chosen = Random.below(last_seed) + 1}>
          "Pick for me"
        </button>
        <button class="primary" disabled={@chosen is none}>"Start at dusk"</button>
      </footer>
    </form>
  </dialog.Dialog>
}

pub view Collection() {
  <section class="collection">
    <p>
      "You’ve found {Ending.all.count(ending => game.endings_found.has(ending))} of {Ending.all.size} endings."
    </p>
    <ul>
      for ending in Ending.all {
        if game.endings_found.has(ending) {
          <li class="found">{ending.title}</li>
        } else {
          <li aria-hidden="true">"?"</li>
        }
      }
    </ul>
  </section>
}
