// Choosing a night to play, and the endings that you've found on all of them.
import widgets/dialog
import ../collected
import ../commands
import ../game
import ../promising
import ../rules/night { Seed, last_seed }
import ../words/endings { Ending }

pub view Nights(on.close) {
  var chosen: Seed? = game.seed
  live is_begun = @chosen is some(seed) and game.nights_begun.has(seed)

  fn set_out(from_dusk: Bool) {
    seed = @chosen else return
    if from_dusk { commands.start(seed) } else { commands.carry_on(seed) }
    on.close()
  }

  <dialog.Dialog aria-label="Nights" on.close={on.close()}>
    <h2>"Choose a night"</h2>
    <form on.submit={set_out(not @is_begun)}>
      <p>
        "Each of the {last_seed.with_commas()} nights has its own tins, prices and rain, and each can be won."
      </p>
      <label>"Night number" <input inputmode="numeric" value={edit @chosen}/></label>
      if not game.nights_begun.is_empty() {
        <p class="begun">
          "Nights that you’ve begun: {game.nights_begun.map(seed => "{seed}").join(", ")}"
        </p>
      }
      if not promising.nights_promised.is_empty() {
        listed = promising.nights_promised.map(((seed, seller)) => "{seed} ({seller.title})")
        <p class="with-promise">"Nights with a promise: {listed.join(", ")}"</p>
      }
      <Collection/>
      <footer>
        <button type="button" on.click={on.close()}>"Cancel"</button>
        <button type="button" on.click={@chosen = Random.below(last_seed) + 1}>
          "Pick for me"
        </button>
        if @is_begun {
          <button type="button" on.click={set_out(true)}>"Start over"</button>
        }
        <button class="primary" disabled={@chosen is none}>
          if @is_begun { "Carry on" } else { "Start at dusk" }
        </button>
      </footer>
    </form>
  </dialog.Dialog>
}

pub view Collection() {
  <section class="collection">
    <p>
      "You’ve found {Ending.all.count(ending => collected.endings_found.has(ending))} of {Ending.all.size} endings."
    </p>
    <ul>
      for ending in Ending.all {
        if collected.endings_found.has(ending) {
          <li class="found">{ending.title}</li>
        } else {
          <li aria-hidden="true">"?"</li>
        }
      }
    </ul>
  </section>
}
