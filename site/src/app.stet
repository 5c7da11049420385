import extra/zoomable { Zoomable }
import widgets/tooltips
import ./draft
import ./game
import ./playback
import ./panel/counter
import ./panel/finale { Closing }
import ./panel/hours { Hours }
import ./panel/nights { Nights }
import ./panel/stall { Stall }
import ./panel/tale { Diary, Tale }
import ./words/story
import ./picture/scene { Scene }

type Sheet = diary | nights

var sheet: Sheet? = none

view Page() {
  <main class="dark">
    <header>
      <h1>"The Coin With the Hole"</h1>
      <button class="ghost small" on.click={@sheet = :nights}>"Night {game.seed}"</button>
      <button class="ghost small" on.click={@sheet = :diary}>"Diary"</button>
    </header>
    <Hours market={playback.shown}/>
    <div class="stage">
      <Zoomable label="The canal" most={3.0} fills={true}>
        <Scene
          market={playback.shown}
          flight={playback.in_the_air}
          hailed={draft.hailed}
          on.hail={draft.hail(value)}
        />
      </Zoomable>
    </div>
    <div class="tale" role="status">
      <Tale key={game.turns.size} passage={story.latest_passage(game.turns)}/>
    </div>
    <aside aria-label="Your turn" tabindex="-1">
      <Stall market={playback.shown}/>
      <counter.Purse market={playback.shown}/>
      if playback.in_the_air is some(flight) {
        <counter.Commentary toss={flight.toss}/>
      } else if game.market.outcome() is not none {
        <Closing market={game.market}/>
      } else {
        <counter.Forecast/>
        <counter.Grandmother/>
      }
      <counter.Buttons/>
    </aside>
    match @sheet {
      some(:diary) => <Diary turns={game.turns} on.close={@sheet = none}/>
      some(:nights) => <Nights on.close={@sheet = none}/>
      none => {}
    }
    <tooltips.Tooltips/>
  </main>
}
