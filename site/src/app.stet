import extra/zoomable { Zoomable }
import ./draft
import ./playback
import ./panel/counter
import ./panel/stall { Stall }
import ./picture/scene { Scene }

view Page() {
  <main class="dark">
    <header><h1>"The Coin With the Hole"</h1></header>
    <div class="stage">
      <Zoomable label="The canal" most={3.0} fills={true}>
        <Scene
          market={playback.shown}
          flight={playback.in_the_air}
          hailed={draft.hailed}
          on.hail={draft.hail(value)}
        />
      </Zoomable>
    </div>
    <aside aria-label="Your turn" tabindex="-1">
      <Stall market={playback.shown}/>
      <counter.Purse market={playback.shown}/>
      if playback.in_the_air is some(flight) {
        <counter.Commentary toss={flight.toss}/>
      } else {
        <counter.Forecast/>
      }
      <counter.Buttons/>
    </aside>
  </main>
}
