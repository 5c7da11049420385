import extra/zoomable { Zoomable }
import ./draft
import ./game
import ./panel/counter
import ./panel/stall { Stall }
import ./picture/scene { Scene }

view Page() {
  <main class="dark">
    <header><h1>"The Coin With the Hole"</h1></header>
    <div class="stage">
      <Zoomable label="The canal" most={3.0} fills={true}>
        <Scene market={game.market} hailed={draft.hailed} on.hail={draft.hail(value)}/>
      </Zoomable>
    </div>
    <aside aria-label="Your turn" tabindex="-1">
      <Stall market={game.market}/>
      <counter.Purse market={game.market}/>
      <counter.Forecast/>
      <counter.Buttons/>
    </aside>
  </main>
}
