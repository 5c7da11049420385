// The page's layout, its keys and its dialogs.
import icons { Icon }
import site
import extra/zoomable { Zoomable }
import widgets/shortcuts { Command }
import widgets/tooltips
import ./commands
import ./draft
import ./game
import ./panel/buttons { Buttons }
import ./panel/counsel { Counsel }
import ./panel/finale { Closing }
import ./panel/forecast { Commentary, Forecast }
import ./panel/help { Help }
import ./panel/hours { Hours, Timetable }
import ./panel/keepsake { OpenBook }
import ./panel/nights { Nights }
import ./panel/promise { Promised }
import ./panel/purse { Basket, Purse }
import ./panel/stall { Stall }
import ./panel/tale { Diary, Tale }
import ./picture/scene { Scene }
import ./playback
import ./promising
import ./sound
import ./words/story

const config = site.Config { base: "./" }

type Sheet = diary | book | timetable | nights | help
type Shortcut = deal | wait | take_back

const keys: List<Command<Shortcut>> = [
  Command { id: :deal, label: "Toss, sell or ask", keys: "t" },
  Command { id: :wait, label: "Wait a turn", keys: "w" },
  Command { id: :take_back, label: "Take back a turn", keys: "z" },
]

var sheet: Sheet? = none
var listener = shortcuts.Listener()

fn press(key: KeyEvent) {
  // A held key counts once, or it would run through a whole night. Enter would press its button
  // again.
  if key.repeat {
    if key.key == "Enter" { key.prevent_default() }
    return
  }

  shortcut = @listener.press(key, keys) else return
  match shortcut {
    :deal => if draft.offer is not none { commands.play(draft.move) }
    :wait => commands.play(:wait)
    :take_back => commands.take_back()
  }
}

view Page() {
  <main class="dark" on.keydown={press(event)}>
    <Masthead/>
    <Hours market={playback.shown} on.open={@sheet = :timetable}/>
    if promising.tonight is some(promised) {
      <Promised seller={promised.seller} market={playback.shown}/>
    }
    <div id="stage" class="stage">
      <Zoomable label="The canal" most={3.0} fills={true}>
        <Scene
          market={playback.shown}
          flight={playback.in_the_air}
          hailed={draft.hailed}
          on.hail={draft.hail(value)}
        />
      </Zoomable>
    </div>
    <div class="tale" role="status">
      <Tale key={game.turns.size} passage={story.latest_passage(game.turns, game.picked_up)}/>
    </div>
    <Panel/>
    if @sheet is some(open) { <OpenSheet open={open}/> }
    <tooltips.Tooltips/>
  </main>
}

view Masthead() {
  <header>
    <h1>"The Coin With the Hole"</h1>
    <button
      class="ghost small icon"
      aria-label={if sound.is_on { "Turn sound off" } else { "Turn sound on" }}
      on.click={sound.toggle()}
    >
      <Icon name={if sound.is_on { icons.volume_2 } else { icons.volume_x }}/>
    </button>
    <button class="ghost small" on.click={@sheet = :nights}>"Night {game.seed}"</button>
    <button class="ghost small" on.click={@sheet = :diary}>"Diary"</button>
    <button class="ghost small" on.click={@sheet = :book}>"Book"</button>
    <button class="small" on.click={@sheet = :help}>"How to play"</button>
  </header>
}

view Panel() {
  <aside aria-label="Your turn" tabindex="-1">
    <Stall market={playback.shown}/>
    <Basket market={playback.shown}/>
    <Purse market={playback.shown}/>
    if playback.in_the_air is some(flight) {
      <Commentary toss={flight.toss}/>
    } else if game.market.outcome() is not none {
      <Closing market={game.market}/>
    } else {
      <Forecast/>
      <Counsel/>
    }
    <Buttons/>
  </aside>
}

view OpenSheet(open: Sheet) {
  match open {
    :diary => <Diary turns={game.turns} picked_up={game.picked_up} on.close={@sheet = none}/>
    :book => <OpenBook on.close={@sheet = none}/>
    :timetable => <Timetable market={playback.shown} on.close={@sheet = none}/>
    :nights => <Nights on.close={@sheet = none}/>
    :help => <Help on.close={@sheet = none}><shortcuts.Sheet commands={keys}/></Help>
  }
}
