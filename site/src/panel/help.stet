// The rules, as the player reads them.
import widgets/dialog
import ../picture/coin { Handful }
import ../rules/coins { Coins }

pub view Help(children: view(), on.close) {
  <dialog.Dialog aria-label="How to play" on.close={on.close()}>
    <h2 tabindex="-1" autofocus>"The customs of the market"</h2>
    <dl class="customs">
      <dt>"The coin"</dt>
      <dd>
        <Handful coins={Coins { holed: 1 }}/>
        " counts as a 2, and leaves a tin only as correct change. Get it back in 18 turns."
      </dd>
      <dt>"Change"</dt>
      <dd>
        "Sellers give the fewest coins that they can, and plain 2s before Grandmother’s. So 6 is "
        <Handful coins={Coins { fives: 1, ones: 1 }}/>
        ", but once the 1s are gone it’s "
        <Handful coins={Coins { twos: 3 }}/>
        ". There’s no sale if they can’t make your change, or if you offer a coin that the price doesn’t need."
      </dd>
      <dt>"Large coins"</dt>
      <dd>
        "They draw small ones out. To get more, sell what you’ve bought to whoever wants it, or break a seller’s large coin with your small ones."
      </dd>
      <dt>"Reach"</dt>
      <dd>
        "A boat is in reach when the float on its waterline is inside the "
        <b class="long">"dashed ring"</b>
        ", which shrinks in heavy rain. Beyond the "
        <b class="easy">"solid ring"</b>
        " it’s a long toss, and a handful of three or more loses its smallest to the canal. A coin thrown is a coin paid."
      </dd>
      <dt>"The others"</dt>
      <dd>
        "Sellers buy from each other too, with the same reach as yours, so the coin may change boats. The strip of hours has a dot for each errand, and a ring when the boat that has the coin will be in reach. Press the clock to read it in words."
      </dd>
      <dt>"Their reach"</dt>
      <dd>
        "While an errand’s coins are in the air, your rings fade, and a pair in the buyer’s color appears round the buyer’s float. They mean the same as yours: the other boat has to be inside the dashed ring, and beyond the solid one it’s a long toss."
      </dd>
      <dt>"The book"</dt>
      <dd>
        "Each purchase tells you a seller’s next confidence, and after the last there’s small talk. They go into Grandmother’s book when the night ends, won or lost. A night picks up from the book as it stood at that night’s first turn, and afresh if you start over or go back to dusk. This browser keeps the book, and taking back a turn takes nothing out of it."
      </dd>
      <dt>"Favors"</dt>
      <dd>
        "Once the book has all of a seller’s confidences, it shows something that they’d like you to sell them. Win any night in which you’ve made that sale, and you earn their last page. That night’s confidences count, but earlier wins don’t. All six pages bring a tenth ending."
      </dd>
      <dt>"Promises"</dt>
      <dd>
        "Beside a favor, “Promise it” opens a fresh night that can be won with that sale made. “Promise for tonight” gives your word for the night that’s open, and takes no turn. The book says why if it can’t: the night is over, it has a promise already, or Grandmother sees no way in it. "
        "A promise stays with its night, is ticked while the sale stands, and changes no rule. Grandmother’s advice keeps it if you follow her from dusk, and she tells you if she sees only a way to the coin, so a late promise may mean starting over. Press the night’s number to see which nights have one."
      </dd>
    </dl>
    children()
    <footer><button class="primary" on.click={on.close()}>"Close"</button></footer>
  </dialog.Dialog>
}
