# The Coin With the Hole

This is a puzzle game for a web browser. You spent your grandmother's lucky coin on limes, and have one rainy night of 18 turns in a floating market to get it back as change. There are six sellers to get to know, 9,999 nights to play and ten endings to collect.

The page is HTML and SVG, written in Stet. Stet's pages are experimental, and this one has been tried only in Chromium.

    stet run --watch       # serves the page, and prints its address
    stet test --scripts    # runs the tests, with Chromium and Python, in ten minutes or so
    stet prove             # proves the claims
    stet release           # writes the site to site/dist

## Winning a night

Click a boat or a face to hail it. Choose something to buy, sell, break or ask, pick coins from your purse, and read what will come back before you toss. Press the clock to read the rain and the errands, hour by hour.

The lucky coin starts in Auntie Noi's tin, and you win by drawing out her other 2s until she has to give it to you. To try that, run `stet run --watch`, and open the address that it prints with `?night=13` at the end.

1. Hail Daeng, choose the pineapple, pick your 5 and your 2, and press "Toss".
2. Hail Noi, choose to sell her the pineapple, and press "Sell".
3. Choose her limes, pick a 10, and press "Toss". The page says "Grandmother’s is the only 2 left in Auntie Noi’s tin."
4. Choose her mango, pick your other 10, and press "Toss". Your change is the lucky coin, and the endings are "Correct Change" and "Still Owing".

## The rules, and how they're kept

Each rule is listed once, under the way that it's kept.

- **Proved** means that `stet prove` shows it for every input. In short, that's how coins move, which deals are allowed, how errands are run, and that the book and the promises are only added to.
- **Checked** means that the program replays a plan before it relies on one, and it's proved that no plan gets past otherwise. That's how a night or a promise is known to be winnable.
- **Only tested** means that tests try it on some inputs. That's the picture, the stories and endings, the controls, the search and saving in the browser.

### Coins

**Proved**

- No coin appears or vanishes. The tins, your purse and the canal bed always hold as many of each kind as they did at dusk, and a turn changes them by just the tosses that it reports. The stalls and your basket change by just what you bought or sold.
- Change is exact, whoever gets it, and no other handful from that tin has fewer coins. A sale pays you the fewest coins that leave out the lucky one.
- The lucky coin counts as a 2, and its holder gives her plain 2s first. It leaves a tin only as correct change, even in an errand, and only a purchase brings it home. If it sinks, the night is lost.
- A toss loses a coin exactly when it's beyond the easy reach and has three or more. That coin is its smallest, and stays where it sank.
- A coin that's thrown counts as paid. Your purse changes by just the price or the offer, less what falls short on its way to you.
- A night has at most 54 coins.

**Only tested**

- The picture has every coin, even in the middle of a toss, and each ends where the rules put it. The bed has room for them all.
- No coin at rest is cut off, or under another coin, a tin or a button. From 15 coins on, a tin may cover a boat's name and float, but never a float within your reach.

### Deals and reach

**Proved**

- Every toss is between boats within reach. Until the night ends, your move is refused for distance exactly when the seller is beyond it.
- Within reach you can always ask, and can make just these deals:
  - You can buy what's in stock, with any coins of yours that cover the price with none to spare, if some handful makes the change.
  - You can sell what's in your basket, if some handful of the buyer's plain coins makes the offer.
  - You can break a seller's 5, 10 or 20, with any smaller coins of yours that come to the same.
- The reason for refusing a move is true, so a seller says that she can't count something out only if no such handful would do.
- Only your purchases lower a stall's stock. A seller who has none left for you still sells to the other boats.

**Only tested**

- A refusal is put in the right words. A stall counts from "3 to spare" down to "0 to spare", and then its seller "has no more to spare".
- The rings on the screen are your reach. After a turn the picture takes a second to drift to its new places, and a toss cuts that short.

### Errands

**Proved**

- The errand that's due is run exactly when the night goes on, the buyer is within reach and has the money, and, for Somchai, he hasn't yet paid just a candle's price.
- Daeng pays with her largest coin if that's enough. Otherwise a buyer pays as near to the price as can be.
- Only Somchai overpays. He lets Mali keep his change only if no handful makes it, and in that case any other buyer goes without.
- An errand is run at the range that's worked out for its hour, and out of reach no coin is tossed.

**Only tested**

- Wherever the strip or Hour by hour says that an errand is due, it adds whether that's by an easy toss, by a long toss or out of reach.
- After the hour when Somchai pays just a candle's price, no hour has his dot or says that he's due, whether it's past or still to come.
- While an errand's coins are in the air, both ways, your rings fade, and the buyer has a dashed ring and a solid ring in her color. Hers are the same size as yours and mean the same. They never cover a coin or catch a click, and they go when the last coin lands or the toss is cut short.
- A seller's answer about the candles goes by the night as it stood when you asked, before that turn's errand: whether Somchai had bought a lantern, and whether he had paid just a candle's price.
- The ending looks one candle further, and counts his change as fixed if he would pay just the price for the next.
- In a high-contrast theme, the chosen offer takes the theme's highlight, every errand's dot has one color, and a long toss's ring in the strip is dashed.

### Nights and Grandmother's advice

**Proved**

- Recording one night's turns leaves the other nights' alone.

**Checked**

- Every night can be won. A night is dealt only if it starts with the one lucky coin in Noi's tin, and has a plan whose moves are all allowed and bring it home.

**Only tested**

- Each of the 9,999 numbers deals such a night, with the coin three boats away. If 60 deals all failed, a number would get a spare night, and none does.
- A link such as `?night=42` always deals the same night, for anyone.
- Any turn can be taken back, with no redo.
- The buttons of "Choose a night" keep their places, whatever is picked or typed.
- Grandmother suggests a move if you ask. She tries every move for three turns, and then only the likeliest lines, so she may miss a win that's further off.
- If she sees no way with more than three turns left, she says to wait a turn and ask again, or to take turns back. With three or fewer, she says only to take them back.

### Grandmother's book

Each purchase tells the seller's next confidence, and the book carries those on from night to night. Once it has all of hers, it shows her favor, which is a sale that she'd like.

**Proved**

- No change to the book lowers a count or removes a last page.
- When a night is written in, each seller's count becomes the book's or the night's, whichever is further on, and grows by no more than that night's purchases from her.
- Her last page is added exactly when the night is won, her favor was done, and all of her confidences are in, counting that night's.
- Just the new pages are noted for the ending, with the tenth ending if they make six.
- Beginning a night sets where it picks up in the book, for that night alone, and ending a night never moves that place for any night.

**Only tested**

- A night picks up from the book as it stood at that night's first turn, and afresh only if it's started over or taken back to dusk.
- A night is written in at just the move that ends it, won or lost, with the right count of its purchases.
- A page is earned once. If you take that win back and make it again, the ending doesn't announce it again.
- After a seller's last confidence come three lines of small talk, whose rotation also carries on from night to night.
- What the diary says of a turn never changes while that turn stands, since it goes only by the turns up to that one and where the night picked up.

### Promises

Beside a favor in the book, "Promise it" opens another night in which to do it, and "Promise for tonight" gives your word for the night that's open. A promise stays with its night for good, and changes no rule of play.

**Proved**

- A promise is added exactly when its night has none, and adding it changes no other promise.
- "Promise it" passes over the nights that it's told are begun or promised.
- The list for "Choose a night" has each promise once, in order of number, whether or not its night is begun.

**Checked**

- With either button, a promised night has a plan that starts at dusk, makes only allowed moves, does the favor and brings the coin home. So keeping a promise that's made late may take starting over.

**Only tested**

- "Promise it" looks from the night after this one, wraps after 9,999, comes to this one last, and takes the first in which it finds a way. It's told of every night that's begun or promised, even by another window while it was looking.
- "Promise for tonight" looks harder, first from this turn and then from dusk, and a sale that's been made already counts. It closes the book, takes no turn, moves no coin and leaves the diary as it was.
- It's refused if the night is over, if it has a promise already, or if no way is found. A favor that's refused now may be accepted a turn later.
- However presses overlap, in one window or several, each promise stands or is refused, with its reason beside the favor in the open book. One that was accepted is never lost or replaced by another window's.
- In a promised night Grandmother suggests moves that keep the promise, and says so if she sees only a way to the coin.

### Saving

The browser keeps your turns in every night that you've played, the endings that you've found, the book and the promises, and all of its tabs share them. A save from before the book has an empty one, which is what its nights picked up from. No proof covers that storage, so this is only tested, and the rules for promises, the book and the diary have these gaps:

- If the storage is full, the page says so and plays on, and a reload loses what wasn't saved.
- Only promises are saved under a lock. If two tabs save turns, the book or endings within a few milliseconds of each other, one save can be lost with no message.
- The same goes for promises in a browser that refuses IndexedDB, or beside a tab that still runs a page from before the lock.
- A window waits a second or so to hear of the last promise. Then it takes it that the storage was cleared or full, and goes on.

### Where the proofs stop

The proofs cover calls that return, so they don't rule out a panic, though every deal is proved to toss only coins that its tins have. They say nothing of handfuls so large that their worth overflows.

Some things are shared by the claims and the code, and so are only tested. Those are the tables of prices, goods, rain, favors and confidences, where the boats are, how distance is measured, where a coin sinks, which errand is due, whether a good has been sold, and whether the book is full.

No test checks how the animation looks or how the coins sound. A tin of more than 35 coins is drawn smaller, which no page test reaches.

## Limits

- **"Promise for tonight" can be refused for a way that Grandmother missed.** Heng's favor is refused at dusk in night 7, though it can be done in a win.
- **A reload makes Grandmother forget a way that she had searched for.** She may not find it again from that turn. She still knows the plan that the night was dealt with, and a promise's.
- **With reduced motion, the game is silent,** even while the sound button shows it as on.
- **Saved promises that can't be read are set aside with no message.** Their nights open with no promise, and can take new ones. At the next promise, the old text is kept in the browser under `promises.unread`.
- **A refusal stays in the book until it's closed,** even if it's no longer true. So the book can go on saying that the night is over after it has been started again.

## The code

Start at site/src/rules/market.stet. The page changes the market only through `Market.play`, whose claims are spelled out in customs.stet.

| In site/src | What it has |
|-|-|
| rules/ | The game as plain functions, with all of the claims and Grandmother's search |
| words/ | What the sellers and Grandmother say, the endings, and the page's phrases |
| picture/ | The SVG scene |
| panel/ | The controls and dialogs |
| game, collected and promising | What's saved: each night's moves, the book with the endings, and the promises |
| draft, advice, playback and sound | The move that you're preparing, Grandmother's answer, and the coins in the air |
| commands and presses | What the buttons do, and how overlapping presses in the book are answered |
| tab_lock | The lock under which promises are saved |
| app | The layout and the keys |

| Elsewhere | What it has |
|-|-|
| .tests files | The tests of the file beside each. They share the steps in site/src/playing.tests and the moves in site/src/rules/samples.tests |
| test/ | Scripts that drive the built page in Chromium, for races between promises, drifting boats, the rings' styles and high contrast. They share test/support/ |
| slow/ | A program that rewrites site/src/rules/ways.txt, the chart of nights for "Promise it". Run it if the search changes |

The page uses Stet's look, icons, dialog, tabs, tooltips, shortcuts and extra/zoomable. It leaves out toasts, since what a seller says or refuses should stay on the screen until your next move.
