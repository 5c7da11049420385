# The Coin With the Hole

You spent your grandmother's lucky coin on limes, and have one rainy night in a floating market to get it back as change. It's a puzzle of 18 turns, with six sellers, 9,999 nights and ten endings to collect.

The page is HTML and SVG, written in Stet. Stet's pages are experimental, and this one has been tried only in Chromium.

    stet run --watch       # serves the page, and prints its address
    stet test --scripts    # runs the tests, with Chromium and Python, in ten minutes or so
    stet prove             # proves the claims
    stet release           # writes the site to site/dist

## Playing

Click a boat or a face to hail it. Choose something to buy, sell, break or ask, pick coins from your purse, and read what will come back before you toss. The lucky coin counts as a 2, and its holder gives her plain 2s first, so you have to draw those out. Press the clock to read the rain and the errands, hour by hour.

What a seller answers about the candles goes by the night as it stood when you asked, before that turn's errand: whether Somchai had bought a lantern, and whether he had paid just a candle's price. All 24 answers are tested against the market on generated nights.

Any turn can be taken back, with no redo, and Grandmother will suggest a move if you ask. Before she gives up she tries every move for three turns, and then only the likeliest lines, so she may miss a win that's further off. If she sees no way with more than three turns left, she says to wait a turn and ask again, or to take turns back. With three or fewer, she says only to take them back. The browser keeps the endings that you've found, and your turns in every night that you've played, which all of its tabs share. A link such as `?night=42` deals the same night for anyone. The buttons of "Choose a night" keep their places whatever is picked or typed, which Chromium measures in eight sizes of window.

## Grandmother's book

**Lives carry on.** A night picks up from the book as it stood at that night's first turn, and afresh if it's started over or taken back to dusk. Each purchase tells the seller's next confidence. After the last come three lines of small talk, whose rotation also carries on from night to night. When a move ends the night, won or lost, the book keeps the furthest that each seller has got.

**Favors.** Once the book has all of a seller's confidences, counting that night's, a win in which you made the sale that she'd like earns her last page. The win that earns the sixth page brings the tenth ending. A page is earned once, so if you take that win back and make it again, the book still has the page and the ending doesn't announce it again.

**Promises.** "Promise it" opens a night that can be won with the favor done. It looks from the night after this one, wraps after 9,999, and comes to this one last. It passes over nights that are begun or promised, even by another window while it was looking, or where no way is found.

"Promise for tonight" makes the promise for the night that's open, and closes the book. It takes no turn, moves no coin and leaves the diary as it was, and a sale that's been made already counts. It's refused, with the reason beside the favor, if the night is over, if it has a promise already, or if no way is found to win it with the favor done. A way from dusk is enough, so a promise that's made late may take starting over to keep.

However presses overlap, in one window or several, each promise stands or is refused with its reason in the open book. A night has one promise at most, which stays with it for good and changes no rule of play. There Grandmother suggests moves that keep it, and says so if she sees only a way to the coin. "Choose a night" lists the nights with a promise in order of number, begun or not.

The browser keeps the book and the promises, and all of its tabs share them. A save from before the book has an empty one, which is what its nights picked up from. The rules below say how the book, the diary and a promise are kept true.

## The rules, and how they're kept

The page changes the market only through `Market.play`, and what's proved of a turn is claimed there.

**No coin appears or vanishes.** It's proved that the tins, your purse and the canal bed always hold as many of each kind of coin as they did at dusk, and that a turn changes them, kind by kind, by just the tosses that it reports. The stalls and your basket change by just what you bought or sold. The picture is only tested: over several whole nights it has every kind in full, even in the middle of a toss, and each coin ends where the rules put it.

**Every coin can be seen.** This is only tested. Chromium measures that no coin at rest is cut off, or under another coin, a tin or a button, in five sizes of window. That's done for a bed with sunken coins, and for each turn of two nights that fill a tin with 35 and 26 coins. A tin of more than 35 is drawn smaller, which no page test reaches. A night is proved to have at most 54 coins, and the bed is tested to have room for them all.

Keeping the coins large has a limit: from 15 coins on, a tin may cover the name and the float of a boat that's out of your reach. The same tests measure that it covers no float within your reach.

**A high-contrast theme shows the offers and the strip.** With forced colors, the chosen offer takes the theme's highlight, every errand's dot has one color, and a long toss's ring in the strip is dashed. This is only tested: test/forced_colors.py reads the pixels of the words and the strip over eight turns of one night, in Chromium's emulated light and dark themes.

**What falls short stays on the bed.** It's proved that a toss loses a coin exactly when it's beyond the easy reach and has three or more, that the coin is its smallest, and that no turn removes or moves a sunken coin. A coin that's thrown counts as paid, so it's proved that your purse changes by just the price or the offer, less what falls short on its way to you. If the lucky coin sinks, the night is lost.

**Change is given in the fewest coins.** It's proved that any change, to you or to another seller, is exact, and that no other handful from that tin has fewer coins. What you're paid for a sale is the fewest that leave out the lucky coin. When a move is refused, the reason is proved to be true, so you're told that a seller can't count something out only if no such handful would do. Putting a refusal into words is only tested.

**Only Somchai overpays.** It's proved that the errand that's due is run exactly when the night goes on, the buyer is within reach and has the money, and, for Somchai, he hasn't yet paid just a candle's price. The buyer pays by habit: Daeng with her largest coin if that's enough, and otherwise as near to the price as can be. Only if no handful makes the change does Somchai let Mali keep it, or anyone else go without.

**Errands don't use up stock.** A stall counts only what its seller has to spare for you, from "3 to spare" down to "0 to spare". After that she "has no more to spare", and still sells to the other boats. It's proved that only your purchases lower the count. The words are only tested, for every good at every count.

**The lucky coin leaves a tin only as correct change.** This is proved, both for your moves and for the sellers' errands, and so is that only a purchase brings it home.

**Tosses are possible exactly within reach.** It's proved that every toss is between boats within reach, and that until the night ends, your move is refused for distance exactly when the seller is beyond it. Within reach, it's proved that you can always ask, and can make just these deals:

- buy what's in stock, with any coins of yours that cover the price with none to spare, if some handful makes the change
- sell what's in your basket, if some handful of the buyer's plain coins makes the offer
- break a seller's 5, 10 or 20, with any smaller coins of yours that come to the same

That the rings on the screen are that reach is tested, by measuring all six boats in Chromium through two nights. Those have a boat at every place in every rain, and the window goes through five sizes. After a turn, the picture takes a second to drift to its new places. A toss cuts that short, which test/hasty_tosses.py measures.

**The sellers' reach is shown too.** While an errand's coins are in the air, both ways, the buyer has a dashed ring and a solid ring in her color, and yours fade. Hers are the same size as yours and mean the same. They never cover a coin or catch a click, and they go when the last coin lands or the toss is cut short. Wherever the strip or Hour by hour says that an errand is due, it adds whether that's by an easy toss, by a long toss or out of reach. After the hour when Somchai pays just a candle's price, no hour has his dot or says that he's due, whether it's past or still to come. That's only tested.

It's proved that an errand is run at the range that's worked out for its hour: out of reach no coin is tossed, an easy toss loses none, and a long one loses a coin from three or more. That the strip gives each hour's range in the right words is only tested, on generated nights. The rings are only tested too: Chromium measures every toss of two nights, in which you and each buyer make both easy and long ones. test/hasty_tosses.py checks their color, that they lie under the coins and take no clicks, and that yours fade and come back.

**Every night can be won.** This is checked each time that a night is dealt: a search proposes a plan, and the night is used only if replaying that plan wins. So it's proved that any night that's dealt starts with the one lucky coin in Noi's tin, and has a plan whose moves are all allowed and bring it home. That the dealing finds such a night is tested, for all 9,999 seeds, along with the coin's being three boats away. If 60 deals all failed, a seed would get a spare night, and none does. That test also fails if any seed's night changes, since links and saves rely on it. It runs the rules as native code. To run it on the page's JavaScript, which takes some three minutes, use `stet test site/src/rules/night.tests --js`.

**A promised night can be won with its favor done.** This is checked each time that a promise is made, by replaying its plan. So it's proved, for both buttons, that the plan starts at dusk, makes only allowed moves, makes the sale and brings the coin home. If you promise partway through a night, keeping it may take starting over. "Promise it" is also proved to pass over the nights that it's told are begun or promised.

The rest is only tested: listing those nights, finding a way at all, taking the first night in order, going on from your turns where that's possible, and Grandmother's keeping to the plan.

For "Promise it", the search finds a way on 75% to 92% of nights, depending on the favor. rules/ways.txt charts which, so a promise takes one search however many nights are taken, and another only if a second window takes its night meanwhile. A search is at most a quarter of a second, as measured by hand in Chromium with some 7,500 nights begun. A test compares 99 nights of the chart with the search, and slow/chart_ways.stet says how to write it again if the search changes. A stale chart could pass over a night, but couldn't promise a bad one.

"Promise for tonight" has one night to try, so it looks harder, first from this turn and then from dusk. At dusk it finds a way on 96% to 99% of nights, depending on the favor. A refusal doesn't mean that there's no way. At dusk in nights 1 to 300, at least 26 of the 38 favors that it refused could have been done. One that's refused now may be accepted a turn later. The slowest refusals of all 9,999 nights, one turn in, took under a second, as measured by hand in Chromium.

**A promise that was accepted is never lost or replaced by another window's.** It's proved that a promise is added exactly when that night has none, and that no other promise changes. That each window adds to the newest promises is only tested. They save one at a time, under the lock in tab_lock.stet, and each waits until it has heard of the save before. The three scripts about promises in test/ press both buttons in up to three windows of Chromium, some of which are busy or hear late, and check that just the accepted promises stand.

The list for "Choose a night" is proved to have each promise once, in order of number. The reasons for refusing a promise are only tested, and so is that promising for tonight takes no turn, moves no coin and leaves the diary alone.

**The book never loses anything, skips a confidence, or has a page that wasn't earned.** It's proved that no change to the book lowers a count or removes a last page, and that when a night is written into the book:

- each seller's count becomes the book's or the night's, whichever is further on, and grows by no more than that night's purchases from her
- her last page is added exactly when the night is won, the sale was made and all of her confidences are in
- just the new pages are noted for the ending, with the tenth ending if they fill the book

Counting the purchases is only tested, against a plain list of the lines told. So is writing a night in at just the move that ends it.

**What a diary says of a turn never changes while that turn stands.** A turn's passage is worked out from the turns up to that one, and from where the night picked up. It's proved that beginning a night sets that place for it alone, and that ending a night never moves it, for any night. That it's set at a first turn and at no other is only tested, with two tabs and with an old save.

**Saving.** The rules for promises, the book and the diary rely on the browser's storage, which no proof covers. If it's full, the page says so and plays on, and a reload loses what wasn't saved. Only promises are saved under a lock, so if two tabs save turns, the book or endings within a few milliseconds of each other, one save can be lost with no message. The same goes for promises in a browser that refuses IndexedDB, or beside a tab that still runs a page from before the lock. A window waits a second or so to hear of the last promise, and then takes it that the storage was cleared or full, and goes on.

**Where the proofs stop.** They cover calls that return, so they don't rule out a panic, though every deal is proved to toss only coins that its tins have. They say nothing of handfuls so large that their worth overflows. The claims share with the code the tables of prices, goods, rain, favors and confidences, where the boats are, how distance is measured, where a coin sinks, which errand is due, whether a good has been sold, and whether the book is full, so those are only tested.

It's proved that recording one night's turns leaves the other nights' alone. Keeping them in the browser is only tested, and so are the stories and endings, Grandmother's advice, and the controls. No test checks how the animation looks or how the coins sound.

## Limits

- **"Promise for tonight" can be refused for a way that Grandmother missed.** Heng's favor is refused at dusk in night 7, though it can be done in a win.
- **A reload makes Grandmother forget a way that she had searched for.** She may not find it again from that turn. She still knows the plan that the night was dealt with, and a promise's.
- **With reduced motion, the game is silent,** even while the sound button shows it as on.
- **Saved promises that can't be read are set aside with no message.** Their nights open with no promise, and can take new ones. At the next promise, the old text is kept in the browser under `promises.unread`.
- **A refusal stays in the book until it's closed,** even if it's no longer true. So the book can go on saying that the night is over after it has been started again.

## The code

| In site/src | What it has |
|-|-|
| rules/ | The game as plain functions, with all of the claims. Start at market.stet, whose claims are spelled out in customs.stet. What outlasts a night is in progress, book and promises |
| words/ | What the sellers say, the endings, and the page's phrases |
| picture/ | The SVG scene |
| panel/ | The controls and dialogs |
| game, draft, playback, advice and sound | The page's state, which commands.stet ties together |
| tab_lock.stet | The lock under which promises are saved |
| app.stet | The layout and the keys |

It uses Stet's look, icons, dialog, tabs, tooltips, shortcuts and extra/zoomable. It leaves out toasts, since what a seller says or refuses should stay on the screen until your next move.
