# The Coin With the Hole

You spent your grandmother's lucky coin on limes, and have one rainy night in a floating market to get it back as change. It's a puzzle of 18 turns, with six sellers, 9,999 nights and nine endings to collect.

The page is HTML and SVG, written in Stet. Stet's pages are experimental, and this one has been tried only in Chromium.

    stet run --watch    # serves the page, and prints its address
    stet test           # runs the tests, some of them in Chromium
    stet prove          # proves the claims
    stet release        # writes the site to site/dist

## Playing

Click a boat or a face to hail it. Choose something to buy, sell, break or ask, pick coins from your purse, and read what will come back before you toss. The lucky coin counts as a 2, and its holder gives her plain 2s first, so you have to draw those out.

Any turn can be taken back, and Grandmother will suggest a move if you ask. Her search isn't exhaustive, so once you've left her plan she may miss a win that exists. The browser keeps the endings that you've found, and the one night that you last played. A link such as `?night=42` deals the same night for anyone.

## The rules, and how they're kept

**No coin appears or vanishes.** It's proved that the tins, your purse and the canal bed always hold as many of each kind of coin as they did at dusk. That the picture draws them all, even in the middle of a toss, is tested.

**What falls short stays on the bed.** It's proved that a toss loses a coin exactly when it's long and has three or more, and that no turn removes or moves a sunken coin. Which tosses are long, and that it's the smallest coin that falls, are tested. A coin that's thrown counts as paid. If the lucky coin sinks, the night is lost.

**Change is given in the fewest coins.** It's proved that any change, to you or to another seller, is exact, and that no other handful from that tin has fewer coins. You're told that a seller can't make your change only if no handful would. Then there's no sale, except to Somchai, who lets Mali keep the difference.

**The lucky coin leaves a tin only as correct change.** This is proved, both for your moves and for the sellers' errands.

**Tosses are possible exactly within reach.** It's proved that every deal is between boats within reach, that your move is refused for distance exactly when the seller is beyond it, and that within it the exact price always buys what's in stock. That the ring on the screen is that reach is tested, by measuring the picture in Chromium for two boats through a whole night.

**Every night can be won.** This is checked each time that a night is dealt: a search proposes a plan, and the night is used only if replaying that plan wins. It's proved that no night can skip the check. If 60 deals all failed, a seed would get a spare night, which a test deals. None of the 9,999 seeds needed it in a one-off run of them all, which the tests don't repeat.

The rest is only tested: that the coin starts three boats away, the sellers' habits, the stories and endings, Grandmother's advice, saving, and the controls. No test checks how the animation looks or how the coins sound.

## The code

| In site/src | What it has |
|-|-|
| rules/ | The game as plain functions, with all of the claims. Start at market.stet |
| words/ | What the sellers say, the endings, and the page's phrases |
| picture/ | The SVG scene |
| panel/ | The controls and dialogs |
| game, draft, playback, advice and sound | The page's state, which commands.stet ties together |
| app.stet | The layout and the keys |

It uses Stet's look, icons, dialog, tabs, tooltips, shortcuts and extra/zoomable. It leaves out toasts, since what a seller says or refuses should stay on the screen until your next move.
