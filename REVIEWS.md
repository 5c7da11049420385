# Reviews

## 2027-01-08, at 9f17614

I tried the built page in Chromium, and looked hardest at promises.

- In 87 nights I made up to seven random deals, checked the change and the coins against a separate model, and promised a favor for tonight. No promise took a turn, moved a coin or changed the diary. Following Grandmother earned the page in all 85 that were accepted, in 10 of them by going back to dusk.
- I timed "Promise for tonight" in the 14 slowest positions that I found with a full purse, in some 2,000 nights. The slowest answer took 0.9 s. I had no real phone.
- The keyboard, a held Enter, a 320-pixel screen, odd night numbers, full storage, a frozen tab and a tab brought back by Back all behaved.

### Bugs

Each starts from a book with all 30 confidences and no last pages: `localStorage.book = '{"told":[6,6,6,3,6,3]}'`.

**1. A promise that was accepted can be replaced or lost by another window's.** The README named this gap, but the ticket's "Must hold" rules it out. It takes close timing, so I pressed the buttons by timers, with nothing slowed down.

- Input: open the book in two windows, on nights 13 and 12. In night 13 press Noi's "Promise for tonight". Up to 100 ms later, press Daeng's "Promise it" in night 12.
- Right: a night's promise "is never replaced, from this tab or another". Either Noi gets night 13 and Daeng gets 14, or Daeng gets 13 and Noi's is refused.
- Seen: both books closed as if the promise was made, and both windows showed night 13 with "Promised: a mango for Madam Daeng". Noi's was gone, with no message. That happened in 5 of 6 tries, and in none with the presses 120 ms or more apart.
- The presses can be further apart, and for different nights. In night 1834, buy a coffee with a 10 and dumplings with a 5, and press Heng's "Promise for tonight". Then press Daeng's "Promise it" in night 12. Both promises should stand. With 660 ms between the presses Heng's was lost, and with 690 ms Daeng's was, again with no message. The 17 other gaps that I tried, from 450 to 990 ms, kept both.

**2. The book goes on saying that the night is over after it has been started again.** This is minor, and nothing is lost.

- Input: in night 13, buy a pineapple with a 5 and a 2, sell it, buy limes with a 10, and make the winning move that Grandmother suggests. While its coins are in the air, press Book and then Lek's "Promise for tonight", which is rightly refused. When the ending opens over the book, press "Try this night again".
- Right: it's 9:00 pm and the night isn't over, so the book shouldn't say that it is.
- Seen: the book is still open, with "The night is over, so it’s too late to promise this for tonight." beside Lek's favor.

### For the owner to decide

- **Should "Promise for tonight" refuse a favor just because Grandmother finds no way?** The README says that she can miss one, and most of these refusals are misses. At dusk in nights 1 to 300, 38 of the 1,800 favors are refused, and at least 26 of those can be done in a win. In night 7, Heng's is refused with "Grandmother sees no way to do this favor and win tonight, even from dusk." Buy a candle with a 2 and two 1s, and it's accepted. Take that back and follow her from dusk, and she wins with the candle sold.
- **Should the page say when it can't read its saved promises?** With that text cut short by hand, night 13 opened with no promise and no message, and took a new one. The old text was kept under `promises.unread`. I found no way for play to cause this.

## 2027-01-08, at 5fb41ea

I tried the released page in Chromium, and looked where the review above didn't: at ordinary play, the controls, Grandmother's advice, old saves and the browser's settings. The code hasn't changed since that review, and I didn't try its bugs again.

- I made some 3,900 random presses and reloads, in three tabs by turns. The picture always had all of its coins, and the page gave no error. No other night's turns changed, no night's place in the book moved while its turns stood, and the book and the promises lost nothing.
- Saves that I made by playing three earlier versions (ac2cb99, 801511f and 11bf50f) carried on, with the same diary and promise.
- These all behaved: serving the site from a subfolder, hailing boats by mouse and by touch, double clicks on Skip and on the ending's buttons, keys behind a dialog, text at twice the size, and storage that's blocked, or cleared during a toss. I had no real phone or other browser.

### Bugs

All three are small. I found none in the rules of play.

**1. Pressing "Pick for me" again can press another button, which may erase a night.**

- Input: in a window of 1280 by 800, wait once in night 13. Press "Night 13", press "Pick for me", and click again without moving the mouse.
- Right: another night is picked, and nothing else happens.
- Seen: "Cancel" had moved under the pointer, so the dialog closed. It did the same at 1920 by 1080 and at 390 by 844.
- The worse case is rare, since the pick has to be a night that's begun. I saved three waits in each of nights 2 to 41, opened night 1, and kept clicking "Pick for me". The 163rd click picked night 24, and "Start over" took that button's place. The next click erased night 24's turns, with no question and no way to get them back.

**2. In a high-contrast theme, the chosen offer loses its name, and the strip loses its marks.**

- Input: with `forced-colors: active`, which I emulated in light and in dark, open a night and choose Noi's limes.
- Right: the button still reads "Limes". The strip still marks the hour, and has "a dot for each errand", as How to play says.
- Seen: "Limes" is white on white, or black on black, though its price shows. The strip has no dots, and no box round the current hour. The game can still be played.

**3. An errand that Somchai has given up comes back once its hour has passed.**

- Input: in night 1, buy a coffee with a 10, wait eight times, and break Somchai's 5, which fixes his change. Wait six times, and read the strip's 4:30 am after each.
- Right: it never says that he's due then. He has stopped coming, and the diary for 4:30 am has "Somchai doesn’t call on Mali."
- Seen: up to 4:30 am it has no errand. At 5:00 am it reads "4:30 am. Drizzle. Somchai is due to buy a candle, by an easy toss."

### For the owner to decide

- **Should Grandmother say "Take back a turn or two" when waiting would do?** The README says that she may miss a win. After one to six random turns in each of nights 1 to 1,200, she gave up in 139. In 70 of those I waited, followed her, and won. In night 90, wait once, and she gives up. Wait three times more, and she leads you to the coin. A player who believes her takes back good turns, and there's no redo.
- **Should she remember her way after a reload?** In night 153, wait three times, buy limes with a 10, and make the move that she suggests. She then says "It could be home in 11 turns." Reload, and at the same turn she says "I can’t see a way from here." A reload at some turn would do that in 22 of the 990 positions above where she had to search for her way, and found one.
- **Should reduced motion also turn off the sound?** In night 8, wait twice. That plays five notes, but none with reduced motion on, though the button still offers "Turn sound off". Neither the README nor How to play says so.
