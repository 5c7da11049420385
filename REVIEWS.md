# Reviews

## 2027-01-08, at 9f17614

I tried the built page in Chromium, and looked hardest at promises.

- In 87 nights I made up to seven random deals, checked the change and the coins against a separate model, and promised a favor for tonight. No promise took a turn, moved a coin or changed the diary. Following Grandmother earned the page in all 85 that were accepted, in 10 of them by going back to dusk.
- I timed "Promise for tonight" in the 14 slowest positions that I found with a full purse, in some 2,000 nights. The slowest answer took 0.9 s. I had no real phone.
- The keyboard, a held Enter, a 320-pixel screen, odd night numbers, full storage, a frozen tab and a tab brought back by Back all behaved.

### Bugs

Each starts from a book with all 30 confidences and no last pages: `localStorage.book = '{"told":[6,6,6,3,6,3]}'`.

**1. A promise that was accepted can be replaced or lost by another window's.** The README named this gap, but the ticket's "Must hold" rules it out. It takes close timing, so I pressed the buttons by timers, with nothing slowed down.

- Input: open the book in two windows, on nights 13 and 12. In night 13 press Noi's "Promise for tonight". Up to 100 ms later, press Daeng's "Promise it" in night 12.
- Right: a night's promise "is never replaced, from this tab or another". Either Noi gets night 13 and Daeng gets 14, or Daeng gets 13 and Noi's is refused.
- Seen: both books closed as if the promise was made, and both windows showed night 13 with "Promised: a mango for Madam Daeng". Noi's was gone, with no message. That happened in 5 of 6 tries, and in none with the presses 120 ms or more apart.
- The presses can be further apart, and for different nights. In night 1834, buy a coffee with a 10 and dumplings with a 5, and press Heng's "Promise for tonight". Then press Daeng's "Promise it" in night 12. Both promises should stand. With 660 ms between the presses Heng's was lost, and with 690 ms Daeng's was, again with no message. The 17 other gaps that I tried, from 450 to 990 ms, kept both.

**2. The book goes on saying that the night is over after it has been started again.** This is minor, and nothing is lost.

- Input: in night 13, buy a pineapple with a 5 and a 2, sell it, buy limes with a 10, and make the winning move that Grandmother suggests. While its coins are in the air, press Book and then Lek's "Promise for tonight", which is rightly refused. When the ending opens over the book, press "Try this night again".
- Right: it's 9:00 pm and the night isn't over, so the book shouldn't say that it is.
- Seen: the book is still open, with "The night is over, so it’s too late to promise this for tonight." beside Lek's favor.

### For the owner to decide

- **Should "Promise for tonight" refuse a favor just because Grandmother finds no way?** The README says that she can miss one, and most of these refusals are misses. At dusk in nights 1 to 300, 38 of the 1,800 favors are refused, and at least 26 of those can be done in a win. In night 7, Heng's is refused with "Grandmother sees no way to do this favor and win tonight, even from dusk." Buy a candle with a 2 and two 1s, and it's accepted. Take that back and follow her from dusk, and she wins with the candle sold.
- **Should the page say when it can't read its saved promises?** With that text cut short by hand, night 13 opened with no promise and no message, and took a new one. The old text was kept under `promises.unread`. I found no way for play to cause this.
