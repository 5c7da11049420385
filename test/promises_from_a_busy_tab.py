#!/usr/bin/env python3
"""One tab is busy up to its press, while another takes the night that it wants. Chromium tells a
tab of another's save only when it's idle, which it isn't during a search, and a page test can't
overlap two tabs in that way."""
import sys

sys.dont_write_bytecode = True
from support.chromium import evaluate, open_tab, run
from support.windows import (
    ELSEWHERE, PROMISED_ALREADY, TONIGHT, answer_to, open_books, open_windows, press,
    promises_listed,
)

SLOW_SEARCH_MS = 3000


def promise_night_meanwhile(browser, url):
    quick, slow = tabs = [open_tab(browser, url) for _ in range(2)]
    open_books(browser, url, tabs, [13, 13])
    press(browser, slow, "daeng", TONIGHT, busy_for=SLOW_SEARCH_MS)
    press(browser, quick, "noi", TONIGHT)
    answers = [answer_to(browser, quick, "noi"), answer_to(browser, slow, "daeng")]
    shown = [evaluate(browser, tab, 'until(() => find(".promised")?.textContent)') for tab in tabs]

    # Whichever tab saved first, its promise stands and the other is refused.
    fair_ends = [
        (["made", PROMISED_ALREADY], ["Promised: a pineapple for Auntie Noi"] * 2),
        ([PROMISED_ALREADY, "made"], ["Promised: a mango for Madam Daeng"] * 2),
    ]
    return [] if (answers, shown) in fair_ends else [(answers, shown)]


def begin_night_meanwhile(browser, url):
    """The night that's begun is passed over, and its turn isn't erased."""
    slow, quick = windows = open_windows(browser, url, 2)
    open_books(browser, url, windows, [12, 13])
    press(browser, slow, "daeng", ELSEWHERE, busy_for=SLOW_SEARCH_MS)
    evaluate(browser, quick, 'button(".book", "Close").click(); button(".buttons", "Wait").click()')
    answer = answer_to(browser, slow, "daeng")
    standing = promises_listed(browser, url, slow)
    begun = evaluate(browser, slow, 'find(".begun")?.textContent')
    end = (answer, standing, begun)
    return [] if end == ("made", {14: "daeng"}, "Nights that you’ve begun: 13") else [end]


def race(browser, url):
    return promise_night_meanwhile(browser, url) + begin_night_meanwhile(browser, url)


run(race)
