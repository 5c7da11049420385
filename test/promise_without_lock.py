#!/usr/bin/env python3
"""A promise is still saved in a browser that refuses IndexedDB, where there's no lock to take."""
import sys

sys.dont_write_bytecode = True
from support.chromium import evaluate, run
from support.windows import TONIGHT, open_books, open_windows, press_together, promises_listed


def promise_without_lock(browser, url):
    [window] = open_windows(browser, url, 1)
    open_books(browser, url, [window], [13])
    evaluate(browser, window, 'indexedDB.open = () => { throw new DOMException("refused") }')
    answers = press_together(browser, [(window, "noi", TONIGHT, 0)])
    end = (answers, promises_listed(browser, url, window))
    return [] if end == (["made"], {13: "noi"}) else [end]


run(promise_without_lock)
