#!/usr/bin/env python3
"""Three windows press either button at once, on nights that are drawn to collide. Whatever the
order, the promises that stand are just those that were accepted, and no turn is erased."""
import random, sys

sys.dont_write_bytecode = True
from support.chromium import evaluate, run
from support.windows import (
    ELSEWHERE, PROMISED_ALREADY, TONIGHT, open_books, open_windows, press_together, promises_listed,
)

# Chromium tells a window of another's save within a few milliseconds, unless it's overloaded.
HEAR_LATE = """{
  const heard = new Map(Object.entries(localStorage))
  const { getItem, setItem } = Storage.prototype
  Storage.prototype.getItem = function (key) {
    return this == localStorage ? heard.get(key) ?? null : getItem.call(this, key)
  }
  Storage.prototype.setItem = function (key, value) {
    setItem.call(this, key, value)
    if (this == localStorage) heard.set(key, value)
  }
  addEventListener("storage", event => {
    if (!event.isTrusted) return
    event.stopImmediatePropagation()
    setTimeout(() => {
      heard.set(event.key, event.newValue)
      dispatchEvent(new StorageEvent("storage", event))
    }, 300)
  }, true)
}"""

# The window is kept busy up to the press, as if its search were a slow one.
PROMISE_SLOWLY = """void setTimeout(() => {
  for (const end = Date.now() + 3000; Date.now() < end;);
  button(".life.of-daeng", "Promise it").click()
})"""


def is_fair(nights, presses, answers, standing):
    accepted = [seller for (_, seller, _, _), answer in zip(presses, answers) if answer == "made"]
    return sorted(standing.values()) == sorted(accepted) and all(
        answer == "made" if label == ELSEWHERE
        else night in standing
        and answer == ("made" if standing[night] == seller else PROMISED_ALREADY)
        for night, (_, seller, label, _), answer in zip(nights, presses, answers)
    )


def overlap_presses(browser, url, windows):
    faults = []
    for whim in range(10):
        rng = random.Random(whim)
        nights = [rng.choice([12, 13, 13]) for _ in windows]
        presses = [
            (window, seller, rng.choice([TONIGHT, ELSEWHERE]), rng.choice([0, rng.randrange(150)]))
            for window, seller in zip(windows, rng.sample(["noi", "daeng", "mali", "lek"], 3))
        ]
        open_books(browser, url, windows, nights)
        for window in windows if whim % 2 else []:
            evaluate(browser, window, HEAR_LATE)
        answers = press_together(browser, presses)
        standing = promises_listed(browser, url, windows[0])
        if not is_fair(nights, presses, answers, standing):
            faults.append((whim, answers, standing))
    return faults


def begin_night_meanwhile(browser, url, windows):
    slow, quick, _ = windows
    open_books(browser, url, [slow, quick], [12, 13])
    evaluate(browser, slow, PROMISE_SLOWLY)
    evaluate(browser, quick, 'button(".book", "Close").click(); button(".buttons", "Wait").click()')
    evaluate(browser, slow, 'until(() => !find(".book"))')
    standing = promises_listed(browser, url, slow)
    begun = evaluate(browser, slow, 'find(".begun")?.textContent')
    end = (standing, begun)
    return [] if end == ({14: "daeng"}, "Nights that you’ve begun: 13") else [end]


def promise_without_lock(browser, url, windows):
    open_books(browser, url, windows[:1], [13])
    evaluate(browser, windows[0], 'indexedDB.open = () => { throw new DOMException("refused") }')
    answers = press_together(browser, [(windows[0], "noi", TONIGHT, 0)])
    end = (answers, promises_listed(browser, url, windows[0]))
    return [] if end == (["made"], {13: "noi"}) else [end]


def race(browser, url):
    windows = open_windows(browser, url, 3)
    trials = [overlap_presses, begin_night_meanwhile, promise_without_lock]
    return [fault for trial in trials for fault in trial(browser, url, windows)]


run(race)
