#!/usr/bin/env python3
"""Three windows press either button at once, on nights that are drawn to collide, and in every
other round they hear of each other's saves late. Whatever the order, the promises that stand are
just those that were accepted."""
import random, sys

sys.dont_write_bytecode = True
from support.chromium import evaluate, run
from support.windows import (
    ELSEWHERE, PROMISED_ALREADY, TONIGHT, open_books, open_windows, press_together, promises_listed,
)

# Chromium tells a window of another's save within a few milliseconds, unless it's overloaded.
HEAR_LATE = """{
  const heard = new Map(Object.entries(localStorage))
  const { getItem, setItem } = Storage.prototype
  Storage.prototype.getItem = function (key) {
    return this == localStorage ? heard.get(key) ?? null : getItem.call(this, key)
  }
  Storage.prototype.setItem = function (key, value) {
    setItem.call(this, key, value)
    if (this == localStorage) heard.set(key, value)
  }
  addEventListener("storage", event => {
    if (!event.isTrusted) return
    event.stopImmediatePropagation()
    setTimeout(() => {
      heard.set(event.key, event.newValue)
      dispatchEvent(new StorageEvent("storage", event))
    }, 300)
  }, true)
}"""


def is_fair(nights, presses, answers, standing):
    accepted = [seller for (_, seller, _, _), answer in zip(presses, answers) if answer == "made"]
    return sorted(standing.values()) == sorted(accepted) and all(
        answer == "made" if label == ELSEWHERE
        else night in standing
        and answer == ("made" if standing[night] == seller else PROMISED_ALREADY)
        for night, (_, seller, label, _), answer in zip(nights, presses, answers)
    )


def overlap_presses(browser, url):
    faults = []
    windows = open_windows(browser, url, 3)
    for whim in range(10):
        rng = random.Random(whim)
        nights = [rng.choice([12, 13, 13]) for _ in windows]
        presses = [
            (window, seller, rng.choice([TONIGHT, ELSEWHERE]), rng.choice([0, rng.randrange(150)]))
            for window, seller in zip(windows, rng.sample(["noi", "daeng", "mali", "lek"], 3))
        ]
        open_books(browser, url, windows, nights)
        for window in windows if whim % 2 else []:
            evaluate(browser, window, HEAR_LATE)
        answers = press_together(browser, presses)
        standing = promises_listed(browser, url, windows[0])
        if not is_fair(nights, presses, answers, standing):
            faults.append((whim, answers, standing))
    return faults


run(overlap_presses)
