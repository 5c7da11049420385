#!/usr/bin/env python3
"""Promises one night from two tabs at once. Chromium tells a tab of another's save only when it's
idle, which it isn't during a search, and a page test can't overlap two tabs in that way."""
import sys

sys.dont_write_bytecode = True
from support.chromium import evaluate, open_tab, run

OPEN_BOOK = """(async () => {
  window.find = selector => document.querySelector(selector)
  window.until = async holds => {
    while (!holds()) await new Promise(resume => setTimeout(resume, 20))
  }
  const button = (place, label) =>
    [...document.querySelectorAll(`${place} button`)].find(it => it.textContent == label)
  window.promise = seller => button(`.life.of-${seller}`, "Promise for tonight").click()

  await until(() => button("header", "Book"))
  button("header", "Book").click()
  await until(() => find(".promise-buttons"))
})()"""

# The tab is kept busy up to the press, as if its search were a slow one.
PROMISE_SLOWLY = """void setTimeout(() => {
  for (const end = Date.now() + 3000; Date.now() < end;);
  promise("daeng")
})"""

ANSWER = """until(() => find(".promised") && (!find(".book") || find(".hitch")))
  .then(() => find(".hitch")?.textContent ?? "made")"""


def race(browser, url):
    evaluate(browser, open_tab(browser, url), """localStorage.book = '{"told":[6,6,6,3,6,3]}'""")
    quick, slow = tabs = [open_tab(browser, f"{url}?night=13") for _ in range(2)]
    for tab in tabs:
        evaluate(browser, tab, OPEN_BOOK)
    evaluate(browser, slow, PROMISE_SLOWLY)
    evaluate(browser, quick, 'promise("noi")')
    answers = [evaluate(browser, tab, ANSWER) for tab in tabs]
    shown = [evaluate(browser, tab, 'find(".promised").textContent') for tab in tabs]

    # Whichever tab saved first, its promise stands and the other is refused.
    refused = "Tonight has a promise already."
    fair_ends = [
        (["made", refused], ["Promised: a pineapple for Auntie Noi"] * 2),
        ([refused, "made"], ["Promised: a mango for Madam Daeng"] * 2),
    ]
    return [] if (answers, shown) in fair_ends else [answers, shown]


run(race)
