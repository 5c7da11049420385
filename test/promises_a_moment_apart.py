#!/usr/bin/env python3
"""Presses a promise in each of two windows, a moment apart, and reads what stands after a reload."""
import sys

sys.dont_write_bytecode = True
from support.chromium import run
from support.windows import (
    ELSEWHERE, PROMISED_ALREADY, TONIGHT, open_books, open_windows, press_together, promises_listed,
)

MADE = ["made", "made"]

# Heng's search takes over half a second here, so presses that are far apart can still collide.
SLOW_NIGHT = {
    "seed": 1834,
    "moves": [{"buy": ["coffee", {"tens": 1}]}, {"buy": ["dumplings", {"fives": 1}]}],
}

# The first window's night and press, the gaps before Daeng's "Promise it", and the fair ends.
RACES = [
    (13, "noi", TONIGHT, range(0, 101, 20), [
        (MADE, {13: "noi", 14: "daeng"}),
        ([PROMISED_ALREADY, "made"], {13: "daeng"}),
    ]),
    (20, "noi", ELSEWHERE, range(0, 101, 20), [(MADE, {13: "daeng", 21: "noi"})]),
    (1834, "heng", TONIGHT, [620, 660], [(MADE, {13: "daeng", 1834: "heng"})]),
]


def race(browser, url):
    faults = []
    first, second = windows = open_windows(browser, url, 2)
    for night, seller, label, gaps, fair_ends in RACES:
        for gap in gaps:
            open_books(browser, url, windows, [night, 12], SLOW_NIGHT)
            presses = [(first, seller, label, 0), (second, "daeng", ELSEWHERE, gap)]
            end = (press_together(browser, presses), promises_listed(browser, url, first))
            if end not in fair_ends:
                faults.append((night, gap, end))
    return faults


run(race)
