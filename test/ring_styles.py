#!/usr/bin/env python3
"""Reads the styles of the rings of reach, which a page test can't: a buyer's have her color, lie
under the coins and take no clicks, and yours fade for an errand and then come back."""
import sys

sys.dont_write_bytecode = True
from support.chromium import run
from support.tosses import faults_in

CHECKS = """
  function yourRingsOpacity() {
    const rings = find(".rings:not(.tinted)")
    for (const fade of rings.getAnimations()) fade.finish()
    return Number(getComputedStyle(rings).opacity)
  }

  function checkErrand(buyer) {
    const [dashed, solid] = [find(".tinted .reach"), find(".tinted .easy-reach")]
    const color = getComputedStyle(find(`.boat.of-${buyer} .gunwale`)).stroke
    for (const ring of [dashed, solid]) {
      const style = getComputedStyle(ring)
      const order = ring.compareDocumentPosition(find(".scene .coin"))
      expect(style.stroke == color, `a ring isn't in ${buyer}'s color`)
      expect((style.strokeDasharray == "none") == (ring == solid), "the wrong ring is dashed")
      expect(style.pointerEvents == "none", "a ring catches clicks")
      expect(order == Node.DOCUMENT_POSITION_FOLLOWING, "a ring is painted over a coin")
    }
    expect(0 < yourRingsOpacity() && yourRingsOpacity() < 0.5, "your rings haven't faded")
  }

  await tossToNoi()
  expect(yourRingsOpacity() == 1, "your rings faded for your own toss")
  await watchErrands(checkErrand, () => expect(yourRingsOpacity() == 1, "your rings stayed faded"))
"""

run(lambda browser, url: faults_in(browser, url, CHECKS))
