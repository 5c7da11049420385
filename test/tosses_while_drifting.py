#!/usr/bin/env python3
"""The picture takes a second to drift to its new places after a turn, and a toss has to cut that
short. A page test never sees the boats under way, so this tosses before they've moved at all, and
measures where the boats and the rings are."""
import sys

sys.dont_write_bytecode = True
from support.chromium import run
from support.tosses import faults_in

CHECKS = """
  // This is 0 if the seller's float is in the middle of the ring, and 1 if it's on the line.
  function distanceOut(seller, ellipse) {
    const ring = ellipse.getBoundingClientRect()
    const float = find(`.boat.of-${seller} .float`).getBoundingClientRect()
    const across = (2 * (float.x - ring.x) + float.width) / ring.width - 1
    const down = (2 * (float.y - ring.y) + float.height) / ring.height - 1
    return Math.hypot(across, down)
  }

  const isInsideRing = seller => distanceOut(seller, find(".rings:not(.tinted) .reach")) <= 1

  await tossToNoi()
  expect(isInsideRing("noi"), "a coin flew to Noi outside the ring")

  await watchErrands((buyer, seller) => {
    const [dashed, solid] = [find(".tinted .reach"), find(".tinted .easy-reach")]
    for (const ring of [dashed, solid]) {
      expect(distanceOut(buyer, ring) < 0.01, `a ring isn't round ${buyer}`)
    }
    expect(distanceOut(seller, dashed) <= 1, `${seller} is outside ${buyer}'s rings`)

    // Every boat is on the side of your ring that the rules go by.
    for (const boat of ["noi", "daeng", "heng", "somchai", "mali", "lek"]) {
      const isInReach = !find(`.boat.of-${boat}.range-too_far`)
      expect(isInsideRing(boat) == isInReach, `${boat} is on the wrong side of your ring`)
    }
  })
"""

run(lambda browser, url: faults_in(browser, url, CHECKS))
