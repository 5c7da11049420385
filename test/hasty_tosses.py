#!/usr/bin/env python3
"""Tosses while the boats are still drifting. A page test never sees them under way, so this drives
Chromium itself, and stops the animations' clock, as if the player were infinitely quick. It also
reads the rings' styles, which a page test can't."""
import sys

sys.dont_write_bytecode = True
from support.chromium import call, evaluate, open_tab, run

PLAY = """(async () => {
  const find = selector => document.querySelector(selector)
  const pause = () => new Promise(resume => setTimeout(resume, 20))
  const button = label => [...document.querySelectorAll("button:enabled")]
    .find(it => it.textContent == label || it.ariaLabel == label)

  // Clicks, and returns at the page's next change, before any coin has had time to land.
  async function click(label) {
    while (!button(label)) await pause()
    await new Promise(resume => {
      new MutationObserver(resume).observe(find("main"), { subtree: true, childList: true })
      button(label).click()
    })
  }

  // This is 0 if the seller's float is in the middle of the ring, and 1 if it's on the line.
  function distanceOut(seller, ellipse) {
    const ring = ellipse.getBoundingClientRect()
    const float = find(`.boat.of-${seller} .float`).getBoundingClientRect()
    const across = (2 * (float.x - ring.x) + float.width) / ring.width - 1
    const down = (2 * (float.y - ring.y) + float.height) / ring.height - 1
    return Math.hypot(across, down)
  }

  const isInsideRing = seller => distanceOut(seller, find(".rings:not(.tinted) .reach")) <= 1

  function yourRingsOpacity() {
    const rings = find(".rings:not(.tinted)")
    for (const fade of rings.getAnimations()) fade.finish()
    return Number(getComputedStyle(rings).opacity)
  }

  const faults = []

  function checkErrand(buyer, seller) {
    const expect = (holds, fault) => holds || faults.push(`${fault} at ${find(".now b").textContent}`)
    const [dashed, solid] = [find(".tinted .reach"), find(".tinted .easy-reach")]
    const color = getComputedStyle(find(`.boat.of-${buyer} .gunwale`)).stroke
    for (const ring of [dashed, solid]) {
      const style = getComputedStyle(ring)
      const order = ring.compareDocumentPosition(find(".scene .coin"))
      expect(distanceOut(buyer, ring) < 0.01, `a ring isn't round ${buyer}`)
      expect(style.stroke == color, `a ring isn't in ${buyer}'s color`)
      expect((style.strokeDasharray == "none") == (ring == solid), "the wrong ring is dashed")
      expect(style.pointerEvents == "none", "a ring catches clicks")
      expect(order == Node.DOCUMENT_POSITION_FOLLOWING, "a ring is painted over a coin")
    }
    expect(distanceOut(seller, dashed) <= 1, `${seller} is outside ${buyer}'s rings`)
    expect(0 < yourRingsOpacity() && yourRingsOpacity() < 0.5, "your rings haven't faded")
  }

  for (const label of ["Wait", "Wait", "Wait", "Buy limes for 3", "Coin 1: 10", "Toss"]) {
    await click(label)
  }
  if (!find(".in-the-air")) faults.push("no coin was tossed to Noi")
  if (!isInsideRing("noi")) faults.push("a coin flew to Noi outside the ring")
  if (yourRingsOpacity() != 1) faults.push("your rings faded for your own toss")

  // Whenever a coin is in the air, every boat is on the side of the ring that the rules go by.
  while (button("Take back")) await click("Take back")
  const errands = [["somchai", "mali"], ["daeng", "noi"], ["heng", "noi"]]
  let tosses = 0
  while (!find("dialog")) {
    await click("Wait")
    if (!find(".in-the-air")) continue
    checkErrand(...errands[tosses % errands.length])
    tosses += 1
    for (const seller of ["noi", "daeng", "heng", "somchai", "mali", "lek"]) {
      if (isInsideRing(seller) != !find(`.boat.of-${seller}.range-too_far`)) {
        faults.push(`${seller} at ${find(".now b").textContent}`)
      }
    }
    await click("Skip")
    if (yourRingsOpacity() != 1) faults.push("your rings stayed faded")
  }
  if (tosses != 11) faults.push(`${tosses} turns had a toss`)

  return faults
})()"""


def play(browser, url):
    tab = open_tab(browser, url)
    call(browser, tab, "Animation.setPlaybackRate", playbackRate=0)
    return evaluate(browser, tab, PLAY)


run(play)
