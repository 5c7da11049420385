"""Plays night 1 with the animations' clock stopped, as if the player were infinitely quick, for
the scripts that look at the picture while a coin is in the air."""
from .chromium import call, evaluate, open_tab

HELPERS = """
  const find = selector => document.querySelector(selector)
  const pause = () => new Promise(resume => setTimeout(resume, 20))
  const button = label => [...document.querySelectorAll("button:enabled")]
    .find(it => it.textContent == label || it.ariaLabel == label)

  const faults = []
  const expect = (holds, fault) => holds || faults.push(`${fault} at ${find(".now b").textContent}`)

  // Clicks, and returns at the page's next change, before any coin has had time to land.
  async function click(label) {
    while (!button(label)) await pause()
    await new Promise(resume => {
      new MutationObserver(resume).observe(find("main"), { subtree: true, childList: true })
      button(label).click()
    })
  }

  // Tosses a 10 to Noi as she comes into reach, and leaves it in the air.
  async function tossToNoi() {
    for (const label of ["Wait", "Wait", "Wait", "Buy limes for 3", "Coin 1: 10", "Toss"]) {
      await click(label)
    }
    expect(find(".in-the-air"), "no coin was tossed to Noi")
  }

  // Goes back to dusk and waits until dawn. It calls `look` with each errand's first coin in the
  // air, and `lookAgain` once that toss has been skipped.
  async function watchErrands(look, lookAgain = () => {}) {
    while (button("Take back")) await click("Take back")
    const errands = [["somchai", "mali"], ["daeng", "noi"], ["heng", "noi"]]
    let tosses = 0
    while (!find("dialog")) {
      await click("Wait")
      if (!find(".in-the-air")) continue
      look(...errands[tosses % errands.length])
      tosses += 1
      await click("Skip")
      lookAgain()
    }
    expect(tosses == 11, `${tosses} turns had a toss`)
  }
"""


def faults_in(browser, url, checks):
    """Runs `checks`, which is JavaScript that uses the helpers, and returns what failed `expect`."""
    tab = open_tab(browser, url)
    call(browser, tab, "Animation.setPlaybackRate", playbackRate=0)
    return evaluate(browser, tab, f"(async () => {{ {HELPERS}; {checks}; return faults }})()")
