#!/usr/bin/env python3
"""Reads the page's pixels in a light and a dark high-contrast theme, which a page test can't set.
Chromium emulates both, and the words and the strip are read over eight turns of night 1."""
import sys

sys.dont_write_bytecode = True
from support.chromium import call, evaluate, open_tab, run

EYES = """
  window.all = selector => [...document.querySelectorAll(selector)]
  window.settle = async () => {
    for (let frame = 0; frame < 3; frame++) await new Promise(done => requestAnimationFrame(done))
  }

  window.look_at = async png => {
    const bitmap = await createImageBitmap(new Blob([Uint8Array.fromBase64(png)]))
    window.pen = new OffscreenCanvas(bitmap.width, bitmap.height).getContext("2d")
    pen.drawImage(bitmap, 0, 0)
  }

  // Each pixel's luminance, plus the 0.05 that WCAG adds before it takes a ratio.
  window.lights = ({ x, y, width, height }) => {
    const { data } = pen.getImageData(...[x, y, width, height].map(n => Math.round(2 * n)))
    const linear = i => (data[i] / 255) ** 2.2
    return Array.from({ length: data.length / 4 }, (_, n) =>
      0.2126 * linear(4 * n) + 0.7152 * linear(4 * n + 1) + 0.0722 * linear(4 * n + 2) + 0.05)
  }

  window.contrast = box =>
    lights(box).reduce((a, b) => Math.max(a, b)) / lights(box).reduce((a, b) => Math.min(a, b))

  window.is_readable = text => {
    const range = new Range()
    range.selectNode(text)
    return [...range.getClientRects()].every(box => box.width < 5 || contrast(box) >= 4.5)
  }

  window.is_drawn = mark => {
    const { x, y, width, height } = mark.getBoundingClientRect()
    return contrast({ x: x - 1, y: y - 1, width: width + 2, height: height + 2 }) >= 3
  }

  window.is_boxed = hour => {
    const { x, y, width } = hour.getBoundingClientRect()
    return contrast({ x: x + width / 2, y: y - 3, width: 1, height: 5 }) >= 3
  }

  // The share of a ring's square that stands out from its corner.
  window.ink = ring => {
    const [paper, ...rest] = lights(ring.getBoundingClientRect())
    return rest.filter(light => Math.max(light / paper, paper / light) >= 3).length / rest.length
  }
"""

FIRST_SCREEN = """({
  limes: is_readable(all(".ware > span")[0].firstChild),
  dots: all(".hours .errand").filter(is_drawn).length,
  boxed: all(".hours li").filter(is_boxed).map(hour => hour.ariaLabel.split(".")[0]),
  rings_differ: Math.abs(ink(all(".hours .ring")[0]) - ink(all(".hours .ring")[1])) > 0.2,
})"""

# Names whatever can't be made out. The picture keeps its own colors, and what's disabled or past is
# meant to be faint.
HIDDEN = """[
  ...all("main :not(.stage *, svg *, :disabled, .sr-only)")
    .flatMap(element => [...element.childNodes])
    .filter(node => node.nodeType == Node.TEXT_NODE && node.data.trim() && !is_readable(node))
    .map(text => text.data),
  ...all(".hours li:not(.past) .marks > *").filter(it => !is_drawn(it)).map(it => it.className),
  ...all(".hours li").filter(it => is_boxed(it) != it.matches(".current")).map(_ => "the hour"),
  ...all(".range-easy .ring")
    .filter(easy => all(".range-long .ring").some(long => Math.abs(ink(easy) - ink(long)) <= 0.2))
    .map(_ => "the range"),
]"""


def open_in_theme(browser, url, scheme):
    tab = open_tab(browser, url)
    call(browser, tab, "Emulation.setDeviceMetricsOverride",
         width=1280, height=800, deviceScaleFactor=2, mobile=False)
    theme = {
        "forced-colors": "active",
        "prefers-color-scheme": scheme,
        "prefers-reduced-motion": "reduce",
    }
    features = [{"name": name, "value": value} for name, value in theme.items()]
    call(browser, tab, "Emulation.setEmulatedMedia", features=features)
    evaluate(browser, tab, EYES)
    evaluate(browser, tab, '(async () => { while (!all(".choice")[0]) await settle() })()')
    return tab


def look(browser, tab, question):
    png = call(browser, tab, "Page.captureScreenshot", optimizeForSpeed=True)["data"]
    evaluate(browser, tab, f'look_at("{png}")')
    return evaluate(browser, tab, question)


def click(browser, tab, selector, position):
    """Uses the mouse, which then hovers there."""
    box = evaluate(browser, tab, f'all("{selector}")[{position}].getBoundingClientRect().toJSON()')
    place = {"x": box["x"] + box["width"] / 2, "y": box["y"] + box["height"] / 2}
    for kind in ["mouseMoved", "mousePressed", "mouseReleased"]:
        call(browser, tab, "Input.dispatchMouseEvent",
             type=kind, button="left", clickCount=1, **place)
    evaluate(browser, tab, "settle()")


def hidden_in_play(browser, tab):
    """Chooses each of Noi's eight offers, with a wait before each."""
    hidden = set()
    for offer in range(8):
        click(browser, tab, ".buttons button", 1)
        click(browser, tab, ".choice", offer)
        assert evaluate(browser, tab, f'all(".choice")[{offer}].ariaPressed') == "true"
        hidden.update(look(browser, tab, HIDDEN))
    evaluate(browser, tab, "localStorage.clear()")
    return sorted(hidden)


def find_faults(browser, url):
    faults = []
    for scheme in ["light", "dark"]:
        tab = open_in_theme(browser, f"{url}?night=1", scheme)
        click(browser, tab, ".choice", 0)
        seen = look(browser, tab, FIRST_SCREEN)
        if seen != {"limes": True, "dots": 11, "boxed": ["9:00 pm"], "rings_differ": True}:
            faults.append((scheme, seen))
        if hidden := hidden_in_play(browser, tab):
            faults.append((scheme, hidden))
    return faults


run(find_faults)
