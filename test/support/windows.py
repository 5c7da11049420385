"""Presses the book's buttons in several windows at once, for the scripts about promises."""
import json, re, time
from .chromium import call, evaluate, open_tab, visit

TONIGHT, ELSEWHERE = "Promise for tonight", "Promise it"
PROMISED_ALREADY = "Tonight has a promise already."
EVERY_CONFIDENCE = [6, 6, 6, 3, 6, 3]
MS_TO_GET_READY = 150

HELPERS = """
  window.find = selector => document.querySelector(selector)
  window.button = (place, label) =>
    [...document.querySelectorAll(`${place} button`)].find(it => it.textContent.startsWith(label))
  window.until = async holds => {
    while (!holds()) await new Promise(resume => setTimeout(resume, 10))
    return holds()
  }
  window.open_sheet = async label => {
    (await until(() => button("header", label))).click()
    await until(() => find("dialog"))
  }
"""


def open_windows(browser, url, count):
    """They're small, which makes them quick to draw."""
    return [open_tab(browser, url, newWindow=True, width=500, height=300) for _ in range(count)]


def open_books(browser, url, windows, nights, progress={}):
    """Starts from a save that has every confidence, and opens the book on each window's night."""
    call(browser, windows[0], "Storage.clearDataForOrigin", origin=url, storageTypes="all")
    for key, value in {"book": {"told": EVERY_CONFIDENCE}, "progress": progress}.items():
        evaluate(browser, windows[0], f"localStorage.{key} = '{json.dumps(value)}'")
    for window, night in zip(windows, nights):
        visit(browser, window, f"{url}?night={night}")
        evaluate(browser, window, f'{HELPERS}; open_sheet("Book")')


def press(browser, window, seller, label, at=0, busy_for=0):
    """Has the window press a button beside her favor, and returns without waiting. It waits until
    its clock reads `at`, and then stays busy, as if its search were a slow one. Both are in ms."""
    evaluate(browser, window, f"""void (window.{seller}_pressed = new Promise(done =>
      setTimeout(() => {{
        for (const end = Date.now() + {busy_for}; Date.now() < end;);
        done(button(".life.of-{seller}", "{label}").click())
      }}, Math.max({at} - Date.now(), 0))))""")


def answer_to(browser, window, seller):
    """Waits for a press's answer, which is "made" unless the book stays open with a reason."""
    return evaluate(browser, window, f"""{seller}_pressed
      .then(() => until(() => !find(".book") || find(".of-{seller} .hitch")))
      .then(() => find(".of-{seller} .hitch")?.textContent ?? "made")""")


def press_together(browser, presses):
    """Each press is (window, seller, label, ms from the start). Returns each one's answer."""
    start = time.time() * 1000 + MS_TO_GET_READY
    for window, seller, label, delay in presses:
        press(browser, window, seller, label, at=start + delay)
    return [answer_to(browser, window, seller) for window, seller, _, _ in presses]


def promises_listed(browser, url, window):
    """Reloads, and returns the nights that "Choose a night" lists, as in {13: "noi"}."""
    visit(browser, window, url)
    line = evaluate(browser, window, f"""{HELPERS};
      open_sheet("Night").then(() => find(".with-promise")?.textContent ?? "")""")
    return {int(n): name.lower() for n, name in re.findall(r"(\d+) \((?:\w+ )?(\w+)\)", line)}
