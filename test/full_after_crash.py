#!/usr/bin/env -S python3 -B
"""A crash can undo the making of room, and what it took still comes back."""
from chromium import expect, wait_until
from crashes import AT_WEAVERS_SHELF, crashed, reach_millstone, reach_weavers_shelf, reopened

FILL = """for (let size = 1 << 20; size >= 1; size >>= 1) {
  try { for (;;) localStorage.filler = (localStorage.filler ?? '') + 'x'.repeat(size) } catch {}
}"""
MAKE_ROOM = "localStorage.removeItem('filler')"


def before(browser):
    reach_millstone(browser)
    browser.run(FILL)


def lost(browser):
    browser.run(MAKE_ROOM)
    reach_weavers_shelf(browser)


def is_warning(browser):
    return "couldn't be saved" in browser.text_of("[role=alert]")


with crashed(before, lost) as profile, reopened(profile) as browser:
    browser.fling(10, 50)
    browser.wait_for_standing(AT_WEAVERS_SHELF)
    browser.open()
    browser.wait_for_standing(AT_WEAVERS_SHELF)
    wait_until(lambda: is_warning(browser))

    browser.run(MAKE_ROOM)
    wait_until(lambda: not is_warning(browser))
    browser.open()
    expect(browser.standing(), AT_WEAVERS_SHELF)
