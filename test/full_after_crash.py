#!/usr/bin/env -S python3 -B
"""A crash can undo the making of room, and what it took still comes back."""
from helpers.chromium import expect, wait_until
from helpers.profiles import (AT_WEAVERS_SHELF, crashed, reach_millstone, reach_weavers_shelf,
                              reopened)

FILL = """for (let size = 1 << 20; size >= 1; size >>= 1) {
  try { for (;;) localStorage.filler = (localStorage.filler ?? '') + 'x'.repeat(size) } catch {}
}"""
MAKE_ROOM = "localStorage.removeItem('filler')"


def is_warning(browser):
    return "couldn't be saved" in browser.text_of("[role=alert]")


# Storage is filled just ahead of the page, since a busy Chromium may quit without writing so much.
with crashed(reach_millstone, reach_weavers_shelf) as profile, reopened(profile, FILL) as browser:
    browser.fling(10, 50)
    browser.wait_for_standing(AT_WEAVERS_SHELF)
    wait_until(lambda: is_warning(browser))
    browser.open()
    browser.wait_for_standing(AT_WEAVERS_SHELF)
    wait_until(lambda: is_warning(browser))

    browser.run(MAKE_ROOM)
    wait_until(lambda: not is_warning(browser))
    browser.open()
    expect(browser.standing(), AT_WEAVERS_SHELF)
