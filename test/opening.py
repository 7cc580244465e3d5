#!/usr/bin/env -S python3 -B
"""With no crash, a throw flies and counts however slow storage is, and even if it's refused."""
import tempfile

from helpers.chromium import expect
from helpers.profiles import AT_MILLSTONE, HOLD_DATABASES, reopened


def refuse(*names):
    return f"""for (const name of {list(names)}) Object.defineProperty(window, name, {{
      get() {{ throw new DOMException('Access is denied.', 'SecurityError') }}
    }})"""


with tempfile.TemporaryDirectory() as new_profile:
    with reopened(new_profile, HOLD_DATABASES) as browser:
        browser.fling(90, 30)
        browser.wait_for("A miss")
        browser.wait_for("Drag back")
        browser.fling(40, 80)
        browser.run("release()")
        browser.wait_for("The millers")
        browser.open()
        expect(browser.standing(), AT_MILLSTONE)
        expect(browser.text_of(".throws"), "2 throws")

    for refusal in [refuse("indexedDB"), refuse("indexedDB", "localStorage", "sessionStorage")]:
        with reopened(new_profile, refusal) as browser:
            browser.fling(40, 80)
            browser.wait_for_standing(AT_MILLSTONE)
            expect(browser.text_of(".throws"), "1 throw")
