#!/usr/bin/env -S python3 -B
"""A drag with the mouse's right button neither aims nor throws. A page test can't make one."""
import tempfile

from helpers.chromium import Browser, expect

with tempfile.TemporaryDirectory(ignore_cleanup_errors=True) as profile, Browser(profile) as browser:
    browser.open()
    for button, pulled, let_go in [
        ("right", "0 throws", "0 throws"),
        ("left", "0 throws | 40° at 80%", "1 throw"),
    ]:
        end = browser.pull_back(40, 80, button)
        browser.run("new Promise(requestAnimationFrame)")
        expect(browser.text_of(".throws, .aim"), pulled)
        browser.mouse("mouseReleased", end, button)
        browser.wait_for(let_go)
        expect(browser.text_of(".throws, .aim"), let_go)
