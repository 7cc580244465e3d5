#!/usr/bin/env -S python3 -B
"""A throw that's made as the page opens after a real crash loses nothing, even on a slow device."""
import shutil
import tempfile
import time

from chromium import Browser, expect

with tempfile.TemporaryDirectory(ignore_cleanup_errors=True) as folder:
    with Browser(f"{folder}/killed") as browser:
        browser.open()
        browser.fling(40, 80)
        browser.wait_for("The millers")
        browser.fling(72, 100)
        browser.wait_for("Weavers’ Shelf")
        time.sleep(3)

    for slowdown in [1, 4]:
        profile = shutil.copytree(f"{folder}/killed", f"{folder}/{slowdown}", symlinks=True)
        with Browser(profile) as browser:
            browser.call("Emulation.setCPUThrottlingRate", rate=slowdown)
            browser.open()
            browser.fling(10, 50)
            time.sleep(7)
            browser.open()
            expect(browser.standing(), "Weavers’ Shelf | 8 of 49 ballots, sealed | 2 of 14 flowers")
            expect(browser.text_of(".throws"), "2 throws", "3 throws")
