#!/usr/bin/env -S python3 -B
"""A throw that's made as the page opens after a real crash loses nothing, even on a slow device."""
import shutil
import tempfile
import time

from helpers.chromium import Browser, expect
from helpers.profiles import AT_WEAVERS_SHELF, reach_millstone, reach_weavers_shelf

with tempfile.TemporaryDirectory(ignore_cleanup_errors=True) as folder:
    with Browser(f"{folder}/killed") as browser:
        browser.open()
        reach_millstone(browser)
        reach_weavers_shelf(browser)
        time.sleep(3)

    for slowdown in [1, 4]:
        profile = shutil.copytree(f"{folder}/killed", f"{folder}/{slowdown}", symlinks=True)
        with Browser(profile) as browser:
            browser.call("Emulation.setCPUThrottlingRate", rate=slowdown)
            browser.open()
            browser.fling(10, 50)
            time.sleep(7)
            browser.open()
            expect(browser.standing(), AT_WEAVERS_SHELF)
            expect(browser.text_of(".throws"), "2 throws", "3 throws")
