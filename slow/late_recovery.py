#!/usr/bin/env -S python3 -B
"""What a crash took comes back even if the database is so slow that Stet gives up on it.

Stet waits 20 seconds for its own copy, and then 20 more for the page's files.
"""
import pathlib
import sys
import time

sys.path.append(str(pathlib.Path(__file__).parent.parent / "test"))

from helpers.chromium import expect
from helpers.profiles import (AT_WEAVERS_SHELF, HOLD_DATABASES, crashed, reach_millstone,
                              reach_weavers_shelf, reopened)

with crashed(reach_millstone, reach_weavers_shelf) as profile:
    for seconds in [25, 70]:
        with reopened(profile, HOLD_DATABASES) as browser:
            browser.fling(10, 50)
            time.sleep(seconds)
            browser.run("release()")
            browser.wait_for_standing(AT_WEAVERS_SHELF)
            browser.open()
            expect(browser.standing(), AT_WEAVERS_SHELF)
