#!/usr/bin/env -S python3 -B
"""Whatever is played before a crash's losses are put back, they all come back."""
import time

from helpers.chromium import expect
from helpers.profiles import (AT_MILLSTONE, AT_WEAVERS_SHELF, HOLD_DATABASES, crashed,
                              reach_millstone, reach_weavers_shelf, reopened)


def miss(browser):
    browser.fling(10, 50)


def catch_the_ring(browser):
    browser.fling(66, 90)
    browser.wait_for("The poll is open")
    time.sleep(3)


def go_for_a_flower(browser):
    browser.click("Album")
    browser.click("Visit Apricot Terrace")
    browser.fling(40, 80)
    time.sleep(2)
    browser.click("Back to the election")


def start_again(browser):
    browser.click("Start again")
    browser.click("Call a new election")


with crashed(reach_millstone, reach_weavers_shelf) as profile:
    for play, outcome in [
        (miss, AT_WEAVERS_SHELF),
        (catch_the_ring, AT_WEAVERS_SHELF),
        (go_for_a_flower, AT_WEAVERS_SHELF),
        (start_again, "Apricot Terrace | 0 of 49 ballots, sealed | 2 of 14 flowers"),
    ]:
        print(play.__name__, flush=True)
        with reopened(profile, HOLD_DATABASES) as browser:
            expect(browser.standing(), AT_MILLSTONE)
            play(browser)
            browser.run("release()")
            browser.wait_for_standing(outcome)
            time.sleep(1)
            browser.open()
            expect(browser.standing(), outcome)
