#!/usr/bin/env -S python3 -B
"""Every drawing comes back whole after each restart of Chromium's graphics process."""
import tempfile
import time

from helpers.chromium import Browser, expect, wait_until

SAVES = """
  localStorage['stet-account/:unsent/journal'] = '{"progress":{"stage":"stair","ballots":29},"throws":7}'
  localStorage['stet-account/:unsent/album'] = '{"flowers":["musk_rose"],"reached":"stair"}'
"""

# The wait is counted in frames, since a busy machine may take any time over one.
COUNT_LOSSES = """
  window.losses = 0
  window.frames_pass = async count => { while (count--) await new Promise(requestAnimationFrame) }
  addEventListener('contextlost', event => losses += event.target.id == 'mountains', true)
"""

IS_RESTORED = """[...document.querySelectorAll('canvas')]
  .every(canvas => !canvas.getContext('2d').isContextLost())"""

# A checksum of each canvas on the page, and whether it has no gap for an older frame to show through.
DRAWINGS = """frames_pass(3).then(() => [...document.querySelectorAll('canvas')].map(canvas => {
  const bytes = canvas.getContext('2d').getImageData(0, 0, canvas.width, canvas.height).data
  return {
    sum: bytes.reduce((sum, byte) => (sum * 31 + byte) | 0, 0),
    is_opaque: bytes.every((byte, at) => at % 4 != 3 || byte == 255),
  }
}))"""


def is_unsmeared(browser):
    assert browser.run(DRAWINGS)[0]["is_opaque"], "the pair leave a smear"
    return True


def do_nothing(_):
    pass


def reopen_the_album(browser):
    browser.click("Close")
    browser.click("Album")


def resize_and_back(browser):
    for width in [900, 1000]:
        browser.resize(width, 640)
        browser.run("frames_pass(1)")


def restart_again(browser):
    wait_until(lambda: browser.run(IS_RESTORED))
    lose_graphics(browser)


def freeze_the_tab(browser):
    browser.call("Page.setWebLifecycleState", state="frozen")
    time.sleep(2)
    browser.call("Page.setWebLifecycleState", state="active")
    browser.call("Emulation.setFocusEmulationEnabled", enabled=True)


def lose_graphics(browser):
    losses = browser.run("losses")
    browser.call("Browser.crashGpuProcess")
    wait_until(lambda: browser.run("losses") > losses)


def restart_graphics(browser, meanwhile=do_nothing):
    lose_graphics(browser)
    meanwhile(browser)
    wait_until(lambda: browser.run(IS_RESTORED))


with tempfile.TemporaryDirectory(ignore_cleanup_errors=True) as profile, Browser(profile) as browser:
    # With reduced motion, the picture stands still while the pair wait.
    browser.call("Emulation.setEmulatedMedia",
                 features=[{"name": "prefers-reduced-motion", "value": "reduce"}])
    browser.open(SAVES + COUNT_LOSSES)

    whole = browser.run(DRAWINGS)
    restart_graphics(browser)
    expect(browser.run(DRAWINGS), whole)
    browser.fling(62, 100)
    wait_until(lambda: is_unsmeared(browser) and "Saltgate" in browser.text_of("footer h2"))
    expect(browser.text_of(".contents h3"), "29 of 49 ballots, sealed")

    # From here on it's every canvas that the page has, whenever the restart comes.
    browser.open(COUNT_LOSSES)
    browser.click("Album")
    whole = browser.run(DRAWINGS)
    assert len(whole) > 1
    for meanwhile in [do_nothing, reopen_the_album, resize_and_back, restart_again, freeze_the_tab]:
        print(meanwhile.__name__, flush=True)
        restart_graphics(browser, meanwhile)
        expect(browser.run(DRAWINGS), whole)

    browser.click("Close")
    browser.fling(46, 100)
    restart_graphics(browser)
    wait_until(lambda: is_unsmeared(browser) and "38 of 49" in browser.text_of(".contents h3"))
