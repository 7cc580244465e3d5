#!/usr/bin/env -S python3 -B
"""Every drawing comes back whole after each restart of Chromium's graphics process."""
import tempfile

from chromium import Browser, expect, wait_until

SAVES = """
  localStorage['stet-account/:unsent/journal'] = '{"progress":{"stage":"stair","ballots":29},"throws":7}'
  localStorage['stet-account/:unsent/album'] = '{"flowers":["musk_rose"],"reached":"stair"}'
"""

# The wait is counted in frames, since a busy machine may take any time over one.
COUNT_RESTARTS = """
  window.restarts = 0
  window.frames_pass = async count => { while (count--) await new Promise(requestAnimationFrame) }
  addEventListener('contextrestored', event => restarts += event.target.id == 'mountains', true)
"""

# A checksum of each canvas on the page, and whether it has no gap for an older frame to show through.
DRAWINGS = """frames_pass(3).then(() => [...document.querySelectorAll('canvas')].map(canvas => {
  const bytes = canvas.getContext('2d').getImageData(0, 0, canvas.width, canvas.height).data
  return {
    sum: bytes.reduce((sum, byte) => (sum * 31 + byte) | 0, 0),
    is_opaque: bytes.every((byte, at) => at % 4 != 3 || byte == 255),
  }
}))"""


def restart_graphics(browser):
    restarts = browser.run("restarts")
    browser.call("Browser.crashGpuProcess")
    wait_until(lambda: browser.run("restarts") > restarts)


with tempfile.TemporaryDirectory(ignore_cleanup_errors=True) as profile, Browser(profile) as browser:
    # With reduced motion, the picture stands still while the pair wait.
    browser.call("Emulation.setEmulatedMedia",
                 features=[{"name": "prefers-reduced-motion", "value": "reduce"}])
    browser.open(SAVES + COUNT_RESTARTS)

    whole = browser.run(DRAWINGS)
    restart_graphics(browser)
    expect(browser.run(DRAWINGS), whole)
    browser.fling(62, 100)
    while "Saltgate" not in browser.text_of("footer h2"):
        assert browser.run(DRAWINGS)[0]["is_opaque"], "the pair leave a smear"
    expect(browser.text_of(".contents h3"), "29 of 49 ballots, sealed")
