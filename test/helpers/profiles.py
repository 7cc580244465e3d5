"""Makes the profile that a crash leaves, and opens it on a device that's as slow as a test likes."""
import contextlib
import shutil
import tempfile
import time

from .chromium import Browser

# No database opens until the test calls `release()`.
HOLD_DATABASES = """{
  const released = new Promise(resolve => window.release = resolve)
  const open = IDBFactory.prototype.open
  IDBFactory.prototype.open = function (...details) {
    const request = open.apply(this, details)
    request.addEventListener('success', event => {
      event.stopImmediatePropagation()
      released.then(() => request.dispatchEvent(new Event('success')))
    }, { once: true })
    return request
  }
}"""


@contextlib.contextmanager
def crashed(before, lost):
    """Gives a profile whose local storage has all that `before` did, and nothing that `lost` did."""
    with tempfile.TemporaryDirectory(ignore_cleanup_errors=True) as folder:
        profile, local = f"{folder}/profile", f"{folder}/profile/Default/Local Storage"
        for play, is_kept in [(before, True), (lost, False)]:
            with Browser(profile) as browser:
                browser.open()
                play(browser)
                time.sleep(3)
                browser.quit()
            if is_kept:
                shutil.copytree(local, f"{folder}/kept")
        shutil.rmtree(local)
        shutil.move(f"{folder}/kept", local)
        yield profile


@contextlib.contextmanager
def reopened(profile, script=""):
    """Opens the page in a copy of the profile. `script` runs first, on this opening alone."""
    with tempfile.TemporaryDirectory(ignore_cleanup_errors=True) as folder:
        with Browser(shutil.copytree(profile, f"{folder}/profile", symlinks=True)) as browser:
            browser.open(script)
            yield browser


def reach_millstone(browser):
    browser.fling(40, 80)
    browser.wait_for("The millers")


def reach_weavers_shelf(browser):
    browser.fling(72, 100)
    browser.wait_for("Weavers’ Shelf")


AT_MILLSTONE = "Millstone | 3 of 49 ballots, sealed | 1 of 14 flowers"
AT_WEAVERS_SHELF = "Weavers’ Shelf | 8 of 49 ballots, sealed | 2 of 14 flowers"
