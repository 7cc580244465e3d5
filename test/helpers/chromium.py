"""Plays the built site in a real Chromium, for the faults that a page test can't cause."""
import contextlib
import fcntl
import functools
import http.server
import json
import math
import os
import select
import signal
import subprocess
import threading
import time


class QuietFiles(http.server.SimpleHTTPRequestHandler):
    def log_message(self, *_):
        pass


@functools.cache
def site_address():
    files = functools.partial(QuietFiles, directory=os.environ["SITE"])
    server = http.server.ThreadingHTTPServer(("127.0.0.1", 0), files)
    threading.Thread(target=server.serve_forever, daemon=True).start()
    return f"http://127.0.0.1:{server.server_port}/"


def wait_until(condition, seconds=120):
    deadline = time.monotonic() + seconds
    while not condition():
        assert time.monotonic() < deadline, f"still waiting after {seconds} seconds"
        time.sleep(0.02)


def expect(found, *allowed):
    assert found in allowed, f"found {found!r}, and not {' or '.join(map(repr, allowed))}"


class Browser:
    """A browser with one tab, of 1000 by 640. It's killed at the end of its `with`."""

    def __init__(self, profile):
        (its_input, self.commands), (self.replies, its_output) = os.pipe(), os.pipe()

        # Chromium takes its commands on descriptor 3, and replies on 4.
        def connect():
            ends = [fcntl.fcntl(end, fcntl.F_DUPFD, 5) for end in (its_input, its_output)]
            os.dup2(ends[0], 3)
            os.dup2(ends[1], 4)

        program = os.environ.get("CHROME_PATH", "chromium")
        self.process = subprocess.Popen(
            [program, "--headless", "--no-sandbox", "--disable-background-networking",
             "--disable-gpu-process-crash-limit", "--remote-debugging-pipe",
             f"--user-data-dir={profile}", "about:blank"],
            preexec_fn=connect, close_fds=False, start_new_session=True,
            stdout=subprocess.DEVNULL, stderr=subprocess.DEVNULL)
        os.close(its_input)
        os.close(its_output)

        self.unread, self.last_id, self.tab = b"", 0, None
        target = self.call("Target.createTarget", url="about:blank")["targetId"]
        self.tab = self.call("Target.attachToTarget", targetId=target, flatten=True)["sessionId"]
        self.call("Page.enable")
        self.resize(1000, 640)

    def __enter__(self):
        return self

    def __exit__(self, *_):
        if self.process.returncode is None:
            os.killpg(self.process.pid, signal.SIGKILL)
            self.process.wait()

    def quit(self):
        self.call("Browser.close")
        self.process.wait(120)

    def call(self, method, **params):
        self.last_id += 1
        command = {"id": self.last_id, "method": method, "params": params}
        if self.tab and not method.startswith("Browser."):
            command["sessionId"] = self.tab
        os.write(self.commands, json.dumps(command).encode() + b"\0")
        while (reply := self.next_message()).get("id") != self.last_id:
            pass
        assert "error" not in reply, reply
        return reply["result"]

    def next_message(self):
        while b"\0" not in self.unread:
            assert select.select([self.replies], [], [], 120)[0], "Chromium doesn't answer"
            more = os.read(self.replies, 1 << 20)
            assert more, "Chromium has gone"
            self.unread += more
        message, self.unread = self.unread.split(b"\0", 1)
        return json.loads(message)

    def run(self, script):
        reply = self.call("Runtime.evaluate", expression=script, awaitPromise=True, returnByValue=True)
        assert "exceptionDetails" not in reply, reply
        return reply["result"].get("value")

    def resize(self, width, height):
        self.call("Emulation.setDeviceMetricsOverride",
                  width=width, height=height, deviceScaleFactor=1, mobile=False)

    def open(self, script=""):
        """Opens or reloads the page, with `script` run first, and waits just for the picture."""
        added = self.call("Page.addScriptToEvaluateOnNewDocument", source=script)
        self.call("Page.navigate", url=site_address())
        wait_until(lambda: self.run("document.querySelector('#mountains')?.width > 300"))
        self.call("Page.removeScriptToEvaluateOnNewDocument", **added)

    def text_of(self, selector):
        matches = f"[...document.querySelectorAll({selector!r})]"
        return self.run(f"{matches}.map(match => match.textContent).join(' | ')")

    def wait_for(self, words):
        wait_until(lambda: words in self.text_of("main"))

    def click(self, label):
        self.run(f"""[...document.querySelectorAll('button')]
            .find(button => (button.ariaLabel ?? button.textContent) == {label!r}).click()""")

    def mouse(self, kind, point, button):
        self.call("Input.dispatchMouseEvent",
                  type=kind, x=point[0], y=point[1], button=button, clickCount=1)

    def pull_back(self, degrees, strength, button):
        """Returns where the mouse ends up."""
        angle, length = math.radians(degrees), 1.5 * strength
        end = (400 - length * math.cos(angle), 220 + length * math.sin(angle))
        self.mouse("mousePressed", (400, 220), button)
        self.mouse("mouseMoved", end, button)
        return end

    def fling(self, degrees, strength):
        self.mouse("mouseReleased", self.pull_back(degrees, strength, "left"), "left")

    def standing(self):
        """The stage, the ballots and the flowers, as the page gives them."""
        self.click("Album")
        self.wait_for("The album")
        shown = self.text_of("footer h2, .contents h3, .album .count")
        self.click("Close")
        return shown

    def wait_for_standing(self, expected):
        with contextlib.suppress(AssertionError):
            wait_until(lambda: self.standing() == expected, seconds=60)
        expect(self.standing(), expected)
