"""Opens the built site in Chromium, in real time, for what a page test can't hear or reach."""
import contextlib
import http.server
import json
import os
import shutil
import signal
import subprocess
import sys
import tempfile
import threading
import time

# A wait ends as soon as its condition holds, so this only matters when a test fails.
PATIENCE = 40

# A first script for a tab whose `copy_link` is used.
CLIPBOARD = "\nnavigator.clipboard.writeText = async text => { window.copied = text }"


class Tab:
    def __init__(self, commands, replies):
        self.commands, self.replies = commands, replies
        self.unread, self.last_id, self.session = b"", 0, None
        target = self.call("Target.createTarget", url="about:blank")["targetId"]
        self.session = self.call("Target.attachToTarget", targetId=target, flatten=True)["sessionId"]

    def send(self, method, **params):
        """It doesn't wait for the reply."""
        self.last_id += 1
        message = {"id": self.last_id, "method": method, "params": params}
        if self.session:
            message["sessionId"] = self.session
        os.write(self.commands, json.dumps(message).encode() + b"\0")

    def call(self, method, **params):
        self.send(method, **params)
        while (reply := self.read()).get("id") != self.last_id:
            pass
        assert "error" not in reply, reply
        return reply["result"]

    def read(self):
        while b"\0" not in self.unread:
            more = os.read(self.replies, 65536)
            assert more, "Chromium has gone"
            self.unread += more
        message, self.unread = self.unread.split(b"\0", 1)
        return json.loads(message)

    def run(self, script):
        reply = self.call("Runtime.evaluate", expression=script, awaitPromise=True, returnByValue=True)
        assert "exceptionDetails" not in reply, reply
        return reply["result"].get("value")

    def wait_until(self, condition, what):
        deadline = time.monotonic() + PATIENCE
        while not self.run(f"Boolean({condition})"):
            assert time.monotonic() < deadline, f"gave up waiting until {what}"
            time.sleep(0.05)

    def wait_until_still(self, selector):
        """A dialog moves as it opens, and a click could miss its button meanwhile."""
        self.wait_until(f'document.querySelector("{selector}")?.getAnimations().length == 0', f"{selector} is still")

    def wait_for_review(self):
        self.wait_until_still(".review")

    def wait_frames(self, count):
        for _ in range(count):
            self.run("new Promise(requestAnimationFrame)")

    def resize(self, width, height):
        self.call("Emulation.setDeviceMetricsOverride", width=width, height=height, deviceScaleFactor=1, mobile=False)
        self.wait_until(f'document.querySelector(".air svg").getAttribute("viewBox") == "0 0 {width} {height}"',
                        "it's resized")

    def move_to(self, x, y):
        self.call("Input.dispatchMouseEvent", type="mouseMoved", x=x, y=y)

    def click(self, label):
        button = f"""[...document.querySelectorAll("button")]
            .find(it => (it.ariaLabel ?? it.textContent) == {json.dumps(label)})"""
        self.wait_until(button, f"there's a button called {label}")
        box = self.run(f"{button}.getBoundingClientRect().toJSON()")
        x, y = box["x"] + box["width"] / 2, box["y"] + box["height"] / 2
        self.move_to(x, y)
        for kind in ["mousePressed", "mouseReleased"]:
            self.call("Input.dispatchMouseEvent", type=kind, x=x, y=y, button="left", clickCount=1)

    def copy_link(self):
        self.click("Copy link")
        self.wait_until("window.copied", "the link is copied")
        return self.run("copied")

    def place(self):
        """What the stand shows, as in "Bar 2, 3"."""
        return self.run("""[...document.querySelectorAll(".place .bar, .count.lit")]
            .map(it => it.textContent).join(", ")""")


class Site(http.server.SimpleHTTPRequestHandler):
    def translate_path(self, path):
        self.directory = "." if path.startswith("/test/") else os.environ["SITE"]
        return super().translate_path(path)

    def log_message(self, *_):
        pass


def find_chromium():
    names = [os.environ.get("CHROME"), os.environ.get("CHROME_PATH")]
    names += ["chromium", "chromium-browser", "google-chrome", "chrome-headless-shell"]
    for name in names:
        if name and (path := shutil.which(name)):
            return path
    sys.exit("This test needs Chromium, as the page tests do.")


@contextlib.contextmanager
def on_the_podium(first_script=""):
    """A tab of 1000 by 800 pixels, in which the baton has been picked up for the first waltz."""
    server = http.server.ThreadingHTTPServer(("127.0.0.1", 0), Site)
    threading.Thread(target=server.serve_forever, daemon=True).start()
    with tempfile.TemporaryDirectory(ignore_cleanup_errors=True) as profile:
        flags = ["--headless", "--mute-audio", "--disable-gpu", "--disable-background-networking"]
        flags += ["--remote-debugging-pipe", f"--user-data-dir={profile}"]
        if os.geteuid() == 0 or os.environ.get("STET_NO_BROWSER_SANDBOX"):
            flags.append("--no-sandbox")  # Chromium's sandbox doesn't run as root.

        # Chromium takes its commands on descriptor 3, and replies on 4.
        browser = subprocess.Popen(
            ["sh", "-c", 'exec "$@" 3<&0 4>&1 </dev/null >/dev/null 2>&1', "sh", find_chromium(), *flags],
            stdin=subprocess.PIPE, stdout=subprocess.PIPE, start_new_session=True)
        try:
            tab = Tab(browser.stdin.fileno(), browser.stdout.fileno())
            tab.call("Emulation.setDeviceMetricsOverride", width=1000, height=800, deviceScaleFactor=1, mobile=False)
            tab.call("Page.enable")
            tab.call("Page.addScriptToEvaluateOnNewDocument", source=first_script)
            tab.call("Page.navigate", url=f"http://127.0.0.1:{server.server_port}/?style=waltz&opus=1")
            tab.click("Pick up the baton")
            tab.wait_until('document.querySelector(".place")', "the stand shows")
            yield tab
        finally:
            os.killpg(browser.pid, signal.SIGKILL)
            browser.wait()
            server.shutdown()
