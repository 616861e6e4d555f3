#!/usr/bin/env python3
"""A browser wipes its canvases when its graphics process restarts, and the map has to come back.

A page test can't bring that about, so this drives Chromium through its debugging pipe.
"""
import fcntl
import functools
import http.server
import json
import os
import shutil
import subprocess
import sys
import tempfile
import threading
import time

# The middle of the basin's left half is open water, and is painted only on the backdrop.
SHOWS_WATER = """(() => {
  const canvas = document.querySelector("canvas");
  const x = canvas.width * (0.5 - 220 / 1310), y = canvas.height / 2;
  return canvas.getContext("2d").getImageData(x, y, 1, 1).data.join() == "79,159,176,255";
})()"""

# Collects the pen of every canvas that the page paints on, whether or not it's shown.
COLLECT_PENS = """{
  window.pens = new Set();
  const getContext = HTMLCanvasElement.prototype.getContext;
  HTMLCanvasElement.prototype.getContext = function (...options) {
    const pen = getContext.apply(this, options);
    pens.add(pen);
    return pen;
  };
}"""


class Browser:
    def __init__(self, program, profile, address):
        self.address = address

        # Chromium reads commands from descriptor 3, and answers on 4.
        self.process = subprocess.Popen(
            ["sh", "-c", 'exec "$@" 3<&0 4>&1 >/dev/null 2>&1', "sh", program, "--headless",
             "--no-sandbox", "--remote-debugging-pipe", "--window-size=1280,900",
             f"--user-data-dir={profile}"],
            stdin=subprocess.PIPE, stdout=subprocess.PIPE, bufsize=0)
        self.count, self.unread = 0, b""
        self.watchdog = threading.Timer(120, self.process.kill)
        self.watchdog.start()
        self.tab = self.new_tab("about:blank")

    def new_tab(self, address, **options):
        target = self.call("Target.createTarget", url=address, **options)["targetId"]
        return self.call("Target.attachToTarget", targetId=target, flatten=True)["sessionId"]

    def call(self, method, tab=None, **params):
        self.count += 1
        command = {"id": self.count, "method": method, "params": params}
        if tab:
            command["sessionId"] = tab
        self.process.stdin.write(json.dumps(command).encode() + b"\0")
        while True:
            while b"\0" not in self.unread:
                more = self.process.stdout.read(65536)
                assert more, "Chromium has gone"
                self.unread += more
            text, self.unread = self.unread.split(b"\0", 1)
            reply = json.loads(text)
            if reply.get("id") == self.count:
                return reply.get("result", {})

    def run(self, script, tab=None):
        reply = self.call("Runtime.evaluate", tab or self.tab, expression=script,
                          returnByValue=True, awaitPromise=True)
        return reply.get("result", {}).get("value")

    def becomes_true(self, script, tab=None):
        deadline = time.monotonic() + 20
        while time.monotonic() < deadline:
            if self.run(script, tab) is True:
                return True
            time.sleep(0.1)
        return False

    def press_keys(self, letters, tab=None):
        for key in letters.lower():
            for kind in ["keyDown", "keyUp"]:
                self.call("Input.dispatchKeyEvent", tab or self.tab, type=kind, key=key,
                          code=f"Key{key.upper()}")

    def open_game(self):
        self.run("window.isOld = true")
        self.call("Page.navigate", self.tab, url=self.address)
        assert self.becomes_true('!window.isOld && document.querySelector("canvas")?.width > 300')
        time.sleep(1)

    def close(self):
        self.call("Browser.close")
        self.process.wait()
        self.watchdog.cancel()


def skip(reason):
    with open(os.environ["SKIP_FILE"], "w") as file:
        file.write(reason)
    sys.exit(0)


def wipe_every_canvas(browser):
    browser.call("Page.enable", browser.tab)
    browser.call("Page.addScriptToEvaluateOnNewDocument", browser.tab, source=COLLECT_PENS)
    browser.open_game()
    for moment, step in [
        ("at rest", ""),
        ("in a ride", 'document.querySelector(".bridge").click()'),
        ("a third time", ""),
    ]:
        browser.run(step)
        assert browser.run("pens.forEach(pen => pen.reset()); pens.size") >= 1
        assert browser.becomes_true(SHOWS_WATER), f"the map is gone after a wipe {moment}"


def restart_graphics(browser):
    browser.open_game()
    browser.run('document.querySelector("canvas").oncontextrestored = () => window.isBack = true')
    browser.call("Browser.crashGpuProcess")
    if not browser.becomes_true("window.isBack"):
        skip("this Chromium keeps its canvases when its graphics process restarts")
    assert browser.becomes_true(SHOWS_WATER), "the map is gone after a restart of the graphics"


def with_browser(*checks, handler=http.server.SimpleHTTPRequestHandler, alone=False):
    """Scripts run side by side. With `alone`, no other script's browser runs meanwhile."""
    program = os.environ.get("CHROME_PATH") or shutil.which("chromium") or skip("no Chromium")
    files = functools.partial(handler, directory=os.environ["SITE"])
    server = http.server.ThreadingHTTPServer(("127.0.0.1", 0), files)
    threading.Thread(target=server.serve_forever, daemon=True).start()
    with open(__file__) as turn, tempfile.TemporaryDirectory(ignore_cleanup_errors=True) as profile:
        fcntl.flock(turn, fcntl.LOCK_EX if alone else fcntl.LOCK_SH)
        browser = Browser(program, profile, f"http://127.0.0.1:{server.server_port}/")
        try:
            for check in checks:
                check(browser)
        finally:
            browser.close()


if __name__ == "__main__":
    with_browser(wipe_every_canvas, restart_graphics)
