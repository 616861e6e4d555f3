"""What the scripts share: a server for the built page, and a Chromium to drive it in.

It has no #! line, so it isn't run as a script itself.
"""
import contextlib
import fcntl
import functools
import http.server
import json
import os
import shutil
import subprocess
import sys
import tempfile
import threading
import time


class Browser:
    """Drives Chromium through its debugging pipe. A step is for the first tab, unless given one."""

    def __init__(self, program, profile, address):
        self.address = address

        # Chromium reads commands from descriptor 3, and answers on 4.
        self.process = subprocess.Popen(
            ["sh", "-c", 'exec "$@" 3<&0 4>&1 >/dev/null 2>&1', "sh", program, "--headless",
             "--no-sandbox", "--remote-debugging-pipe", "--window-size=1280,900",
             f"--user-data-dir={profile}"],
            stdin=subprocess.PIPE, stdout=subprocess.PIPE, bufsize=0)
        self.count, self.unread = 0, b""
        self.watchdog = threading.Timer(120, self.process.kill)
        self.watchdog.start()
        self.tab = self.new_tab("about:blank")

    def new_tab(self, address, **options):
        target = self.call("Target.createTarget", url=address, **options)["targetId"]
        return self.call("Target.attachToTarget", targetId=target, flatten=True)["sessionId"]

    def call(self, method, tab=None, **params):
        self.count += 1
        command = {"id": self.count, "method": method, "params": params}
        if tab:
            command["sessionId"] = tab
        self.process.stdin.write(json.dumps(command).encode() + b"\0")
        while True:
            while b"\0" not in self.unread:
                more = self.process.stdout.read(65536)
                assert more, "Chromium has gone"
                self.unread += more
            text, self.unread = self.unread.split(b"\0", 1)
            reply = json.loads(text)
            if reply.get("id") == self.count:
                return reply.get("result", {})

    def run(self, script, tab=None):
        reply = self.call("Runtime.evaluate", tab or self.tab, expression=script,
                          returnByValue=True, awaitPromise=True)
        return reply.get("result", {}).get("value")

    def becomes_true(self, script, tab=None):
        deadline = time.monotonic() + 20
        while time.monotonic() < deadline:
            if self.run(script, tab) is True:
                return True
            time.sleep(0.1)
        return False

    def wait_until(self, script, tab=None):
        assert self.becomes_true(script, tab), script

    def wait_for(self, selector, text=None, tab=None):
        """Waits for an element, and for its whole text to be `text` if that's given."""
        shown = f"document.querySelector({json.dumps(selector)})?.textContent"
        wanted = "!= null" if text is None else f"== {json.dumps(text)}"
        assert self.becomes_true(f"{shown} {wanted}", tab), (
            f"{selector} shows {self.run(shown, tab)!r}, and not {text or 'anything'!r}")

    def wait_for_words(self, selector, words):
        """Waits for an element that has these words among its own."""
        self.wait_until(f"document.querySelector({json.dumps(selector)})"
                        f"?.textContent.includes({json.dumps(words)})")

    def wait_until_gone(self, selector):
        self.wait_until(f"document.querySelector({json.dumps(selector)}) == null")

    def click(self, label):
        """Presses the first button that has this text or label."""
        assert self.run(f"""
          [...document.querySelectorAll("button")]
            .find(it => (it.ariaLabel ?? it.textContent) == {json.dumps(label)}).click();
          true
        """) is True, f"there's no button for {label}"

    def press_keys(self, letters, tab=None):
        for key in letters.lower():
            for kind in ["keyDown", "keyUp"]:
                self.call("Input.dispatchKeyEvent", tab or self.tab, type=kind, key=key,
                          code=f"Key{key.upper()}")

    def load(self, address):
        """Loads the page afresh, even if only what follows the # is new."""
        for step in ["about:blank", address]:
            self.call("Page.navigate", self.tab, url=step)

    def open_game(self):
        """Loads the page, and lets it settle."""
        self.load(self.address)
        self.wait_until('document.querySelector("canvas")?.width > 300')
        time.sleep(1)

    def follow_link(self, fragment):
        """Opens a link in the page that's there, and waits until the page has taken it."""
        self.run(f"location.hash = {json.dumps(fragment)}")
        self.wait_until('location.hash == ""')

    def reload(self, *tabs):
        """Reloads the tabs side by side, and waits until their old pages have gone."""
        for tab in tabs or [self.tab]:
            self.run("window.isOld = true; location.reload()", tab)
        for tab in tabs or [self.tab]:
            self.wait_until("!window.isOld", tab)

    def forget_everything(self):
        self.run("localStorage.clear(); sessionStorage.clear()")

    def close(self):
        self.call("Browser.close")
        self.process.wait()
        self.watchdog.cancel()


def skip(reason):
    with open(os.environ["SKIP_FILE"], "w") as file:
        file.write(reason)
    sys.exit(0)


@contextlib.contextmanager
def take_turn(alone):
    """The scripts run side by side, so they take turns by a lock on the folder that they're in."""
    folder = os.open(os.path.dirname(os.path.abspath(__file__)), os.O_RDONLY)
    try:
        fcntl.flock(folder, fcntl.LOCK_EX if alone else fcntl.LOCK_SH)
        yield
    finally:
        os.close(folder)


def with_browser(*checks, handler=http.server.SimpleHTTPRequestHandler, alone=False):
    """Runs the checks in one new browser. With `alone`, no other script's runs meanwhile."""
    program = os.environ.get("CHROME_PATH") or shutil.which("chromium") or skip("no Chromium")
    files = functools.partial(handler, directory=os.environ["SITE"])
    server = http.server.ThreadingHTTPServer(("127.0.0.1", 0), files)
    threading.Thread(target=server.serve_forever, daemon=True).start()
    with take_turn(alone), tempfile.TemporaryDirectory(ignore_cleanup_errors=True) as profile:
        browser = Browser(program, profile, f"http://127.0.0.1:{server.server_port}/")
        try:
            for check in checks:
                check(browser)
        finally:
            browser.close()
