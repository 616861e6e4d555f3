#!/usr/bin/env python3
"""A tab that opens a level, or is loading a link, takes no moves from another tab.

Tabs in a page test take turns. In Chromium they run at once, and one that's busy hears nothing of
the others' saves. Two links are opened together three times, or as often as an argument says.
"""
import contextlib
import http.server
import sys
import time

sys.dont_write_bytecode = True
from browser import with_browser

# Lists each level's key that the page writes or removes, even if that leaves it as it was.
WATCH_WRITES = """{
  window.written = [];
  for (const name of ["setItem", "removeItem"]) {
    const write = Storage.prototype[name];
    Storage.prototype[name] = function (key, ...rest) {
      if (key.startsWith("bridge-up.level/")) written.push(key);
      return write.call(this, key, ...rest);
    };
  }
}"""


class SlowScript(http.server.SimpleHTTPRequestHandler):
    """Takes 2 s to send the page's script, which may be cached. So tabs get it together."""

    def end_headers(self):
        if self.path.endswith(".js"):
            time.sleep(2)
            self.send_header("Cache-Control", "max-age=3600")
        super().end_headers()


@contextlib.contextmanager
def fresh_profile(browser):
    """Gives a way to open tabs that start with nothing saved or cached."""
    profile = browser.call("Target.createBrowserContext")["browserContextId"]
    yield lambda link, **options: browser.new_tab(
        f"{browser.address}#{link}", browserContextId=profile, **options)
    browser.call("Target.disposeBrowserContext", browserContextId=profile)


def check_position(browser, tab, title, moves):
    browser.wait_for(".brief h2", title, tab)
    browser.wait_for(".score strong", moves, tab)


def check_kept(browser, positions):
    """Each tab comes to its position, stays there, and has it again after a reload."""
    for _ in range(2):
        for tab, position in positions.items():
            check_position(browser, tab, *position)
        time.sleep(0.3)
    browser.reload(*positions)
    for tab, position in positions.items():
        check_position(browser, tab, *position)


def open_without_writing(browser):
    browser.open_game()
    browser.follow_link("tour/12/0")
    browser.press_keys("BA")
    browser.follow_link("tour/2/0")
    browser.wait_for(".brief h2", "Three Abreast")
    browser.run(WATCH_WRITES)
    browser.click("Levels")
    browser.wait_for(".picker")
    browser.click("Grand Tour · 2 moves")
    check_position(browser, browser.tab, "Grand Tour", "2 moves")
    browser.follow_link("tour/12/0")
    browser.follow_link("tour/12/2/BAAB")
    assert browser.run("written") == [], browser.run("written")

    browser.press_keys("C")
    check_position(browser, browser.tab, "Grand Tour", "3 moves")
    assert browser.run("written") == ["bridge-up.level/tour/12"], browser.run("written")


def open_two_links(browser):
    for _ in range(int(sys.argv[1]) if sys.argv[1:] else 3):
        with fresh_profile(browser) as open_link:
            first = open_link("tour/12/3/BAABCA", background=True)
            time.sleep(1)
            second = open_link("tide-tour/2/1/BA", background=True)
            check_kept(
                browser, {first: ("Grand Tour", "3 moves"), second: ("Two Tides", "1 move")})


def move_while_a_link_loads(browser):
    for delay in [0.06, 0.1, 0.14, 0.18]:
        with fresh_profile(browser) as open_link:
            first = open_link("tour/12/0")
            check_position(browser, first, "Grand Tour", "0 moves")
            browser.press_keys("CDA", first)
            check_position(browser, first, "Grand Tour", "3 moves")
            second = open_link("tide-scramble/932/0", background=True)
            time.sleep(delay)
            browser.press_keys("B", first)
            check_kept(browser, {second: ("Tide scramble 932", "0 moves"),
                                 first: ("Grand Tour", "4 moves")})


with_browser(open_without_writing)
with_browser(open_two_links, handler=SlowScript)
with_browser(move_while_a_link_loads)
