#!/usr/bin/env python3
"""Opening a tide scramble, or any hint, takes a second at most.

A page test's clock is simulated, so this times the built page in Chromium. The cases were among the
slowest in a one-off run, which dealt every tide scramble and asked for hints in games on each.
"""
import contextlib
import sys

sys.dont_write_bytecode = True
from browser import with_browser

SLOW_DEALS = [932, 33573, 59221, 34835]

# A move is the bridge that's raised and the one that's lowered. None of these games has a quick
# win, so the hint has to try everything.
SLOW_HINTS = [
    ("tide-scramble/49401", "ED CA BC CE AC CB"),
    ("tide-scramble/50619", "EB AC DE CA EC AE CA"),
    ("tide-tour/6", "BA AB DA BE EB CD DE EC BE CB"),
    ("tide-tour/7", "DB CD DC CA BD DB BC CB BD"),
    ("tide-tour/8", "CD DC AD BA CB DC AD CA"),
]


@contextlib.contextmanager
def within_a_second(browser, name):
    """Times the steps inside it by the page's own clock."""
    browser.run("window.started = performance.now()")
    yield
    took = browser.run("performance.now() - started")
    assert took <= 1000, f"{name} took {took:.0f} ms"


def open_slow_deals(browser):
    for number in SLOW_DEALS:
        browser.open_game()
        browser.click("Levels")
        browser.wait_for(".lookup input")
        browser.run('document.querySelector(".lookup input").focus()')
        browser.call("Input.insertText", browser.tab, text=f"T{number}")
        with within_a_second(browser, f"opening T{number}"):
            browser.click("Open")
            browser.wait_for(".brief h2", f"Tide scramble {number}")


def open_slow_links(browser):
    links = [(f"tide-scramble/{number}/0", f"Tide scramble {number}") for number in SLOW_DEALS]
    for fragment, words in links + [("tour/12/10000/" + "BAAB" * 5000, "10,000 moves")]:
        browser.open_game()
        with within_a_second(browser, f"the link to {words}"):
            browser.follow_link(fragment)
            browser.wait_for_words("body", words)


def ask_for_slow_hints(browser):
    for level, game in SLOW_HINTS:
        moves = game.split()
        browser.forget_everything()
        browser.open_game()
        browser.follow_link(f"{level}/{len(moves)}/{''.join(moves)}")
        browser.wait_for(".score strong", f"{len(moves)} moves")
        with within_a_second(browser, f"a hint after {game}"):
            browser.click("Hint")
            browser.wait_for_words(".hint", "no quick way")


with_browser(open_slow_deals, ask_for_slow_hints, open_slow_links, alone=True)
