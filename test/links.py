#!/usr/bin/env python3
"""Share works in a browser that won't copy.

A page test's clipboard never refuses, so this drives the built page in Chromium.
"""
import sys

sys.dont_write_bytecode = True
from graphics_reset import with_browser

# A browser may refuse the page, and over plain http it has no clipboard at all.
REFUSALS = [
    'navigator.clipboard.writeText = () => Promise.reject(new DOMException("", "NotAllowedError"))',
    "delete Navigator.prototype.clipboard",
]


def press(browser, label):
    browser.run(f"""[...document.querySelectorAll("button")]
      .find(it => it.textContent == "{label}").click()""")


def shows(browser, selector, text):
    return browser.becomes_true(f'document.querySelector("{selector}")?.textContent == "{text}"')


def copy_by_hand(browser):
    link = f"{browser.address}#scramble/7/0"
    message = f"Scramble 7: par 6. Can you make it? {link}"
    for refusal in REFUSALS:
        browser.open_game()
        browser.call("Page.navigate", browser.tab, url=link)
        assert shows(browser, ".brief h2", "Scramble 7")
        browser.run(refusal)
        press(browser, "Share")
        assert shows(browser, "dialog blockquote", message), refusal
        assert browser.becomes_true(f'getSelection().toString().trim() == "{message}"')
        assert browser.run('document.body.textContent.includes("Copied")') is False
        press(browser, "Close")
        assert browser.becomes_true('document.querySelector("dialog") == null')


with_browser(copy_by_hand)
