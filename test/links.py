#!/usr/bin/env python3
"""Share works in a browser that won't copy, and links work in a folder or behind a password.

A page test's clipboard never refuses, and its page is always at the top of its site, with no name
or password in the address. So this drives the built page in Chromium.
"""
import base64
import http.server
import sys

sys.dont_write_bytecode = True
from browser import with_browser

# A browser may refuse the page, and over plain http it has no clipboard at all.
REFUSALS = [
    'navigator.clipboard.writeText = () => Promise.reject(new DOMException("", "NotAllowedError"))',
    "delete Navigator.prototype.clipboard",
]

FOLDER = "games/bridge%20up/"
PATHS = [FOLDER, f"{FOLDER}index.html", f"{FOLDER}?page=a%26b+c", f"/{FOLDER}", f"{FOLDER}?to=a@b"]

# A guest has no password. And once the browser has logged in, the address needn't say how.
LOGINS = ["me:pw@", "m%65:p%77@", "guest@", ""]


class InFolder(http.server.SimpleHTTPRequestHandler):
    """Serves the site in FOLDER, and nothing outside it."""

    def translate_path(self, path):
        _, found, rest = path.partition(FOLDER)
        return super().translate_path(rest if found else "missing")


class BehindPassword(InFolder):
    """Asks for a name and password, and serves the site at its top too."""

    def translate_path(self, path):
        return super().translate_path(path if FOLDER in path else f"/{FOLDER}{path}")

    def do_GET(self):
        login = base64.b64decode(self.headers.get("Authorization", "").removeprefix("Basic "))
        if login in [b"me:pw", b"guest:"]:
            return super().do_GET()
        self.send_response(401)
        self.send_header("WWW-Authenticate", 'Basic realm="preview"')
        self.end_headers()


def copy_by_hand(browser):
    message = f"Scramble 7: par 6. Can you make it? {browser.address}#scramble/7/0"
    for refusal in REFUSALS:
        browser.open_game()
        browser.follow_link("scramble/7/0")
        browser.wait_for(".brief h2", "Scramble 7")
        browser.run(refusal)
        browser.click("Share")
        browser.wait_for("dialog blockquote", message)
        browser.wait_until(f'getSelection().toString().trim() == "{message}"')
        assert browser.run('document.body.textContent.includes("Copied")') is False
        browser.click("Close")
        browser.wait_until_gone("dialog")

    # A link that's opened in this tab isn't left behind the dialog.
    browser.click("Share")
    browser.wait_for("dialog blockquote", message)
    browser.follow_link("tour/2/0")
    browser.wait_until_gone("dialog")


def open_and_share(browser, page, login=""):
    print(f"trying {page} as {login!r}")
    link = f"{page}#tour/12/3/BAABCA"
    browser.load(link.replace("//", f"//{login}", 1))
    browser.wait_for(".score strong", "3 moves")
    assert browser.run("location.href").rstrip("#") == page, browser.run("location.href")
    browser.run("navigator.clipboard.writeText = async text => { window.copied = text }")
    browser.click("Share")
    browser.wait_for_words("body", "Copied")
    assert browser.run("copied") == f"Grand Tour: 3 moves in. Can you finish it? {link}"

    browser.click("Undo")
    browser.wait_for(".score strong", "2 moves")
    browser.reload()
    browser.wait_for(".score strong", "2 moves")


def share_from_a_folder(browser):
    for path in PATHS:
        open_and_share(browser, browser.address + path)


def open_with_a_password(browser):
    browser.load(browser.address.replace("//", "//me:pw@"))
    browser.wait_for(".brief h2", "First Closure")
    open_and_share(browser, browser.address, "me:pw@")


def use_any_address(browser):
    """Whatever is before the #, links open on loading and after it, and Share names only the page."""
    for login in LOGINS:
        for path in PATHS:
            open_and_share(browser, browser.address + path, login)
            browser.follow_link("tour/2/0")
            browser.wait_for(".brief h2", "Three Abreast")


with_browser(copy_by_hand)
with_browser(share_from_a_folder, handler=InFolder)
with_browser(open_with_a_password, handler=BehindPassword)
with_browser(use_any_address, handler=BehindPassword)
