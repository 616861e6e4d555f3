#!/usr/bin/env python3
"""Share works in a browser that won't copy, and wherever the page is served.

A page test's clipboard never refuses, and its page is always at the top of its site. So this drives
the built page in Chromium.
"""
import base64
import http.server
import sys

sys.dont_write_bytecode = True
from graphics_reset import with_browser

# A browser may refuse the page, and over plain http it has no clipboard at all.
REFUSALS = [
    'navigator.clipboard.writeText = () => Promise.reject(new DOMException("", "NotAllowedError"))',
    "delete Navigator.prototype.clipboard",
]

FOLDER = "games/bridge%20up/"
PATHS = [FOLDER, f"{FOLDER}index.html", f"{FOLDER}?page=a%26b+c", f"/{FOLDER}", f"{FOLDER}?to=a@b"]

# A guest has no password. And once the browser has logged in, the address needn't say how.
LOGINS = ["me:pw@", "m%65:p%77@", "guest@", ""]


class InFolder(http.server.SimpleHTTPRequestHandler):
    """Serves the site in FOLDER, and nothing outside it."""

    def translate_path(self, path):
        _, found, rest = path.partition(FOLDER)
        return super().translate_path(rest if found else "missing")


class BehindPassword(InFolder):
    """Asks for a name and password, and serves the site at its top too."""

    def translate_path(self, path):
        return super().translate_path(path if FOLDER in path else f"/{FOLDER}{path}")

    def do_GET(self):
        login = base64.b64decode(self.headers.get("Authorization", "").removeprefix("Basic "))
        if login in [b"me:pw", b"guest:"]:
            return super().do_GET()
        self.send_response(401)
        self.send_header("WWW-Authenticate", 'Basic realm="preview"')
        self.end_headers()


def open_page(browser, address):
    browser.call("Page.navigate", browser.tab, url="about:blank")
    browser.call("Page.navigate", browser.tab, url=address)


def press(browser, label):
    browser.run(f"""[...document.querySelectorAll("button")]
      .find(it => it.textContent == "{label}").click()""")


def shows(browser, selector, text):
    return browser.becomes_true(f'document.querySelector("{selector}")?.textContent == "{text}"')


def copy_by_hand(browser):
    link = f"{browser.address}#scramble/7/0"
    message = f"Scramble 7: par 6. Can you make it? {link}"
    for refusal in REFUSALS:
        browser.open_game()
        browser.call("Page.navigate", browser.tab, url=link)
        assert shows(browser, ".brief h2", "Scramble 7")
        browser.run(refusal)
        press(browser, "Share")
        assert shows(browser, "dialog blockquote", message), refusal
        assert browser.becomes_true(f'getSelection().toString().trim() == "{message}"')
        assert browser.run('document.body.textContent.includes("Copied")') is False
        press(browser, "Close")
        assert browser.becomes_true('document.querySelector("dialog") == null')

    # A link that's opened in this tab isn't left behind the dialog.
    press(browser, "Share")
    assert shows(browser, "dialog blockquote", message)
    browser.call("Page.navigate", browser.tab, url=f"{browser.address}#tour/2/0")
    assert browser.becomes_true('document.querySelector("dialog") == null')


def open_and_share(browser, page, login=""):
    link = f"{page}#tour/12/3/BAABCA"
    open_page(browser, link.replace("//", f"//{login}", 1))
    assert shows(browser, ".score strong", "3 moves"), (login, page)
    assert browser.run("location.href").rstrip("#") == page, browser.run("location.href")
    browser.run("navigator.clipboard.writeText = async text => { window.copied = text }")
    press(browser, "Share")
    assert browser.becomes_true('document.body.textContent.includes("Copied")')
    assert browser.run("copied") == f"Grand Tour: 3 moves in. Can you finish it? {link}"

    press(browser, "Undo")
    assert shows(browser, ".score strong", "2 moves")
    browser.run("window.isOld = true; location.reload()")
    assert browser.becomes_true("!window.isOld") and shows(browser, ".score strong", "2 moves")


def share_from_a_folder(browser):
    for path in PATHS:
        open_and_share(browser, browser.address + path)


def open_with_a_password(browser):
    open_page(browser, browser.address.replace("//", "//me:pw@"))
    assert shows(browser, ".brief h2", "First Closure"), "the page is blank"
    open_and_share(browser, browser.address, "me:pw@")


def use_any_address(browser):
    """Whatever is before the #, links open on loading and after it, and Share names only the page."""
    for login in LOGINS:
        for path in PATHS:
            open_and_share(browser, browser.address + path, login)
            browser.run("location.hash = 'tour/2/0'")
            assert shows(browser, ".brief h2", "Three Abreast"), (login, path)
            assert browser.run("location.hash") == ""


with_browser(copy_by_hand)
with_browser(share_from_a_folder, handler=InFolder)
with_browser(open_with_a_password, handler=BehindPassword)
with_browser(use_any_address, handler=BehindPassword)
