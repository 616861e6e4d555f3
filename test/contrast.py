#!/usr/bin/env python3
"""With the system's forced colors on, light or dark, the page can still be read.

A page test can't force colors, so this takes pictures of the built page in Chromium.
"""
import json
import sys

sys.dont_write_bytecode = True
from browser import with_browser

# `shots` has the pictures that were taken, and `pixels` gives those in a box as [r, g, b].
TOOLS = """{
  window.shots = [];
  window.addShot = async data => {
    const bytes = Uint8Array.from(atob(data), it => it.charCodeAt(0));
    const bitmap = await createImageBitmap(new Blob([bytes]));
    const pen = new OffscreenCanvas(bitmap.width, bitmap.height).getContext("2d");
    pen.drawImage(bitmap, 0, 0);
    return shots.push(pen) - 1;
  };
  window.pixels = (shot, box, margin = 0) => {
    const {data} = shots[shot].getImageData(
      box.x - margin, box.y - margin, box.width + 2 * margin, box.height + 2 * margin);
    return Array.from({length: data.length / 4}, (_, at) => [...data.slice(4 * at, 4 * at + 3)]);
  };

  // As WCAG defines it.
  const luminance = color => color
    .map(it => it / 255).map(it => it <= 0.04045 ? it / 12.92 : ((it + 0.055) / 1.055) ** 2.4)
    .reduce((sum, it, at) => sum + it * [0.2126, 0.7152, 0.0722][at], 0.05);
  window.contrast = (a, b) => Math.max(luminance(a) / luminance(b), luminance(b) / luminance(a));

  // The words that show, but don't stand out by 4.5 to 1 from what's behind them.
  window.faintWords = (shot, selector) => {
    const faint = [], range = new Range();
    const texts = document.createTreeWalker(document.querySelector(selector), NodeFilter.SHOW_TEXT);
    while (texts.nextNode()) {
      const text = texts.currentNode;
      range.selectNodeContents(text);
      const box = [...range.getClientRects()].find(it => it.width > 2);
      const top = box && document.elementFromPoint(box.x + box.width / 2, box.y + box.height / 2);
      if (top != text.parentElement || !/[\\w★]/.test(text.data)) continue;
      const colors = pixels(shot, {x: box.x, y: box.y + 2, width: box.width, height: box.height - 4});
      const ground = Object.values(Object.groupBy(colors, String))
        .sort((a, b) => b.length - a.length)[0][0];
      if (!colors.some(it => contrast(it, ground) >= 4.5)) faint.push(text.data);
    }
    return faint;
  };
}"""


def take_shot(browser):
    data = browser.call("Page.captureScreenshot", browser.tab, optimizeForSpeed=True)["data"]
    return browser.run(f'addShot("{data}")')


def check_words(browser, selector):
    browser.wait_for(selector)
    faint = browser.run(f"faintWords({take_shot(browser)}, {json.dumps(selector)})")
    assert faint == [], f"in {selector}, these can't be read: {faint}"


def check_looks(browser, selector, *looks):
    """Gives an element each of these classes in turn, and so keeps its letter and its arrow.

    Any two have to differ by 3 to 1 in at least 20 pixels. A change of hue alone isn't enough.
    """
    browser.wait_for(selector)
    names = json.dumps(" ".join(looks).split())
    browser.run(f"window.it = document.querySelector({json.dumps(selector)}); window.was = it.className")
    shots = []
    for look in looks:
        browser.run(f"it.classList.remove(...{names}); it.className += ' {look}'")
        shots.append(take_shot(browser))
    browser.run("it.className = was")
    for at, shot in enumerate(shots):
        for earlier in range(at):
            count = browser.run(f"""{{
              const [a, b] = [{shots[earlier]}, {shot}].map(
                shot => pixels(shot, it.getBoundingClientRect(), 12));
              a.filter((color, at) => contrast(color, b[at]) >= 3).length
            }}""")
            assert count >= 20, f"{selector} looks alike as '{looks[earlier]}' and '{looks[at]}'"


def start(browser, scheme):
    media = {"forced-colors": "active", "prefers-color-scheme": scheme,
             "prefers-reduced-motion": "reduce"}
    browser.call("Emulation.setEmulatedMedia", browser.tab,
                 features=[{"name": name, "value": value} for name, value in media.items()])
    browser.forget_everything()
    browser.open_game()
    browser.run(TOOLS)
    browser.run("""document.head.append(Object.assign(document.createElement("style"),
      {textContent: "* { transition: none !important; animation: none !important }"}))""")


def look_at_grand_tour(browser):
    for scheme in ["light", "dark"]:
        start(browser, scheme)
        browser.press_keys("AC")
        browser.follow_link("tour/12/0")
        browser.wait_for(".logbook")
        browser.press_keys("H")
        arriving = ".logbook li:nth-child(2) dd"
        check_looks(browser, f"{arriving} .chip", "herons", "canaries", "canaries impatient")
        check_looks(browser, ".bridge.next", "up next", "")
        check_looks(browser, ".bridge.suggested", "suggested", "")
        browser.press_keys("L")
        check_words(browser, ".tile[aria-current=true]")
        check_looks(browser, ".tile .earned", "earned", "")


def check_dialog(browser, way_out):
    check_words(browser, "dialog")
    browser.click(way_out)
    browser.wait_until_gone("dialog")


def read_every_screen(browser):
    for scheme in ["light", "dark"]:
        start(browser, scheme)
        check_words(browser, "main")
        browser.press_keys("ABC")
        browser.wait_for(".win")
        check_words(browser, "main")
        check_looks(browser, ".win .stars > *", "earned", "")

        # A hint and a warning, then a loss, and then "Copied" and a Restart to take back.
        browser.follow_link("tide-tour/2/1/CA")
        browser.wait_for(".logbook")
        browser.press_keys("RBDH")
        browser.wait_for(".bridge.losing")
        check_words(browser, "main")
        browser.press_keys("B")
        browser.wait_for(".loss")
        check_words(browser, "main")
        browser.run("navigator.clipboard.writeText = async text => {}")
        browser.press_keys("RS")
        check_words(browser, ".toast")
        check_words(browser, ".controls")

        browser.press_keys("B")
        browser.follow_link("tide-tour/2/1/CA")
        check_dialog(browser, "Open the link")
        browser.run("navigator.clipboard.writeText = () => Promise.reject(new DOMException())")
        for button, way_out in [
            ("Levels", "Close"), ("How to play", "Back to the bridges"), ("Share", "Close"),
        ]:
            browser.click(button)
            check_dialog(browser, way_out)


def tell_every_sign(browser):
    for scheme in ["light", "dark"]:
        start(browser, scheme)
        clubs = ["tulips", "herons", "canaries"]
        check_looks(browser, ".checklist .chip", *clubs)
        check_looks(browser, ".logbook .chip", *clubs, *[f"{club} impatient" for club in clubs])
        check_looks(browser, ".bridge", "", "up next", "suggested", "losing")
        check_looks(browser, ".bridge", "up", "up next", "up suggested")
        check_looks(browser, ".logbook li", "up", "up next")
        browser.press_keys("L")
        for tile in [".tile[aria-current=true]", ".tile[aria-current=false]"]:
            check_looks(browser, f"{tile} .stars > *", "earned", "")


with_browser(look_at_grand_tour, read_every_screen, tell_every_sign)
