#!/usr/bin/env python3
"""A browser wipes its canvases when its graphics process restarts, and the map has to come back.

A page test can't bring that about, so this drives the built page in Chromium.
"""
import sys

sys.dont_write_bytecode = True
from browser import skip, with_browser

# The middle of the basin's left half is open water, and is painted only on the backdrop.
SHOWS_WATER = """(() => {
  const canvas = document.querySelector("canvas");
  const x = canvas.width * (0.5 - 220 / 1310), y = canvas.height / 2;
  return canvas.getContext("2d").getImageData(x, y, 1, 1).data.join() == "79,159,176,255";
})()"""

# Collects the pen of every canvas that the page paints on, whether or not it's shown.
COLLECT_PENS = """{
  window.pens = new Set();
  const getContext = HTMLCanvasElement.prototype.getContext;
  HTMLCanvasElement.prototype.getContext = function (...options) {
    const pen = getContext.apply(this, options);
    pens.add(pen);
    return pen;
  };
}"""


def wipe_every_canvas(browser):
    browser.call("Page.enable", browser.tab)
    browser.call("Page.addScriptToEvaluateOnNewDocument", browser.tab, source=COLLECT_PENS)
    browser.open_game()
    for moment, step in [
        ("at rest", ""),
        ("in a ride", 'document.querySelector(".bridge").click()'),
        ("a third time", ""),
    ]:
        browser.run(step)
        assert browser.run("pens.forEach(pen => pen.reset()); pens.size") >= 1
        assert browser.becomes_true(SHOWS_WATER), f"the map is gone after a wipe {moment}"


def restart_graphics(browser):
    browser.open_game()
    browser.run('document.querySelector("canvas").oncontextrestored = () => window.isBack = true')
    browser.call("Browser.crashGpuProcess")
    if not browser.becomes_true("window.isBack"):
        skip("this Chromium keeps its canvases when its graphics process restarts")
    assert browser.becomes_true(SHOWS_WATER), "the map is gone after a restart of the graphics"


with_browser(wipe_every_canvas, restart_graphics)
