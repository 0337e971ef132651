#!/usr/bin/env python3
"""Drags a held copy in Chromium with the middle button, and then with the left.

It's a script because a page test's mouse has only the left button.
"""
import chromium

HELD = 'return document.querySelector(".held").getAttribute("transform")'


def drag(browser, button):
    """Gives the held copy's place after a drag across the middle of the workbench."""
    box = browser.run('return document.querySelector(".workbench").getBoundingClientRect().toJSON()')
    x, y = box["x"] + box["width"] / 2, box["y"] + box["height"] / 2
    for kind, across in [("mousePressed", 0), ("mouseMoved", 200), ("mouseReleased", 200)]:
        browser.call("Input.dispatchMouseEvent", type=kind, x=x + across, y=y, button=button, clickCount=1)
    return browser.run(f'await press("Hint"); {HELD}')


with chromium.session() as (browser, site):
    browser.visit(f"{site}/?folds=LLLL&companions=1")
    start = browser.run(f'await press("Nest"); await press("Fit the next one by hand"); {HELD}')
    assert drag(browser, "middle") == start
    assert drag(browser, "left") != start
