#!/usr/bin/env python3
"""Presses R on the workbench in Chromium, with every set of modifiers.

It's a script because a page test has no Caps Lock, and can't see what's left to the browser.
"""
import itertools
import json

import chromium

MODIFIERS = ["shiftKey", "modifierCapsLock", "ctrlKey", "altKey", "metaKey"]

HELPERS = """
const held = () => [document.querySelector(".held").getAttribute("transform"), document.querySelector(".verdict").innerText]
const begin = () => press("Fit the next one by hand")
"""

# Gives the copy and its verdict, and whether the browser may still act on the key.
PRESS = """
  await begin()
  const event = new KeyboardEvent("keydown", { ...key, code: "KeyR", bubbles: true, cancelable: true })
  const isLeft = document.querySelector(focus).dispatchEvent(event)
  await press("Hint")
  const after = held()
  await press("Give up")
  return [after, isLeft]
"""

with chromium.session() as (browser, site):
    browser.visit(f"{site}/?folds=LLLL&companions=1")
    unturned = browser.run(f'{HELPERS}; await press("Nest"); await begin(); return held()')
    turned = browser.run(f'{HELPERS}; await press("Turn it"); const after = held(); await press("Give up"); return after')
    assert turned != unturned

    # With Shift and Caps Lock together, the letter's case depends on the system.
    for focus, letter, *are_on in itertools.product([".workbench", ".stage-bar button"], "rR", *[[False, True]] * 5):
        key = {"key": letter, **dict(zip(MODIFIERS, are_on))}
        found = browser.run(f'{HELPERS}; const key = {json.dumps(key)}, focus = "{focus}"; {PRESS}')
        is_the_browsers = key["ctrlKey"] or key["altKey"] or key["metaKey"]
        assert found == ([unturned, True] if is_the_browsers else [turned, False]), (focus, key, found)
