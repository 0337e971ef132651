#!/usr/bin/env python3
"""Presses Copy link in a Chromium that refuses the clipboard.

It's a script because a page test's clipboard never refuses.
"""
import chromium

COPY_AFTER_A_CHANGE = """
  await press("Triangle")
  await press("Copy link")
  await new Promise(resume => setTimeout(resume, 1000))
  return [document.querySelector(".toasts").innerText, location.search]
"""

with chromium.session() as (browser, site):
    browser.call("Browser.setPermission", permission={"name": "clipboard-write"}, setting="denied")
    browser.visit(f"{site}/?folds=LLL&companions=0")
    said, query = browser.run(COPY_AFTER_A_CHANGE)
    assert said.splitlines()[0] == "The browser wouldn't copy it, but the same link is in the address bar.", said
    assert query.startswith("?folds=LRL&"), query
