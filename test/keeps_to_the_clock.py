#!/usr/bin/env python3
"""Holds up Chromium between Unfold and Pause, and sees that all of that time is counted.

It's a script because a page test draws a frame at the end of each wait, so no time is left over.
"""
import chromium

# Ten folds with no companions take this long.
PLANNED_SECONDS = 7.5

# Gives the least and the most seconds that can have been played, and how far the slider has gone.
PLAY_WITHOUT_FRAMES = """
  const toggle = await button("Unfold")
  let least = 0, most = 0
  for (let turns = 0; turns < 3; turns++) {
    const before = performance.now()
    toggle.click()
    const start = performance.now()
    while (performance.now() < start + 500) {}
    least += performance.now() - start
    toggle.click()
    most += performance.now() - before
    await new Promise(resume => setTimeout(resume, 300))
  }
  return [least / 1000, most / 1000, document.querySelector("[aria-label='How far unfolded']").value / 200]
"""

with chromium.session() as (browser, site):
    browser.visit(f"{site}/?companions=0")
    least, most, part = browser.run(PLAY_WITHOUT_FRAMES)
    step = PLANNED_SECONDS / 200
    assert least - step <= part * PLANNED_SECONDS <= most + step, (least, most, part)
