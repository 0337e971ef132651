#!/usr/bin/env python3
"""Fills the largest sheets in Chromium, and scrubs through a full one's unfolding.

It's a script because a page test has no real clock or worker, and is slow to read so many paths.
"""
import chromium

# These take under two seconds, and the rest is for a machine that's busy with other tests.
MOST_SECONDS = 15

OPEN_FULL = f"""
  await press("Paper")
  const report = () => document.querySelector(".report").innerText
  while (!report().includes("is full") && performance.now() < {MOST_SECONDS * 1000}) {{
    await new Promise(resume => setTimeout(resume, 20))
  }}
"""

# Gives the slider's positions at which a strip or an outline is off the sheet.
SCRUB = """
  const choose = (label, value, event) => {
    const control = document.querySelector(`[aria-label="${label}"]`)
    control.value = value
    control.dispatchEvent(new Event(event, { bubbles: true }))
  }
  const sheet = document.querySelector(".print rect").getBoundingClientRect()
  const isOff = box => box.left < sheet.left || box.right > sheet.right || box.top < sheet.top || box.bottom > sheet.bottom
  const cutOff = [], counts = new Set()
  for (const motion of ["by_fold", "all_at_once"]) {
    choose("How the creases open", motion, "change")
    for (let step = 0; step <= 200; step++) {
      choose("How far unfolded", step, "input")
      await new Promise(resume => setTimeout(resume))
      const drawn = [...document.querySelectorAll(".dragon, .destination")]
      if (drawn.some(it => isOff(it.getBoundingClientRect()))) cutOff.push(`${motion} ${step}`)
      counts.add(document.querySelectorAll(".dragon").length)
    }
  }
  return [cutOff, counts.size]
"""

with chromium.session() as (browser, site):
    for query, fillers in [
        ("folds=LRRRRRRR&companions=3&paper=a3&segment=2", 164),
        ("folds=LLLLLLLLLLLL&companions=0&paper=a3&segment=2", 6),
        ("folds=LLLLLL&companions=3&paper=a4&segment=4", 76),
    ]:
        browser.visit(f"{site}/?{query}&fill=on")
        report = browser.run(f"{OPEN_FULL}; return report()")
        assert report.endswith(f"The sheet is full: {fillers} fillers."), (query, report)

    cut_off, stages = browser.run(SCRUB)
    assert cut_off == [] and stages > 70, (cut_off, stages)
