#!/usr/bin/env python3
"""Turns down ten winners of the largest nest in Chromium, with each search.

It's a script because a page test has no real clock or worker.
"""
import chromium

# A press takes about a second, and the rest is for a machine that's busy with other tests.
MOST_SECONDS = 15

# Gives the places that the companions have after each press, and the slowest press's time.
PRESS_TEN_TIMES = """
  const places = () => [...document.querySelectorAll(".stage .dragon")].slice(1).map(it => it.getAttribute("transform"))
  await press("Nest")
  await press("1")
  const nests = [places()]
  let slowest = 0
  for (let presses = 0; presses < 10; presses++) {
    const start = performance.now()
    await press("Not this one")
    while (document.querySelector(".searching")) await new Promise(resume => setTimeout(resume, 20))
    slowest = Math.max(slowest, performance.now() - start)
    nests.push(places())
  }
  return [nests, slowest / 1000]
"""

with chromium.session() as (browser, site):
    for reach in ["nearby", "anywhere", "tips"]:
        browser.visit(f"{site}/?folds=LRRRLLRRLLRL&companions=15&reach={reach}")
        nests, slowest = browser.run(PRESS_TEN_TIMES)
        print(f"{reach}: the slowest press took {slowest:.1f} s")
        assert slowest < MOST_SECONDS, (reach, slowest)
        for presses, nest in enumerate(nests):
            ruled_out = {earlier[0] for earlier in nests[:presses]}
            assert len(nest) == 15 and ruled_out.isdisjoint(nest), (reach, presses, nest)
