#!/usr/bin/env python3
"""Prints to PDF in Chromium, and measures what's on the page.

It's a script because a page test isn't split into sheets of paper.
"""
import base64
import dataclasses
import math
import re
import zlib

import chromium

MM_PER_POINT = 25.4 / 72


@dataclasses.dataclass
class Page:
    """Its lengths are in millimeters."""
    size: list
    # The size of each filled rectangle, and the length of a segment in each stroked band.
    rectangles: list
    bands: list
    has_text: bool


def print_page(browser):
    pdf = base64.b64decode(browser.call("Page.printToPDF", preferCSSPageSize=True)["data"])
    boxes = re.findall(rb"/MediaBox \[0 0 (\S+) (\S+)\]", pdf)
    assert len(boxes) == 1, f"There are {len(boxes)} pages."
    words = zlib.decompress(re.search(rb"stream\n(.*?)\nendstream", pdf, re.S)[1]).decode().split()
    page = Page([float(side) * MM_PER_POINT for side in boxes[0]], [], [], "BT" in words)

    scales = [MM_PER_POINT]
    for at, word in enumerate(words):
        if word == "q":
            scales.append(scales[-1])
        elif word == "Q":
            scales.pop()
        elif word == "cm":
            scales[-1] *= math.hypot(float(words[at - 6]), float(words[at - 5]))
        elif word == "f":
            page.rectangles.append([float(side) * scales[-1] for side in words[at - 3:at - 1]])
        elif word == "S":
            page.bands.append(1000 * scales[-1])

    return page


def are_near(lengths, expected, tolerance):
    return all(abs(length - other) <= tolerance for length, other in zip(lengths, expected, strict=True))


def expect_true_size(page, size, segment, bands):
    # Chromium rounds the page itself to whole points, but not what's on it.
    assert are_near(page.size, size, MM_PER_POINT), page.size
    [sheet] = page.rectangles
    assert are_near(sheet, size, 0.02), sheet
    assert are_near(page.bands, [segment] * bands, 0.001), (len(page.bands), page.bands[0])


def check_each_paper(browser, site):
    for name, short, long in [("a4", 210, 297), ("a3", 297, 420), ("letter", 215.9, 279.4)]:
        for orientation, width, height in [("portrait", short, long), ("landscape", long, short)]:
            browser.visit(f"{site}/?folds=L&companions=0&paper={name}&orientation={orientation}")
            browser.run('await button("Print")')
            page = print_page(browser)
            expect_true_size(page, [width, height], min(width - 20, height - 30) / 4, bands=1)
            assert page.has_text


def check_zoomed_and_halfway(browser, site):
    browser.visit(f"{site}/?paper=a4&orientation=landscape&caption=off")
    browser.run("""
      await press("Copy link")
      const slider = document.querySelector("[aria-label='How far unfolded']")
      slider.value = 100
      slider.dispatchEvent(new Event("input", { bubbles: true }))
      await press("Paper")
      document.querySelector("[aria-label='Zoom in']").click()
    """)
    page = print_page(browser)
    expect_true_size(page, [297, 210], 190 / 59, bands=4 * 64)
    assert not page.has_text


def check_the_largest_fill(browser, site):
    """It's printed straight away, while the fill is still being worked out."""
    browser.visit(f"{site}/?folds=LRRRRRRR&companions=3&paper=a3&fill=on&segment=2")
    browser.run('await button("Print")')
    expect_true_size(print_page(browser), [297, 420], 2, bands=168 * 64)


def check_the_screen(browser, site):
    browser.visit(f"{site}/?folds=L&companions=1&orientation=landscape")
    browser.run('await press("Nest"); await press("Fit the next one by hand")')
    page = print_page(browser)
    [sheet] = page.rectangles
    assert are_near(sheet, [page.size[0], page.size[0] * 5 / 6], 0.5) and len(page.bands) == 2, page


def check_the_button(browser, site):
    browser.visit(f"{site}/?folds=L&companions=1&paper=a4")
    dragons = browser.run("""
      const printed = new Promise(resume => addEventListener("beforeprint", () => {
        resume(document.querySelectorAll(".printout .dragon").length)
      }))
      await press("Print")
      return Promise.race([printed, new Promise(resume => setTimeout(resume, 10000))])
    """)
    assert dragons == 2, dragons


with chromium.session() as (browser, site):
    check_each_paper(browser, site)
    check_zoomed_and_halfway(browser, site)
    check_the_largest_fill(browser, site)
    check_the_screen(browser, site)
    check_the_button(browser, site)
