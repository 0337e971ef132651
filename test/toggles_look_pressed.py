#!/usr/bin/env python3
"""Sees in Chromium that each button that's turned on and off looks plainly different while it's on.

It's a script because a page test can't read colors.
"""
import chromium

# What WCAG asks of anything that shows a control's state.
LEAST_CONTRAST = 3

HELPERS = """
// One in a group or a table stands out from its neighbors, but these have none to be compared with.
const toggles = () => [...document.querySelectorAll("[aria-pressed]:not([role=group] *, table *)")].map(it => {
  const box = it.getBoundingClientRect()
  return [it.innerText.trim(), box.x + box.width / 2, box.y + box.height / 2]
})
// The button's color as it's seen, over all that's behind it.
const fill = element => {
  document.getAnimations().forEach(animation => animation.finish())
  const pen = document.createElement("canvas").getContext("2d"), layers = []
  for (let at = element; at; at = at.parentElement) layers.unshift(getComputedStyle(at).backgroundColor)
  for (const color of ["white", ...layers]) { pen.fillStyle = color; pen.fillRect(0, 0, 1, 1) }
  return [...pen.getImageData(0, 0, 1, 1).data].slice(0, 3)
}
"""


def luminance(color):
    parts = [part / 255 for part in color]
    red, green, blue = [part / 12.92 if part <= 0.04045 else ((part + 0.055) / 1.055) ** 2.4 for part in parts]
    return 0.2126 * red + 0.7152 * green + 0.0722 * blue


def contrast(one, other):
    darker, lighter = sorted([luminance(one), luminance(other)])
    return (lighter + 0.05) / (darker + 0.05)


def check(browser, site, scheme):
    browser.call("Emulation.setEmulatedMedia", features=[{"name": "prefers-color-scheme", "value": scheme}])
    browser.visit(f"{site}/?folds=L&companions=1")
    seen = set()
    for screen in ["Fold", "Color", "Paper", "Nest", "Fit the next one by hand"]:
        for label, x, y in browser.run(f'{HELPERS}; await press("{screen}"); return toggles()'):
            seen.add(label)
            # After a click the pointer is still over the button, but after a key it may not be.
            for pointer in [{"x": x, "y": y}, {"x": 0, "y": 0}]:
                browser.call("Input.dispatchMouseEvent", type="mouseMoved", **pointer)
                fills = [browser.run(f'{HELPERS}; await press("{label}"); return fill(await button("{label}"))') for _ in range(2)]
                assert contrast(*fills) >= LEAST_CONTRAST, f"In {scheme} mode, {label} only goes between {fills}."

    assert "Hint" in seen


with chromium.session() as (browser, site):
    for scheme in ["light", "dark"]:
        check(browser, site, scheme)
