#!/usr/bin/env python3
"""Sees in Chromium that each button that's turned on and off looks plainly different while it's on.

It's a script because a page test can't read colors.
"""
import functools
import http.server
import json
import os
import shutil
import subprocess
import tempfile
import threading

# What WCAG asks of anything that shows a control's state.
LEAST_CONTRAST = 3

HELPERS = """
const button = async label => {
  for (let tries = 0; tries < 600; tries++) {
    const found = [...document.querySelectorAll("button")].find(it => it.innerText.trim() == label)
    if (found) return found
    await new Promise(resume => setTimeout(resume, 50))
  }
  throw new Error(`There's no button called ${label}.`)
}
const press = async label => {
  (await button(label)).click()
  await new Promise(resume => requestAnimationFrame(() => requestAnimationFrame(resume)))
}
// One in a group or a table stands out from its neighbors, but these have none to be compared with.
const toggles = () => [...document.querySelectorAll("[aria-pressed]:not([role=group] *, table *)")].map(it => {
  const box = it.getBoundingClientRect()
  return [it.innerText.trim(), box.x + box.width / 2, box.y + box.height / 2]
})
// The button's color as it's seen, over all that's behind it.
const fill = element => {
  document.getAnimations().forEach(animation => animation.finish())
  const pen = document.createElement("canvas").getContext("2d"), layers = []
  for (let at = element; at; at = at.parentElement) layers.unshift(getComputedStyle(at).backgroundColor)
  for (const color of ["white", ...layers]) { pen.fillStyle = color; pen.fillRect(0, 0, 1, 1) }
  return [...pen.getImageData(0, 0, 1, 1).data].slice(0, 3)
}
"""


class QuietHandler(http.server.SimpleHTTPRequestHandler):
    def log_message(self, *_):
        pass


class Browser:
    """Drives one tab, by the DevTools protocol on descriptors 3 and 4."""

    def __init__(self, profile):
        program = os.environ.get("CHROME_PATH") or shutil.which("chromium")
        flags = ["--headless", "--no-sandbox", "--remote-debugging-pipe", f"--user-data-dir={profile}"]
        # Without a mouse, styles for hovering may not apply.
        flags += ["--window-size=1280,900", "--blink-settings=primaryHoverType=2,availableHoverTypes=2"]
        self.process = subprocess.Popen(
            ["sh", "-c", 'exec "$@" 3<&0 4>&1 </dev/null >/dev/null 2>&1', "sh", program, *flags],
            stdin=subprocess.PIPE, stdout=subprocess.PIPE)
        self.session = {}
        target = self.call("Target.createTarget", url="about:blank")
        self.session = self.call("Target.attachToTarget", flatten=True, **target)
        self.call("Page.enable")

    def receive(self, is_wanted):
        while True:
            text = b""
            while (byte := self.process.stdout.read(1)) != b"\0":
                assert byte, "Chromium has ended."
                text += byte
            if is_wanted(message := json.loads(text)):
                return message

    def call(self, method, **params):
        message = {"id": 1, "method": method, "params": params, **self.session}
        self.process.stdin.write(json.dumps(message).encode() + b"\0")
        self.process.stdin.flush()
        return self.receive(lambda message: "id" in message)["result"]

    def visit(self, address):
        self.call("Page.navigate", url=address)
        self.receive(lambda message: message.get("method") == "Page.loadEventFired")

    def run(self, code):
        expression = f"(async () => {{ {HELPERS}; {code} }})()"
        answer = self.call("Runtime.evaluate", expression=expression, awaitPromise=True, returnByValue=True)
        assert "exceptionDetails" not in answer, answer
        return answer["result"].get("value")

    def close(self):
        self.process.stdin.close()
        self.process.wait()


def luminance(color):
    parts = [part / 255 for part in color]
    red, green, blue = [part / 12.92 if part <= 0.04045 else ((part + 0.055) / 1.055) ** 2.4 for part in parts]
    return 0.2126 * red + 0.7152 * green + 0.0722 * blue


def contrast(one, other):
    darker, lighter = sorted([luminance(one), luminance(other)])
    return (lighter + 0.05) / (darker + 0.05)


def check(browser, site, scheme):
    browser.call("Emulation.setEmulatedMedia", features=[{"name": "prefers-color-scheme", "value": scheme}])
    browser.visit(f"{site}/?folds=L&companions=1")
    seen = set()
    for screen in ["Fold", "Color", "Nest", "Fit the next one by hand"]:
        for label, x, y in browser.run(f'await press("{screen}"); return toggles()'):
            seen.add(label)
            # After a click the pointer is still over the button, but after a key it may not be.
            for pointer in [{"x": x, "y": y}, {"x": 0, "y": 0}]:
                browser.call("Input.dispatchMouseEvent", type="mouseMoved", **pointer)
                fills = [browser.run(f'await press("{label}"); return fill(await button("{label}"))') for _ in range(2)]
                assert contrast(*fills) >= LEAST_CONTRAST, f"In {scheme} mode, {label} only goes between {fills}."

    assert "Hint" in seen


def main():
    handler = functools.partial(QuietHandler, directory=os.environ["SITE"])
    server = http.server.ThreadingHTTPServer(("127.0.0.1", 0), handler)
    threading.Thread(target=server.serve_forever, daemon=True).start()
    with tempfile.TemporaryDirectory(ignore_cleanup_errors=True) as profile:
        browser = Browser(profile)
        try:
            for scheme in ["light", "dark"]:
                check(browser, f"http://127.0.0.1:{server.server_port}", scheme)
        finally:
            browser.close()


main()
