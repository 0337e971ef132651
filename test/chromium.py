"""Serves the built site, and drives Chromium for the scripts in this folder."""
import contextlib
import functools
import http.server
import json
import os
import shutil
import subprocess
import tempfile
import threading

HELPERS = """
const button = async label => {
  for (let tries = 0; tries < 600; tries++) {
    const found = [...document.querySelectorAll("button")].find(it => it.innerText.trim() == label)
    if (found) return found
    await new Promise(resume => setTimeout(resume, 50))
  }
  throw new Error(`There's no button called ${label}.`)
}
const press = async label => {
  (await button(label)).click()
  await new Promise(resume => requestAnimationFrame(() => requestAnimationFrame(resume)))
}
"""


class QuietHandler(http.server.SimpleHTTPRequestHandler):
    def log_message(self, *_):
        pass


class Browser:
    """Drives one tab, by the DevTools protocol on descriptors 3 and 4."""

    def __init__(self, profile):
        program = os.environ.get("CHROME_PATH") or shutil.which("chromium")
        flags = ["--headless", "--no-sandbox", "--remote-debugging-pipe", f"--user-data-dir={profile}"]
        # Without a mouse, styles for hovering may not apply.
        flags += ["--window-size=1280,900", "--blink-settings=primaryHoverType=2,availableHoverTypes=2"]
        self.process = subprocess.Popen(
            ["sh", "-c", 'exec "$@" 3<&0 4>&1 </dev/null >/dev/null 2>&1', "sh", program, *flags],
            stdin=subprocess.PIPE, stdout=subprocess.PIPE)
        self.session = {}
        target = self.call("Target.createTarget", url="about:blank")
        self.session = self.call("Target.attachToTarget", flatten=True, **target)
        self.call("Page.enable")

    def receive(self, is_wanted):
        while True:
            text = b""
            while (byte := self.process.stdout.read(1)) != b"\0":
                assert byte, "Chromium has ended."
                text += byte
            if is_wanted(message := json.loads(text)):
                return message

    def call(self, method, **params):
        message = {"id": 1, "method": method, "params": params, **self.session}
        self.process.stdin.write(json.dumps(message).encode() + b"\0")
        self.process.stdin.flush()
        return self.receive(lambda message: "id" in message)["result"]

    def visit(self, address):
        self.call("Page.navigate", url=address)
        self.receive(lambda message: message.get("method") == "Page.loadEventFired")

    def run(self, code):
        expression = f"(async () => {{ {HELPERS}; {code} }})()"
        answer = self.call("Runtime.evaluate", expression=expression, awaitPromise=True, returnByValue=True)
        assert "exceptionDetails" not in answer, answer
        return answer["result"].get("value")

    def close(self):
        self.process.stdin.close()
        self.process.wait()


@contextlib.contextmanager
def session():
    """Gives a browser, and the site's address."""
    handler = functools.partial(QuietHandler, directory=os.environ["SITE"])
    server = http.server.ThreadingHTTPServer(("127.0.0.1", 0), handler)
    threading.Thread(target=server.serve_forever, daemon=True).start()
    with tempfile.TemporaryDirectory(ignore_cleanup_errors=True) as profile:
        browser = Browser(profile)
        try:
            yield browser, f"http://127.0.0.1:{server.server_port}"
        finally:
            browser.close()
