#!/usr/bin/env python3
"""What the page tells apart by its looks has to stay apart in forced colors, light or dark.

Stet's page tests can't force the colors, so this drives Chromium itself. It takes a state away
from an element, and counts the pixels that change.
"""
import functools
import http.server
import json
import os
import shutil
import signal
import subprocess
import sys
import tempfile
import threading
import time

# The fewest pixels that a line through some letters may take, and that any other sign may.
LINE, SIGN = 4, 40

# A state is the elements that have it, the JavaScript that takes it from one, and its least size.
OUTLINED = (".hinted", "it.classList.remove('hinted')", SIGN)
UNSTRIKE = """for (const part of [it, ...it.querySelectorAll('*')]) {
    Object.assign(part.style, {textDecoration: 'none', backgroundImage: 'none', stroke: 'none'})
}"""
STRUCK_INITIAL = (".initial", UNSTRIKE, LINE)
STRUCK_NAME = ("[data-standing=crossed_out]", "it.dataset.standing = 'plain'", LINE)
DIMMED = ("[data-standing=dimmed]", "it.dataset.standing = 'plain'", SIGN)
PENCILLED = ("[data-mark=pencilled]", "it.dataset.mark = 'written'", SIGN)
CHOSEN = ("[aria-pressed=true]:not(.hinted)", "it.ariaPressed = 'false'", SIGN)
SWITCHED_ON = (":checked", "it.checked = false", SIGN)
ASIDE = (".aside", "it.classList.remove('aside')", SIGN)
CLASHING = (".initial.clashing", "it.classList.remove('clashing')", SIGN)
PLAYING = ("[aria-current]", "it.removeAttribute('aria-current')", SIGN)
SHOWING = ("[aria-selected=true]", "it.ariaSelected = 'false'", SIGN)

CROSS_OUT, HINT = ".cross-out input", "#hint"
BERTA, NURIA, PAU, FERRAN = [
    f".name[data-dancer={trade}]" for trade in ["baker", "nurse", "painter", "fisherman"]
]
SOLUTION = [
    "#seat-5-1", FERRAN, "#seat-5-2", NURIA, "#seat-5-3", PAU, "#seat-5-4", BERTA,
    "#arrival-5", BERTA, "#arrival-4", NURIA,
]

# A scene is a puzzle, what to click there, and the states that it then has.
SCENES = [
    ("sunday-2", [CROSS_OUT, "#arrival-5", PAU, HINT], [OUTLINED, STRUCK_INITIAL, SWITCHED_ON]),
    (
        "sunday-2",
        [CROSS_OUT, "#arrival-5", PAU, HINT, "#arrival-5"],
        [OUTLINED, STRUCK_NAME, STRUCK_INITIAL, CHOSEN],
    ),
    ("rehearsal-1", ["#memory-0 button", HINT, "#seat-3-1"], [OUTLINED, ASIDE, CHOSEN]),
    ("rehearsal-1", [BERTA], [CHOSEN]),
    (
        "rehearsal-1",
        ["#arrival-5", BERTA, CROSS_OUT, "#arrival-4", PAU, FERRAN, "#seat-3-1", PAU],
        [PENCILLED, DIMMED, STRUCK_NAME],
    ),
    (
        "rehearsal-1",
        [CROSS_OUT, "#seat-5-1", BERTA, "#arrival-4", BERTA, NURIA, PAU, FERRAN, "#seat-5-2"],
        [CLASHING, STRUCK_INITIAL],
    ),
    ("rehearsal-1", SOLUTION + [".moment"], [PLAYING, SHOWING]),
]

COUNT_CHANGES = """async pictures => {
    const [one, other] = await Promise.all(pictures.map(async text => {
        const bytes = Uint8Array.from(atob(text), letter => letter.charCodeAt(0))
        const bitmap = await createImageBitmap(new Blob([bytes]))
        const pen = new OffscreenCanvas(bitmap.width, bitmap.height).getContext('2d')
        pen.drawImage(bitmap, 0, 0)
        return pen.getImageData(0, 0, bitmap.width, bitmap.height).data
    }))
    let changes = 0
    for (let at = 0; at < one.length; at += 4) {
        changes += [0, 1, 2].some(part => Math.abs(one[at + part] - other[at + part]) > 64)
    }
    return changes
}"""


class Browser:
    """Chromium, which takes commands on file 3 and answers on file 4."""

    def __init__(self, chromium, profile):
        command = ["sh", "-c", 'exec "$@" 3<&0 4>&1 >/dev/null 2>&1', "sh", chromium, "--headless"]
        command += ["--no-sandbox", "--remote-debugging-pipe", f"--user-data-dir={profile}"]
        self.process = subprocess.Popen(command, stdin=subprocess.PIPE, stdout=subprocess.PIPE)
        self.unread, self.context, self.session = b"", None, {}

    def close(self):
        self.process.terminate()
        self.process.wait()

    def call(self, method, **params):
        message = {"id": 1, "method": method, "params": params, **self.session}
        self.process.stdin.write(json.dumps(message).encode() + b"\0")
        self.process.stdin.flush()
        while True:
            while b"\0" not in self.unread:
                self.unread += self.process.stdout.read1() or sys.exit("Chromium has gone.")
            text, self.unread = self.unread.split(b"\0", 1)
            reply = json.loads(text)
            if "id" in reply:
                assert "result" in reply, reply
                return reply["result"]

    def run(self, code):
        result = self.call(
            "Runtime.evaluate", expression=code, returnByValue=True, awaitPromise=True
        )
        assert "exceptionDetails" not in result, (code, result)
        return result["result"].get("value")

    def wait_for(self, selector):
        while not self.run(f"!!document.querySelector('{selector}')"):
            time.sleep(0.02)

    def set_scene(self, address, scheme, width, clicks):
        """Goes on in a new tab, which has nothing saved."""
        self.session = {}
        if self.context:
            self.call("Target.disposeBrowserContext", **self.context)
        self.context = self.call("Target.createBrowserContext")
        target = self.call("Target.createTarget", url="about:blank", **self.context)
        self.session = self.call("Target.attachToTarget", flatten=True, **target)
        self.call(
            "Emulation.setDeviceMetricsOverride",
            width=width, height=1400, deviceScaleFactor=1, mobile=False,
        )
        self.call("Emulation.setEmulatedMedia", features=[
            {"name": "forced-colors", "value": "active"},
            {"name": "prefers-color-scheme", "value": scheme},
            {"name": "prefers-reduced-motion", "value": "reduce"},
        ])
        self.call("Page.navigate", url=address)
        for selector in clicks:
            self.wait_for(selector)
            self.run(f"""document.querySelector('{selector}')
                .dispatchEvent(new MouseEvent('click', {{bubbles: true}}))
                new Promise(requestAnimationFrame)""")

    def picture(self, clip):
        self.run("for (const animation of document.getAnimations()) animation.finish()")
        return self.call("Page.captureScreenshot", clip=clip)["data"]

    def changes_without(self, selector, index, take_away):
        """Takes the state from a copy of the element, which stands in for it for one picture."""
        clip = self.run(f"""{{
            window.original = document.querySelectorAll('{selector}')[{index}]
            const {{y, height}} = original.getBoundingClientRect();
            ({{x: 0, y: scrollY + y - 24, width: innerWidth, height: height + 48, scale: 1}})
        }}""")
        pictures = [self.picture(clip)]
        self.run(f"window.it = original.cloneNode(true); original.replaceWith(it); {take_away}")
        pictures.append(self.picture(clip))
        self.run("it.replaceWith(original)")
        return self.run(f"({COUNT_CHANGES})({json.dumps(pictures)})")


def faults(browser, address, scheme, width):
    for puzzle, clicks, states in SCENES:
        browser.set_scene(f"{address}/?puzzle={puzzle}", scheme, width, clicks)
        for selector, take_away, least in states:
            browser.wait_for(selector)
            for index in range(browser.run(f"document.querySelectorAll('{selector}').length")):
                changes = browser.changes_without(selector, index, take_away)
                if changes < least:
                    name = browser.run("original.id || original.textContent")
                    scene = f"{scheme}, {width} wide, {puzzle}"
                    yield f"{scene}: {selector} changes {changes} pixels of {name}."


class QuietFiles(http.server.SimpleHTTPRequestHandler):
    def log_message(self, *_):
        pass


def give_up(*_):
    raise TimeoutError("The page or Chromium is stuck.")


signal.signal(signal.SIGALRM, give_up)
signal.alarm(300)

chromium = os.environ.get("CHROME_PATH") or os.environ.get("CHROME") or shutil.which("chromium")
assert chromium, "Put chromium on PATH, or set CHROME_PATH."
files = functools.partial(QuietFiles, directory=os.environ["SITE"])
server = http.server.ThreadingHTTPServer(("127.0.0.1", 0), files)
threading.Thread(target=server.serve_forever, daemon=True).start()

with tempfile.TemporaryDirectory(ignore_cleanup_errors=True) as profile:
    browser = Browser(chromium, profile)
    try:
        address = f"http://127.0.0.1:{server.server_port}"
        found = [
            fault
            for scheme in ["light", "dark"]
            for width in [1280, 390]
            for fault in faults(browser, address, scheme, width)
        ]
    finally:
        browser.close()

sys.exit("\n".join(found) or None)
