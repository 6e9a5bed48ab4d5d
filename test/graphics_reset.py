#!/usr/bin/env python3
"""Crashes Chromium's GPU process, and sees that the built page's picture comes back as it was.

A page test can't do this, since its canvases aren't on a GPU. This tries the tunnels, and
slow/graphics_reset.sh has it try every view.
"""
import functools
import http.server
import json
import os
import select
import shutil
import subprocess
import sys
import tempfile
import threading
import time

SAVE = '{"station":38,"entries":[{"relic":"mug"}]}'

# The buttons that lead to each view. A rewind is painted afresh until it's back at today.
VIEWS = [
    ["Carry on"],
    [],
    ["Carry on", "Map"],
    ["Carry on", "Examine"],
    ["Carry on", "Read the wall"],
    ["Carry on", "Examine", "Just rewind"],
    ["Carry on", "Examine", "Just rewind", "Let the years pass"],
]

FLAGS = """--headless --remote-debugging-pipe --no-sandbox --window-size=600,400 --use-gl=angle
    --use-angle=swiftshader --enable-unsafe-swiftshader --ignore-gpu-blocklist
    --enable-gpu-rasterization --disable-gpu-process-crash-limit""".split()


class Chromium:
    """One tab, driven by the DevTools protocol, which Chromium speaks on files 3 and 4."""

    def __init__(self, program, profile):
        self.process = subprocess.Popen(
            ["sh", "-c", 'exec "$@" 3<&0 4>&1 >/dev/null', "sh", program, *FLAGS, f"--user-data-dir={profile}"],
            stdin=subprocess.PIPE, stdout=subprocess.PIPE, stderr=subprocess.DEVNULL, bufsize=0,
        )
        self.unread, self.last_id, self.session = b"", 0, {}
        target = self.call("Target.createTarget", url="about:blank")
        self.session = self.call("Target.attachToTarget", flatten=True, **target)

    def call(self, method, **params):
        self.last_id += 1
        session = {} if method.startswith("Browser.") else self.session
        request = {"id": self.last_id, "method": method, "params": params, **session}
        self.process.stdin.write(json.dumps(request).encode() + b"\0")
        while True:
            while b"\0" not in self.unread:
                assert select.select([self.process.stdout], [], [], 120)[0], f"{method} hung"
                more = self.process.stdout.read(1 << 20)
                assert more, "Chromium has ended"
                self.unread += more
            message, self.unread = self.unread.split(b"\0", 1)
            reply = json.loads(message)
            if reply.get("id") == self.last_id:
                assert "error" not in reply, reply
                return reply["result"]

    def run(self, script):
        reply = self.call("Runtime.evaluate", expression=script, awaitPromise=True, returnByValue=True)
        assert "exceptionDetails" not in reply, reply
        return reply["result"].get("value")

    def close(self):
        self.process.stdin.close()
        try:
            self.process.wait(20)
        except subprocess.TimeoutExpired:
            self.process.kill()


class Site(http.server.SimpleHTTPRequestHandler):
    def log_message(self, *_):
        pass


def wait_until(condition, failure):
    deadline = time.monotonic() + 60
    while not condition():
        assert time.monotonic() < deadline, failure
        time.sleep(0.1)


def press(tab, label):
    find = f"""[...document.querySelectorAll("button")]
        .find(button => (button.ariaLabel ?? button.textContent).trim() == {json.dumps(label)})"""
    wait_until(lambda: tab.run(f"{find} !== undefined"), f"there's no {label}")
    tab.run(f"{find}.click()")


def picture(tab):
    """A small copy of the next frame. Reading the canvas itself could take it off the GPU."""
    return tab.run("""new Promise(requestAnimationFrame).then(() => {
        const pen = new OffscreenCanvas(150, 100).getContext("2d", { willReadFrequently: true })
        pen.imageSmoothingQuality = "high"
        pen.drawImage(document.querySelector("#glacier"), 0, 0, 150, 100)
        return [...pen.getImageData(0, 0, 150, 100).data]
    })""")


def is_same(one, other):
    # A browser may draw without its GPU after a crash, which smooths edges a little differently.
    return sum(abs(a - b) > 24 for a, b in zip(one, other)) < len(one) / 1000


def settled_picture(tab):
    pictures = [picture(tab)]

    def has_settled():
        time.sleep(0.3)
        pictures.append(picture(tab))
        return len(pictures) > 2 and all(is_same(it, pictures[-1]) for it in pictures[-3:-1])

    wait_until(has_settled, "the picture never held still")
    return pictures[-1]


def check(tab, address, buttons):
    tab.call("Page.navigate", url=address)
    for label in buttons:
        press(tab, label)
    before, saved = settled_picture(tab), tab.run("localStorage.journal")
    assert len(set(before)) > 100, "nothing was drawn"

    tab.run('document.querySelector("#glacier").oncontextlost = () => { window.wasLost = true }')
    tab.call("Browser.crashGpuProcess")
    wait_until(lambda: tab.run("window.wasLost"), "the crash didn't reach the canvas")
    wait_until(lambda: is_same(picture(tab), before), f"the picture didn't come back after {buttons}")
    assert tab.run("localStorage.journal") == saved, "the save changed"


def main():
    names = [os.environ.get("CHROME"), os.environ.get("CHROME_PATH"), "chromium", "google-chrome"]
    program = next(filter(None, (shutil.which(name) for name in names if name)), None)
    if program is None:
        sys.exit("This needs Chromium.")
    handler = functools.partial(Site, directory=os.environ["SITE"])
    server = http.server.ThreadingHTTPServer(("127.0.0.1", 0), handler)
    threading.Thread(target=server.serve_forever, daemon=True).start()
    address = f"http://127.0.0.1:{server.server_port}/"
    with tempfile.TemporaryDirectory(ignore_cleanup_errors=True) as profile:
        tab = Chromium(program, profile)
        try:
            tab.call("Page.enable")
            tab.call("Page.addScriptToEvaluateOnNewDocument", source=f"localStorage.journal = '{SAVE}'")
            tab.call("Emulation.setDeviceMetricsOverride", width=600, height=400, deviceScaleFactor=1, mobile=False)

            # Nothing twinkles then, so one frame is like the next.
            tab.call("Emulation.setEmulatedMedia", features=[{"name": "prefers-reduced-motion", "value": "reduce"}])
            for buttons in VIEWS if "--every-view" in sys.argv else VIEWS[:1]:
                check(tab, address, buttons)
        finally:
            tab.close()


if __name__ == "__main__":
    main()
