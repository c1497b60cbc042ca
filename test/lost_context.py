#!/usr/bin/env python3
"""Takes the WebGL context away from the built page, and expects the turning view to come back.

A page test can't lose a context, so this drives Chromium through its debugging pipe.
"""
import contextlib
import http.server
import json
import os
import shutil
import signal
import subprocess
import sys
import tempfile
import threading
import time

CANVAS = 'document.querySelector("canvas")'
CONTEXT = f'{CANVAS}.getContext("webgl2")'


class Site(http.server.SimpleHTTPRequestHandler):
    def __init__(self, *request):
        super().__init__(*request, directory=os.environ["SITE"])

    def log_message(self, *_):
        pass


@contextlib.contextmanager
def chromium():
    names = [os.getenv("CHROME"), os.getenv("CHROME_PATH"), "chromium", "google-chrome"]
    program = next(name for name in names if name and shutil.which(name))
    flags = ["--headless", "--remote-debugging-pipe", "--disable-background-networking"]
    flags += ["--enable-unsafe-swiftshader", "--window-size=500,800"]

    # Chromium's own sandbox doesn't start for root.
    flags += ["--no-sandbox"] if os.getuid() == 0 else []
    with tempfile.TemporaryDirectory(ignore_cleanup_errors=True) as profile:
        # The pipe is its files 3 and 4.
        command = ["sh", "-c", 'exec "$@" 3<&0 4>&1 >/dev/null 2>&1', "sh", program]
        command += [*flags, f"--user-data-dir={profile}"]
        with subprocess.Popen(command, stdin=subprocess.PIPE, stdout=subprocess.PIPE) as browser:
            try:
                yield browser
            finally:
                browser.terminate()


def call(browser, method, session="", **params):
    request = {"id": 1, "method": method, "params": params, "sessionId": session}
    browser.stdin.write(json.dumps(request).encode() + b"\0")
    browser.stdin.flush()
    while True:
        reply = json.loads(b"".join(iter(lambda: browser.stdout.read(1) or b"\0", b"\0")))
        if "id" in reply:
            return reply["result"]


class Tab:
    def __init__(self, browser):
        target = call(browser, "Target.createTarget", url="about:blank")
        self.browser = browser
        self.session = call(browser, "Target.attachToTarget", flatten=True, **target)["sessionId"]

    def call(self, method, **params):
        return call(self.browser, method, self.session, **params)

    def run(self, script):
        return self.call("Runtime.evaluate", expression=script)["result"].get("value")

    def wait_for(self, condition, what):
        deadline = time.monotonic() + 60
        while not self.run(condition):
            if time.monotonic() > deadline:
                sys.exit(f"waited a minute for {what}")
            time.sleep(0.1)


def open_still_page(browser, address):
    """With reduced motion the view doesn't turn, so one design always gives one picture."""
    page = Tab(browser)
    calm = {"name": "prefers-reduced-motion", "value": "reduce"}
    page.call("Emulation.setEmulatedMedia", features=[calm])
    page.call("Page.navigate", url=address)
    page.wait_for(f'{CANVAS}?.hasAttribute("width")', "the first picture")
    page.run(f"""
        var picture = {CANVAS}.toDataURL(), isLost = false
        var gpu = {CONTEXT}.getExtension("WEBGL_lose_context")
        {CANVAS}.addEventListener("webglcontextlost", () => isLost = true)
        {CANVAS}.addEventListener("webglcontextrestored", () => isLost = false)
    """)
    return page


def lose_and_restore(page, other, when_lost, when_restored):
    def make(state):
        (page if state == "visible" else other).call("Page.bringToFront")
        page.wait_for(f'document.visibilityState == "{state}"', f"the page to be {state}")

    make(when_lost)
    page.run("gpu.loseContext()")
    page.wait_for(f"isLost && {CANVAS}.toDataURL() != picture", "the picture to go")
    make(when_restored)
    page.run("gpu.restoreContext()")
    page.wait_for("!isLost", "the context to come back")
    make("visible")
    page.wait_for(
        f"{CANVAS}.toDataURL() == picture",
        f"the picture, which was lost while {when_lost} and restored while {when_restored}",
    )


def main():
    signal.alarm(300)
    server = http.server.ThreadingHTTPServer(("127.0.0.1", 0), Site)
    threading.Thread(target=server.serve_forever, daemon=True).start()
    with chromium() as browser:
        other = Tab(browser)
        page = open_still_page(browser, f"http://127.0.0.1:{server.server_port}/")
        for when_lost in ["visible", "hidden"]:
            for when_restored in ["visible", "hidden"]:
                lose_and_restore(page, other, when_lost, when_restored)


if __name__ == "__main__":
    main()
