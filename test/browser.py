"""Serves the built page, and drives Chromium through its debugging pipe, for the scripts here.

It has no #! line, so `stet test --scripts` doesn't take it for a test.
"""
import contextlib
import http.server
import json
import os
import shutil
import signal
import subprocess
import sys
import tempfile
import threading
import time


class Site(http.server.SimpleHTTPRequestHandler):
    def __init__(self, *request):
        super().__init__(*request, directory=os.environ["SITE"])

    def log_message(self, *_):
        pass


@contextlib.contextmanager
def chromium():
    names = [os.getenv("CHROME"), os.getenv("CHROME_PATH"), "chromium", "google-chrome"]
    program = next(name for name in names if name and shutil.which(name))
    flags = ["--headless", "--remote-debugging-pipe", "--disable-background-networking"]
    flags += ["--enable-unsafe-swiftshader", "--window-size=500,800"]

    # Chromium's own sandbox doesn't start for root.
    flags += ["--no-sandbox"] if os.getuid() == 0 else []
    with tempfile.TemporaryDirectory(ignore_cleanup_errors=True) as profile:
        # The pipe is its files 3 and 4.
        command = ["sh", "-c", 'exec "$@" 3<&0 4>&1 >/dev/null 2>&1', "sh", program]
        command += [*flags, f"--user-data-dir={profile}"]
        with subprocess.Popen(command, stdin=subprocess.PIPE, stdout=subprocess.PIPE) as browser:
            try:
                yield browser
            finally:
                browser.terminate()


@contextlib.contextmanager
def open_browser():
    """Gives the browser and the site's address. The script is ended if it takes five minutes."""
    signal.alarm(300)
    server = http.server.ThreadingHTTPServer(("127.0.0.1", 0), Site)
    threading.Thread(target=server.serve_forever, daemon=True).start()
    with chromium() as browser:
        yield browser, f"http://127.0.0.1:{server.server_port}/"


def call(browser, method, session="", **params):
    request = {"id": 1, "method": method, "params": params, "sessionId": session}
    browser.stdin.write(json.dumps(request).encode() + b"\0")
    browser.stdin.flush()
    while True:
        reply = json.loads(b"".join(iter(lambda: browser.stdout.read(1) or b"\0", b"\0")))
        if "id" in reply:
            return reply["result"]


class Tab:
    def __init__(self, browser):
        target = call(browser, "Target.createTarget", url="about:blank")
        self.browser = browser
        self.session = call(browser, "Target.attachToTarget", flatten=True, **target)["sessionId"]

    def call(self, method, **params):
        return call(self.browser, method, self.session, **params)

    def run(self, script):
        return self.call("Runtime.evaluate", expression=script)["result"].get("value")

    def wait_for(self, condition, what):
        deadline = time.monotonic() + 60
        while not self.run(condition):
            if time.monotonic() > deadline:
                sys.exit(f"waited a minute for {what}")
            time.sleep(0.1)

    def open_room(self, address):
        self.call("Page.navigate", url=address)
        self.wait_for('!!document.querySelector("[role=tab]")', "the page")
        self.run('document.querySelectorAll("[role=tab]")[2].click()')
        self.wait_for('!!document.querySelector(".fitting")', "Room")
