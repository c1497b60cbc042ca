#!/usr/bin/env python3
"""Chooses Undo as the browser's own menus do, and expects a field to keep the design's number.

A page test can only press keys.
"""
import http.server
import signal
import sys
import threading

sys.dont_write_bytecode = True
from lost_context import Site, Tab, chromium

WIDTH = 'document.querySelector(".fitting input")'
DESIGN = "0-oak-0-nokit-oat-seat-room-250-350-left-0-back-0"


def main():
    signal.alarm(300)
    server = http.server.ThreadingHTTPServer(("127.0.0.1", 0), Site)
    threading.Thread(target=server.serve_forever, daemon=True).start()
    with chromium() as browser:
        page = Tab(browser)
        page.call("Page.navigate", url=f"http://127.0.0.1:{server.server_port}/?sofa={DESIGN}")
        page.wait_for('!!document.querySelector("[role=tab]")', "the page")
        page.run('document.querySelectorAll("[role=tab]")[2].click()')
        page.wait_for(f"!!{WIDTH}", "Room")
        page.run(f"{WIDTH}.focus(); {WIDTH}.select()")
        page.call("Input.insertText", text="400")
        page.call("Input.dispatchKeyEvent", type="keyDown", key="Enter", text="\r")
        page.wait_for('localStorage.design?.includes("room-400")', "the width to be entered")
        page.call("Input.dispatchKeyEvent", type="rawKeyDown", commands=["undo"])
        shown = page.run(f"{WIDTH}.value")
        if shown != "400":
            sys.exit(f"the room is 400 cm wide, and its field says {shown}")


main()
