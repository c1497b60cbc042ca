#!/usr/bin/env python3
"""Chooses Undo as the browser's own menus do, and expects a field to keep the design's number.

A page test can only press keys.
"""
import sys

sys.dont_write_bytecode = True
from browser import Tab, open_browser

WIDTH = 'document.querySelector(".fitting input")'
DESIGN = "0-oak-0-nokit-oat-seat-room-250-350-left-0-back-0"


def main():
    with open_browser() as (browser, site):
        page = Tab(browser)
        page.open_room(f"{site}?sofa={DESIGN}")
        page.run(f"{WIDTH}.focus(); {WIDTH}.select()")
        page.call("Input.insertText", text="400")
        page.call("Input.dispatchKeyEvent", type="keyDown", key="Enter", text="\r")
        page.wait_for('localStorage.design?.includes("room-400")', "the width to be entered")
        page.call("Input.dispatchKeyEvent", type="rawKeyDown", commands=["undo"])
        shown = page.run(f"{WIDTH}.value")
        if shown != "400":
            sys.exit(f"the room is 400 cm wide, and its field says {shown}")


main()
