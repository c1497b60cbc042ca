#!/usr/bin/env python3
"""Takes the WebGL context away from the built page, and expects the turning view to come back.

A page test can't lose a context.
"""
import sys

sys.dont_write_bytecode = True
from browser import Tab, open_browser

CANVAS = 'document.querySelector("canvas")'
CONTEXT = f'{CANVAS}.getContext("webgl2")'


def open_still_page(browser, address):
    """With reduced motion the view doesn't turn, so one design always gives one picture."""
    page = Tab(browser)
    calm = {"name": "prefers-reduced-motion", "value": "reduce"}
    page.call("Emulation.setEmulatedMedia", features=[calm])
    page.call("Page.navigate", url=address)
    page.wait_for(f'{CANVAS}?.hasAttribute("width")', "the first picture")
    page.run(f"""
        var picture = {CANVAS}.toDataURL(), isLost = false
        var gpu = {CONTEXT}.getExtension("WEBGL_lose_context")
        {CANVAS}.addEventListener("webglcontextlost", () => isLost = true)
        {CANVAS}.addEventListener("webglcontextrestored", () => isLost = false)
    """)
    return page


def lose_and_restore(page, other, when_lost, when_restored):
    def make(state):
        (page if state == "visible" else other).call("Page.bringToFront")
        page.wait_for(f'document.visibilityState == "{state}"', f"the page to be {state}")

    make(when_lost)
    page.run("gpu.loseContext()")
    page.wait_for(f"isLost && {CANVAS}.toDataURL() != picture", "the picture to go")
    make(when_restored)
    page.run("gpu.restoreContext()")
    page.wait_for("!isLost", "the context to come back")
    make("visible")
    page.wait_for(
        f"{CANVAS}.toDataURL() == picture",
        f"the picture, which was lost while {when_lost} and restored while {when_restored}",
    )


def main():
    with open_browser() as (browser, site):
        other = Tab(browser)
        page = open_still_page(browser, site)
        for when_lost in ["visible", "hidden"]:
            for when_restored in ["visible", "hidden"]:
                lose_and_restore(page, other, when_lost, when_restored)


main()
