#!/usr/bin/env python3
"""Times Find a place in the built page, for the longest sofas in the largest, fullest rooms.

A page test's clock is simulated, so it can't tell whether the page would freeze.
"""
import sys

sys.dont_write_bytecode = True
from browser import Tab, open_browser

MOST_SECONDS = 1

# Screens from wall to wall put every piece and obstacle in every row of the search, and leave no
# place, so that every choice of walls is searched, for the mirrored sofa too.
ROOMS = [
    f"{heading}-oak-2-nokit-oat-left_arm{'-seat' * 20}-right_arm-room-3000-3000-{place}-back-0"
    + "".join(f"-pillar-{left}-0-1-3000" for left in lefts)
    for heading in [0, 1]
    for place in ["left-0", "centered-0"]
    for lefts in [range(2760, 0, -230), range(1000, 2200, 100)]
]

# A diagonal aisle that's just too narrow stops the search from ruling out any band of rows at once.
ROOMS.append(
    f"1-oak-2-nokit-oat-left_arm{'-seat' * 20}-right_arm-room-3000-3000-left-0-back-0"
    + "".join(
        f"-cabinet-{at + 67}-0-{2933 - at}-{at}-cabinet-0-{at + 67}-{at}-{2933 - at}"
        for at in range(400, 2700, 440)
    )
)


def seconds_to_search(page, address):
    """It's the page's own processor time, so a busy machine doesn't lengthen it."""

    def used():
        metrics = page.call("Performance.getMetrics")["metrics"]
        return next(metric["value"] for metric in metrics if metric["name"] == "ThreadTime")

    page.call("Page.addScriptToEvaluateOnNewDocument", source="delete WebGL2RenderingContext")
    page.call("Page.enable")
    page.open_room(address)
    page.call("Performance.enable")
    before = used()
    page.run('document.querySelector(".finder button").click()')
    page.wait_for('document.body.innerText.includes("even after Mirror")', "the answer")
    return used() - before


def main():
    with open_browser() as (browser, site):
        for room in ROOMS:
            seconds = seconds_to_search(Tab(browser), f"{site}?sofa={room}")
            print(f"{seconds:.2f} s")
            if seconds > MOST_SECONDS:
                sys.exit(f"Find a place held the page for {seconds:.1f} s in {room}")


main()
