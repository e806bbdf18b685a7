#!/usr/bin/env python3
"""Checks a finger's slips where the browser scrolls after 8 pixels, as Android's does.

In a page test it waits for 15, so no tap there can be taken for a scroll.
"""
import sys

from browser import open_tab

FLORISTS = "document.querySelector('#leaf-5 .heading').getBoundingClientRect().toJSON()"
OUTCOME = """new Promise(done => setTimeout(done, 300))
  .then(() => [document.querySelector("#controls h2").textContent, scrollY > 10])"""

# For each slide down the screen, this has the headline afterward, and whether it scrolled the page
# by more than a slip.
CASES = {
    **{slip: ["Tuck Florists under Patel", False] for slip in (-10, -9, 9, 10)},
    -40: ["Yellow to move", True],
}


def touch(tab, kind, *points):
    tab.call("Input.dispatchTouchEvent", type=kind, touchPoints=points)


with open_tab(has_touch=True, flags=["--touch-slop-distance=8"]) as tab:
    tab.resize(844, 390)
    for slip, expected in CASES.items():
        tab.open_game([])
        box = tab.run(FLORISTS)
        x, y = box["x"] + box["width"] / 2, box["y"] + box["height"] / 2
        touch(tab, "touchStart", {"x": x, "y": y})
        for step in range(1, 21):
            touch(tab, "touchMove", {"x": x, "y": y + slip * step / 20})
        touch(tab, "touchEnd")
        if (outcome := tab.run(OUTCOME)) != expected:
            sys.exit(f"A slide of {slip} pixels down gave {outcome}, and not {expected}.")
