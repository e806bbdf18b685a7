#!/usr/bin/env python3
"""Checks that the straps, grips, scores, glue and count are whole in any window and font."""
import pathlib

from browser import check_windows

FAULTS = pathlib.Path(__file__).with_name("whole.js").read_text()


def idle(turns):
    return [{"clamp": turn // 2 % 2} for turn in range(turns)]


def try_clamp(tab):
    tab.open_game(idle(60))
    tab.run("document.querySelector('#controls button').click()")


# These have the longest glue and count, the tallest controls, and the widest scores.
STATES = {
    "at the opening": lambda tab: tab.open_game([]),
    "with a move on trial": try_clamp,
    "won by 16 to 13": lambda tab: tab.open_game(idle(90) + ["pull"]),
}

check_windows(STATES, lambda tab: tab.run(FAULTS), drawn_count=40)
