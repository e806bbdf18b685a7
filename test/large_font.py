#!/usr/bin/env python3
"""Checks that a larger font makes the words larger in proportion, and leaves the numbers whole."""
import pathlib
import sys

from browser import open_tab

FAULTS = pathlib.Path(__file__).with_name("whole.js").read_text()
SIZES = """[...document.querySelectorAll("main :is(h1, h2, p, small, strong, button)")]
  .map(words => parseFloat(getComputedStyle(words).fontSize))"""
CASES = [(24, 960, 950), (24, 1100, 800), (24, 667, 375), (20, 390, 844), (20, 1280, 800)]

failures = []
for has_touch in (False, True):
    with open_tab(has_touch) as tab:
        tab.open_game([])
        for font, width, height in CASES:
            tab.resize(width, height)
            tab.set_font_size(16)
            usual = tab.run(SIZES)
            tab.set_font_size(font)
            faults = tab.run(FAULTS)
            if any(abs(now - was * font / 16) > 0.01 for now, was in zip(tab.run(SIZES), usual)):
                faults.append("some words haven't grown with the font")
            if faults:
                failures.append(f"{width} by {height}, font {font}: {'; '.join(faults)}")
if failures:
    sys.exit("\n".join(failures))
