#!/usr/bin/env python3
"""Checks that Start never opens where New game was, whatever the window, the font or the scroll."""
from browser import check_windows

FAULTS = """(async () => {
  const button = name => [...document.querySelectorAll("button")].find(b => b.textContent == name)
  const drawn = () => new Promise(done => setTimeout(done))

  // A second tap lands a little way from the first, and a phone gives it to a button nearby.
  const least_gap = 24

  scrollTo(0, 0)
  const opener = button("New game").getBoundingClientRect()
  const most_scroll = document.documentElement.scrollHeight - innerHeight
  button("New game").click()
  while (!document.querySelector("dialog[open]")) await drawn()
  const start = button("Start").getBoundingClientRect()
  button("Not now").click()
  while (document.querySelector("dialog")) await drawn()

  const gap = Math.max(
    opener.left - start.right, start.left - opener.right,
    start.top - opener.bottom, opener.top - most_scroll - start.bottom,
  )
  return gap < least_gap ? [`Start can open ${Math.round(gap)} pixels from New game`] : []
})()"""

# A dialog that's too tall opens at the rival who is chosen. A friend is last, and nearest to Start.
STATES = {"under way": lambda tab: tab.open_game([{"slide": [7, "tuck"]}, {"clamp": 5}])}

check_windows(STATES, lambda tab: tab.run(FAULTS), drawn_count=100)
