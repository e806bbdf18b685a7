# Reviews

## 2027-01-08, at 8071944

Two bugs, both in what the page shows. None was found in the rules, the rivals or the saves.

### What was tried

All of it was on the built page in Chromium, with no real phone or screen reader.

- Eleven games to their end, by mouse and keys, against a friend and all four levels, with one under
  the old rules. Grips, straps, scores, glue, and what was foretold of each pull and snap matched a
  separate model of README.md's rules over 507 turns, 18 snaps and 9 riffles.
- The Temp's cases 2, 3, 5 and 6, and its luck after Undo and a reload.
- 600 tips, against a search of the rules alone. Every "wins" and "loses" was right.
- Thirteen damaged or odd saves, full storage, an old game of 2,000 turns, and a tab that was frozen
  or left and gone back to while another played on.
- Double clicks and taps, swipes that begin on a page, keys under a dialog, and 315 window sizes.

### Bugs

**1. In a small window, every strap's numbers are cut off.**

- Input: open any game in a window of 640 by 480, with a mouse or a touch screen. That's also a
  window of 1280 by 960 zoomed to 200%. It happens from 540 to 640 wide and 430 to 500 high, and at
  667 by 480 and 683 by 500. It doesn't at 700 wide, or at 501 high.
- Right answer: each strap can be read whole, as in "25/40". README.md gives its layout for a phone
  on its side to "any window from 540 to 1100 pixels wide and at most 500 high", and says that each
  strap's number can be read. The straps are how a player sees what's close to tearing.
- What it did: all 14 straps of the first deal are sliced at the drawing's edges. With a touch
  screen, Novak's "25/40" reads "25", and Cobblers' "27/40" reads "40". At 550 by 490 hardly a digit
  is left. No scroll brings them back.

**2. A clamp that's picked but not yet moved can foretell the wrong winner.** This one is slight,
since that move can't be made, and the line is right once the clamp has moved.

- Input: the first visit's deal against a friend. For 60 turns, each player moves their clamp to the
  top four pages, on their next turn one row down, then back, and so on. It's six all, with Yellow
  to move. Press *Move clamp*.
- Right answer: "A pull now…", or else that White would win. After Yellow's move the pull is
  White's, and a tie at thirteen goes to the caller.
- What it did: it said "A pull after this would take 7 and lose 7, and Yellow would win". *Raise*
  leaves the same 7 and 7, and the line turns to "White would win", which White then does.

### For the owner to decide

- **Should *Start* open right under *New game*?** The two overlap at all six sizes of a phone on its
  side that were tried. At 844 by 390, a second tap within half a second is dropped, but one after
  0.6 seconds ended a game under way, and there's no way back.
- **Should the Temp call a pull that doesn't pay?** README.md asks this too, and a beginner can meet
  it at once. On the first deal, tuck Florists: "The Temp counted 1 to take and 1 to lose, then
  clamped from Florists to Glaziers." Its ticket says that it pulls at its first chance.
- **Should a tip's profit be sure?** It's that of the sequel shown. For 6 tips of 600, the rival had
  an answer that left the player a page worse off within the same three turns.
- **Should a save that has lost a field be reported?** README.md names this gap. One that has lost
  its moves opens at turn 1 without a word. One that has lost its rules is replayed without its
  snaps, which took the score after 20 of the turns above from two all to nothing.
- **Should a game under the old rules have a way to end?** README.md names this gap too. After 2,000
  of the turns above, it's still going.
