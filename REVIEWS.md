# Reviews

## 2027-01-08, at 8071944

Two bugs, both in what the page shows. None was found in the rules, the rivals or the saves.

### What was tried

All of it was on the built page in Chromium, with no real phone or screen reader.

- Eleven games to their end, by mouse and keys, against a friend and all four levels, with one under
  the old rules. Grips, straps, scores, glue, and what was foretold of each pull and snap matched a
  separate model of README.md's rules over 507 turns, 18 snaps and 9 riffles.
- The Temp's cases 2, 3, 5 and 6, and its luck after Undo and a reload.
- 600 tips, against a search of the rules alone. Every "wins" and "loses" was right.
- Thirteen damaged or odd saves, full storage, an old game of 2,000 turns, and a tab that was frozen
  or left and gone back to while another played on.
- Double clicks and taps, swipes that begin on a page, keys under a dialog, and 315 window sizes.

### Bugs

**1. In a small window, every strap's numbers are cut off.**

- Input: open any game in a window of 640 by 480, with a mouse or a touch screen. That's also a
  window of 1280 by 960 zoomed to 200%. It happens from 540 to 640 wide and 430 to 500 high, and at
  667 by 480 and 683 by 500. It doesn't at 700 wide, or at 501 high.
- Right answer: each strap can be read whole, as in "25/40". README.md gives its layout for a phone
  on its side to "any window from 540 to 1100 pixels wide and at most 500 high", and says that each
  strap's number can be read. The straps are how a player sees what's close to tearing.
- What it did: all 14 straps of the first deal are sliced at the drawing's edges. With a touch
  screen, Novak's "25/40" reads "25", and Cobblers' "27/40" reads "40". At 550 by 490 hardly a digit
  is left. No scroll brings them back.

**2. A clamp that's picked but not yet moved can foretell the wrong winner.** This one is slight,
since that move can't be made, and the line is right once the clamp has moved.

- Input: the first visit's deal against a friend. For 60 turns, each player moves their clamp to the
  top four pages, on their next turn one row down, then back, and so on. It's six all, with Yellow
  to move. Press *Move clamp*.
- Right answer: "A pull now…", or else that White would win. After Yellow's move the pull is
  White's, and a tie at thirteen goes to the caller.
- What it did: it said "A pull after this would take 7 and lose 7, and Yellow would win". *Raise*
  leaves the same 7 and 7, and the line turns to "White would win", which White then does.

### For the owner to decide

- **Should *Start* open right under *New game*?** The two overlap at all six sizes of a phone on its
  side that were tried. At 844 by 390, a second tap within half a second is dropped, but one after
  0.6 seconds ended a game under way, and there's no way back.
- **Should the Temp call a pull that doesn't pay?** README.md asks this too, and a beginner can meet
  it at once. On the first deal, tuck Florists: "The Temp counted 1 to take and 1 to lose, then
  clamped from Florists to Glaziers." Its ticket says that it pulls at its first chance.
- **Should a tip's profit be sure?** It's that of the sequel shown. For 6 tips of 600, the rival had
  an answer that left the player a page worse off within the same three turns.
- **Should a save that has lost a field be reported?** README.md names this gap. One that has lost
  its moves opens at turn 1 without a word. One that has lost its rules is replayed without its
  snaps, which took the score after 20 of the turns above from two all to nothing.
- **Should a game under the old rules have a way to end?** README.md names this gap too. After 2,000
  of the turns above, it's still going.

## 2027-01-08, a second review, at fd28caf

One new bug, again in the layout. None was found in the rules, the rivals or the saves. The code
hasn't changed since the review above, so its two bugs and its questions stand.

### What was tried

This looked where the first review didn't. It used the built page in Chromium, with emulated touch.

- The browser's own settings: larger fonts, high contrast, Caps Lock and blocked storage. With
  storage blocked, the game plays on and says that it couldn't be saved.
- About 3,400 random keys, clicks, drags and reloads in two tabs at once, some in the middle of a
  drag. Nothing panicked, and in 224 comparisons a tab showed just what a fresh one did.
- Builds from before the snap (cd720ef) and before the Temp (6aad77b). Their saves open unchanged,
  and the three older levels answer move for move as they did, over six games and 193 turns.
- Taps that slip, pinches, and swipes while zoomed in. Enter held on *Undo*, and where the focus goes.
- The Supervisor on a processor slowed six times, which answered within 1.5 seconds in four positions.
- The level of each sound, and what the page gives a screen reader. Nobody listened to either.
- `stet test --js`, which passes. It leaves out the page tests.

### Bugs

**1. With the browser's font size at "Very large", a narrow window loses White's score and every
strap.**

- Input: set Chromium's font size to 24 pixels, which is its "Very large", and leave the zoom at
  100%. Open a first visit at 960 by 950, which is half of a common monitor.
- Right answer: both scores and each strap's numbers can be seen, as they can in that window with
  the usual font. README.md says that each strap's number can be read on a desktop, and the scores
  are the race to ten.
- What it did: White's score is missing, and no digit of any of the 14 straps is in view. Scrolling
  sideways doesn't bring them back. The straps are cut from 861 to 1040 wide. White's score is
  missing from 861 to 1020, and again from 1060 to 1180. With a font of 20 pixels, the straps are
  cut only from 861 to 870. These windows are too tall for the layout of the first review's bug 1.

### For the owner to decide

- **Should a tap that slips make the move at once?** At 844 by 390 or 360 by 740, touch Florists,
  and lift the finger 5 pixels right and 5 down. Chromium counts that as a tap, but the page tucks
  Florists with no preview and passes the turn. Undo takes it back.
- **Should a screen reader be told which move is in hand?** README.md says that none has been tried.
  As the down arrow goes from Anvils to Bakers, the focus stays on "Make this move", and nothing that
  would be announced changes. The board is given as twenty names, then the grips and the straps,
  with no page's row or book.
- **Should Enter after a move's key do nothing out of turn too?** README.md says that it "makes that
  move or nothing". While the computer is counting, Shift+Tab to *Undo*, and press the down arrow and
  Enter. That takes back your move.
- **Should *Mute* stop a pull's sound?** Pressed just after *Call a pull*, it lets the rest play out,
  for about a second. Later moves are silent.
