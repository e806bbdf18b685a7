# Leaves That Will Not Part

This is a tug-of-war between two phone books whose pages are interleaved. You arrange your pages to
grip the other book's, and then call a pull to tear them out. The first book to gain ten pages wins.
You can play against the computer or against a friend on the same screen.

It's a web page of HTML and SVG, written in Stet.

## How to play

Run `stet run --watch`, which needs Node 22.15 or later, and open port 8080 in a browser. On a first
visit you hold the Yellow Pages, and the computer's Trainee holds the White Pages.

The green numbers are the grips between yellow pages and white ones. A strap such as "37/40" shows
the grip on a bundle of pages, and then what its binding can bear. It turns red when the bundle
would tear. Try these moves.

1. Click the yellow page *Florists*. The page offers "Tuck Florists under Patel", and shows what
   that would do. Two straps turn red, at 53/40 and 74/40, and the forecast is "A pull after this
   would take 1 and lose 1".
2. Press *Make this move*. In a moment you read "The Trainee counted 1 to take and 1 to lose, then
   clamped from Usman to Joiners." The forecast is now "A pull now would take 2 and lose 3".
3. Press *Call a pull* anyway. Every red bundle changes books, and the scores read "Yellow 2 of 10"
   and "White 3 of 10". The Trainee answers with a pull of its own, which takes a fourth page.
4. That was a poor trade, so press *Undo* to take back both pulls. Then open *Directory assistance*,
   which searches for the most profitable orderings, and pick one of its three tips to try it.

You can also drag a page or your clamp, which makes the move at once. *Rules* has a worked example
and the keys, and *New game* lets you choose your rival.

## The rules

### A turn

Each book starts with ten pages in one column. On your turn you do one of four things, and you
can't pass.

- **Tuck** a page one notch in, and under any rival page just below. There are three depths.
- **Withdraw** a page one notch, and over any rival page just above.
- **Move your clamp** to any four pages. It adds 10 to the weight on the contacts between them.
- **Call a pull**, if it would take at least one page.

Pages of one book never pass through each other, and there are always twenty pages in all.

### Grip and the pull

- A **contact** is where pages of the two books touch. Its **grip** is the notches of overlap times
  the weight above, and each page weighs 1.
- A **bundle** is a run of one book's pages. Its binding bears 40 a page while the glue is fresh,
  and 5 less after every ten turns, down to 10.
- A **pull** tears out every bundle, of either book, that's held more tightly than its binding
  bears. Those pages keep their rows and join the other book, at the first depth.

### The snap and the riffle

- When ten turns in a row pass without a page changing books, the rope **snaps** taut straight after
  the tenth move. A pull or a snap restarts the count, so a pull on the tenth turn brings no snap.
  - The two pages at the contact with the highest grip trade books, whatever the glue. Of equal
    grips, the lowest in the column is taken.
  - They keep their rows and go to the first depth, and each book gains one page.
- When a pull or a snap leaves fewer than five contacts, and no winner, the books are **riffled**
  together at once. Nothing else brings a riffle.
  - From the top, the books lay one page each in turn, starting with the book that has the top page.
    Each keeps its order, and the thicker book's spare pages lie at the foot.
  - Every page goes to the first depth. Clamps keep their rows, and scores stay.
  - The glue is fresh again, and its timetable starts over from the next turn.
- Neither is a move, and neither takes a turn.

### Winning

- The first book to gain ten pages wins. That's ten in all, by pulls or snaps, and losses aren't
  subtracted.
- If a pull or a snap takes both books to ten, the higher total wins. A tie goes to the book that
  just moved, which in a pull is the caller.
- There is no draw, and every game has a winner by turn 190.

### The computer

- Its levels are the Temp, the Trainee, the Operator and the Supervisor. The last three look one,
  two and four turns ahead.
- It calls only a pull that **pays**, which is one that wins, or that takes more than it loses and
  doesn't make the other book the winner. That holds even where an even trade would save it.
- The Temp is for beginners, and makes no plans.
  - It calls a pull that pays at its first chance, and never holds out for a bigger one.
  - On any other turn, each tuck, withdrawal and clamp move that it's allowed is equally likely,
    even one that leaves its own pages red, or a tenth move whose snap goes against it.
  - Its luck comes from the deal and the turn, so Undo or a reload doesn't roll the dice again.

### The page

- A click or a tap on your page or your clamp puts a move on trial, and doesn't make it. That's so
  of any press that never strays more than 10 pixels of the screen.
- On a person's own turn, Enter after a move's key makes that move or nothing. A held key changes
  the game just as one press does, and the keys reach all the sums that the pointer does.
- While the clamp in hand is on the rows where it began, the forecast begins "A pull now".
- A pull's forecast says if a riffle would follow, even if only the other book could call that pull.
- The count of turns until the snap is beside the glue. With three or fewer left, arrows point at
  the contact that it would take, and cover nothing.
- A tenth move on trial shows its grips before the snap, with 0 turns left, and names the two pages.
  It also says if a riffle or a win would follow.
- A snap or a riffle plays out for a second or two, in which nobody can move, unless you've asked
  for reduced motion.
- Once the scores show a winner, the count reads "Game over", and the glue's line says only what it
  bears.

### Undo and a new game

- Undo takes back a turn with its snap and riffle. There is no Redo, and no way back from a new game
  that was started on purpose.
- Once a move has been made, and until a book wins, a new game takes a press of *Start* itself. So
  Enter alone never ends a game that's under way by starting another.
- Nor do two presses on one spot, however long the wait. *Start* opens well clear of *New game*, and
  works at once.

### Saved games

- The game is kept in the browser, and opens against the rival that it had.
- A game that was saved before the snap and the riffle came plays on without them, also after Undo
  or a reload, so nothing forces it to end. It says "Old rules: no snap" in place of the count, even
  once it's won. Every new game has both, and so does a first visit.
- A save that can't be read gives way to a new game, and one with a move against the rules goes on
  from just before that move. The first screen says which, and from what turn, and so does a screen
  reader.
- That report covers nothing, and stays until a person makes a move, uses Undo or starts a game. It
  outlasts the computer's move and a reload, and shows in every tab.

## Limits

- Stet's pages are experimental, and this one has only been tried in Chromium.
- The page is made for any window of at least 360 by 320 pixels, with the browser's font size from
  16 to 24 pixels. There each strap, grip and score, the glue and the count can be read whole, and
  nothing scrolls sideways.
- A phone on its side is any window from 540 to 1100 pixels wide and at most 500 high. There the
  column fills the height as far as the width allows, with the scores and the turn's controls beside
  it. The rest may need a scroll.
- The words beside the board grow with the font, which may take a scroll down. So may a short window
  that isn't a phone on its side.
- Straps and grips are sized by the drawing, in type of 6.7 pixels at the least, or 5.9 while a
  damaged save's report takes some room.
- A tip's profit is that of the sequel shown, and the rival may do better.
- Damage that leaves a legal game, such as a lost list of moves, can't be told from a sound save. A
  save that has lost the name of its rules is taken for an old one.
- A screen reader isn't told which move is in hand.
- *Mute* lets a sound that has begun finish.

## What's proved

`stet prove` shows that these hold for every position and move.

- **Moves.** A move is allowed just when the rules say so, and nobody can pass. A tuck, a withdrawal
  or a clamp's move does what was asked and nothing else, and every move takes one turn.
- **Pages.** There are always twenty, and each book has its ten, plus those that it has gained, less
  those that it has lost. A tuck, a withdrawal, a clamp's move or a riffle keeps each book's order,
  and a pull or a snap leaves every page in its row.
- **Grip.** Each contact's grip is the positive whole number that the rules give, and the glue
  weakens by its timetable. The list of contacts has each one once and no others. The list of
  bundles has each page once, in the bundle by which a pull judges it.
- **The pull.** It steals just the bundles that the rules say, leaves them at the first depth, and
  scores just what was counted beforehand. No other move scores.
- **The snap and the riffle.** Each comes just when the rules say, does what they say and changes
  nothing else. A snap always has a contact to take. Neither comes under the old rules.
- **Winning.** A game is won exactly when a book has gained ten pages, and never by the book with
  fewer. A tie goes to the book that just moved. Under the new rules there's a winner by turn 190.
- **What's foretold of a move's own turn comes true:** whether there's a snap, which two pages it
  trades, whether there's a riffle, and who wins. That the page says so is only tested. So is the
  forecast of a later pull ("A pull after this would…"), or of one that only the rival could call.
- **The computer.** At all four levels it chooses only allowed moves, and has one in any game that
  isn't over. It chooses a pull only if that pays, and always takes one that wins. The Temp never
  passes up a pull that pays.
- **The search.** The computer and the advice consider every move that can be made now, though the
  computer leaves out a pull that doesn't pay. No tip is offered ahead of a move that the search
  rates higher.
- **Saved games.** One is opened by making its moves in order, under its own rules, up to the first
  that isn't allowed. If that drops a move, its turn is reported. The report is kept through the
  computer's move, and a person's move clears it. A sound save gets none, unless it's still keeping
  an earlier one.

What's said of the computer and the advice holds once their search has finished. Two more proofs
show that the page waits for that, and they rest on Stet's experimental model of a page.

- The computer chooses only from a finished search, set to look as far ahead as its level does, and
  makes no move but the chosen one.
- The advice comes from a finished search, set to look three turns ahead and to leave out no pull.

The proofs say nothing about a call that panics or never ends, or about what's drawn. Some
conditions, such as that only an allowed move is played, are checked at run time wherever the
compiler can't prove them.

## What's only tested

`stet test --scripts` runs the tests, and needs Chromium and Python 3.

- **Whole games.** They're compared turn by turn with a plain model, under the old rules and the
  new. A deal is seen to have each page once.
- **The computer and the advice.** Tests cover how the search looks ahead and rates a move, that
  it's given the position on the board, and that the level you picked answers. The three levels that
  plan take a win by a snap, and their games match old checksums. The Temp's other moves are counted
  for fairness. A tip's sequel and profit are played out, and its "wins" or "loses" is compared with
  a search of the rules alone.
- **All that the page shows.** The numbers, positions, forecasts, scenes and endings are compared
  with answers worked out by hand, and with the rules' own. The moves under *How to play* are a test
  too.
- **The mouse, touch and the keys.** Tests make each kind of move, and try slips, interrupted drags
  and held keys. They try to end a game with Enter, and with two presses on one spot.
- **Saving and Undo.** Tests see that each move is saved with its deal, rival and rules, through
  reloads and in two tabs at once. They open old and damaged saves, and read the report.
- **The layout.** With the usual font, the whole game is in view without scrolling at each stage of
  a turn, on a desktop and on nine sizes of phone held either way. On those phones so is all of *New
  game*. On its side, a phone at least 360 pixels high shows the board's numbers at 58% or more of
  their size on a desktop. Scripts try over a hundred windows and fonts, to see that the numbers are
  whole and that *Start* opens at least 24 pixels clear.
- **That the numbers can be read.** Nothing is drawn over a grip, a strap or a clamp's number, and a
  script looks for their ink in a picture. They do fade during a pull or a riffle, and the result is
  stamped over some of them for five seconds when a game ends.

The sounds run in the tests, but nobody has listened to them. Nobody has tried a screen reader or a
real phone.

## The code

`stet release` writes the site to site/dist. The program is in site/src, with each module's styles
and tests beside it. Start at site/layouts.css for the layouts and when each applies.

| Part | Files |
|-|-|
| The rules, with no vars or views | column, grip, snap, riffle, game, deal, record |
| The search, likewise | search, opponent, advice |
| State and input | session, thinking, hand, drag, keys, scenes, motion, sound |
| The drawing | layout, board, books, clamp, gauges, finale |
| The rest of the page | app, scoreboard, controls, toolbar, notes, sums, history, assistance, damage, new_game, help, example |
| Wording | names, words |
| Tests that span several modules | model, first_visit, rivals, undo, endings |
| What the tests share | positions, sketch, playing, screens |

The slow model, `allowed_moves`, the spec functions and the claims repeat the rules on purpose, so
never merge one with the code that it checks.

The scripts in test/ do what a page test can't. Most drive Chromium through test/browser.py. To try
more windows after a change of layout, run `stet build`, and then whole.py or start_apart.py as in
`SITE=site/tmp/site test/whole.py 1000`.

The page uses Stet's look and icons, and the dialog, tabs and shortcuts widgets. These parts were
left.

- extra/sortable reorders an HTML list freely, while a page here is SVG and moves one step by a
  rule.
- extra/data_table has no table to draw. The turns are a list of sentences, and the sums two lines.
- Tooltips would cover the numbers beside a bundle, so its sums have a fixed place.
- Toasts go away, while the last move has to stay in view for as long as a player thinks. They also
  lie over the page, and a damaged save's report may cover nothing.
