# Leaves That Will Not Part

A tug-of-war between two interleaved phone books, against the computer at four levels or against a
friend. It's a web page of HTML and SVG, written in Stet. Stet's pages are experimental, and this
one has only been tried in Chromium.

    stet run --watch    # serves it on port 8080, and needs Node 22.15 or later
    stet test           # needs Chromium too, and with --scripts, Python 3
    stet prove
    stet release        # writes the site to site/dist

Click one of your pages, or your clamp, to see what a move would do before you make it. Or drag it
to move at once. A press that never strays more than 10 pixels of the screen is a click or a tap,
and makes no move. While the clamp in hand is on the rows where it began, the forecast begins
"A pull now".

*Directory assistance* searches for the most profitable orderings. A tip's profit is that of the
sequel shown, and the rival may do better. *Rules* has a worked example and the keys. The game is
kept in the browser. A screen reader isn't told which move is in hand, and *Mute* lets a sound that
has begun finish.

The turns until the snap are beside the glue. With three or fewer left, arrows point at the contact
that it would take. A tenth move on trial shows its grips before the snap, with 0 turns left, and
names the two pages. It also says if a riffle or a win would follow, and a pull's forecast says so
of a riffle even if only the other book could call that pull. A snap or a riffle then plays out for
a second or two, in which nobody can move, unless you've asked for reduced motion.

Once the scores show a winner, the count reads "Game over", and the glue's line says only what it
bears. An old game keeps "Old rules: no snap".

On a phone on its side, which is any window from 540 to 1100 pixels wide and at most 500 high, the
column fills the height as far as the width allows, with the scores and the turn's controls beside
it. The rest may need a scroll.

The page is made for any window of at least 360 by 320 pixels, with the browser's font size from 16
to 24 pixels. There each strap, grip and score, the glue and the count can be read whole, and
nothing scrolls sideways. The words beside the board grow with the font, which may take a scroll
down. So may a short window that isn't a phone on its side. Straps and grips are sized by the
drawing, in type of 6.7 pixels at the least, or 5.9 while a damaged save's report takes some room.

## The game

- Each book starts with ten pages in one column. On your turn you do one of four things.
  - **Tuck** a page one notch in, and under any rival page just below. There are three depths.
  - **Withdraw** a page one notch, and over any rival page just above.
  - **Move your clamp** to any four pages. It adds 10 to the weight on the contacts between them.
  - **Call a pull**, if it would take at least one page.
- The **grip** at a contact is the notches of overlap times the weight above. Each page weighs 1.
- A **bundle** is a run of one book's pages. A pull tears out every bundle, of either book, that's
  held more tightly than its binding bears. Those pages keep their rows and join the other book, at
  the first depth.
- **The first book to gain ten pages wins.** That's ten stolen in all, and losses aren't subtracted.
- **If one pull takes both books to ten**, the higher total wins, and a tie goes to the caller.
- **A binding bears 40 a page**, and 5 less after every ten turns, down to 10. That's counted from
  the deal, or from the latest riffle.
- **The snap.** When ten turns in a row pass without a page changing books, the rope snaps taut
  straight after the tenth move. A pull or a snap restarts the count, so a pull on the tenth turn
  brings no snap.
  - The two pages at the contact with the highest grip trade books, whatever the glue. Of equal
    grips, the lowest in the column is taken.
  - They keep their rows and go to the first depth. Each book gains one page, which can win the
    game. Ten all goes to the book that just moved.
- **The riffle.** When a pull or a snap leaves fewer than five contacts, and no winner, the books
  are riffled together at once. Nothing else brings a riffle.
  - From the top, the books lay one page each in turn, starting with the book that has the top page.
    Each keeps its order, and the thicker book's spare pages lie at the foot.
  - Every page goes to the first depth. Clamps keep their rows, and scores stay.
  - The glue bears 40 again, and its timetable starts over from the next turn.
- **Neither is a move, and neither takes a turn.** Undo takes back a turn with its snap and riffle.
- **There is no draw**, and every game has a winner by turn 190.
- **A game that was saved before the snap and the riffle plays on without them**, also after Undo or
  a reload, so nothing forces it to end. It says "Old rules: no snap" in place of the count. Every
  new game has both, and so does a first visit.
- **The computer calls only a pull that wins or takes more than it loses**, even where an even trade
  would save it. It never calls one that makes the other book the winner.
- **Its levels are the Temp, the Trainee, the Operator and the Supervisor.** A first visit meets the
  Trainee. The last three look one, two and four turns ahead.
- **The Temp is for beginners, and makes no plans.**
  - It calls only a pull that wins or takes more than it loses. It does so at its first chance, and
    never holds out for a bigger pull.
  - On any other turn, each tuck, withdrawal and clamp move that it's allowed is equally likely,
    even one that leaves its own pages red, or a tenth move whose snap goes against it.
  - Its luck comes from the deal and the turn, so Undo or a reload doesn't roll the dice again.
- **There is no Redo**, and no way back from a new game that was started on purpose.
- **Enter alone never ends a game that's under way by starting another.** Once a move has been made,
  and until a book wins, a new game takes a press of *Start* itself.
- **Nor do two presses on one spot**, however long the wait. *Start* opens well clear of *New game*,
  and works at once.

## A damaged save

A save that can't be read gives way to a new game, and one with a move against the rules goes on
from just before that move. The first screen says which, and from what turn, and so does a screen
reader. The sentence stays until a person makes a move, uses Undo or starts a game. It outlasts the
computer's move and a reload, and shows in every tab.

Damage that leaves a legal game, such as a lost list of moves, can't be told from a sound save. A
save that has lost the name of its rules is taken for an old one.

## What's proved

These hold for every position and move. A "move" here is the player's own part of a turn, before any
snap or riffle.

- **A move is allowed just when the rules above say so**, and nobody can pass.
- **A tuck, a withdrawal or a clamp's move does what was asked, and nothing else.** A page goes one
  notch, and trades rows with a rival page that's in its way. No other page changes its depth or its
  book, and a player moves only their own clamp.
- **Pages of one book never pass through each other.** A tuck, a withdrawal or a clamp's move leaves
  each book's pages in the same order, and so does a riffle. A pull or a snap leaves every page in
  its row.
- **There are always twenty pages.** Each book has its ten, plus those that it has stolen, less
  those stolen from it.
- **Every contact has a grip, which is a positive whole number:** its overlap times the weight
  above. The list of contacts has one wherever rival pages touch, none elsewhere and none twice.
- **A pull steals just the bundles that are held more tightly than they can bear**, leaves them at
  the first depth, and scores just what was counted beforehand. No other move scores. The list of
  bundles has each page once, in the bundle by which a pull judges it.
- **A snap follows just the tenth move in a row that takes no page.** It trades the two pages at the
  highest grip, leaves them at the first depth and gives each book one. Of equal grips, it takes the
  lowest in the column. There's always a contact for it to take, and it changes no other page or
  clamp.
- **A riffle follows just a pull or a snap that leaves fewer than five contacts and no winner.** It
  lays the pages as the rule above says, at the first depth, and makes the glue fresh. No page is
  made or lost or changes books, and clamps and scores stay.
- **Neither comes under the old rules**, where a turn is just its move.
- **Under the new rules, a game has a winner by turn 190**, whatever its deal and its moves.
- **What's foretold of a move's own turn comes true:** whether there's a snap, which two pages it
  trades, whether there's a riffle, and who wins. That the page says so is only tested. So is the
  forecast of a later pull ("A pull after this would…"), or of one that only the rival could call.
- **Every move takes one turn**, even a pull, and a snap or a riffle takes none. The glue weakens by
  the timetable above.
- **A game is won exactly when a book has gained ten pages**, and never by the book with fewer. A
  tie goes to the book that just moved.
- **The computer chooses only allowed moves, and has one in any game that isn't over**, at all four
  levels.
- **It chooses a pull only if that pays, and always takes one that wins.** A pull pays if it wins,
  or takes more pages than it loses and leaves the game going. So its pull never hands over the
  game.
- **The Temp never passes up a pull that pays.** How it picks any other move is only tested.
- **The computer and the advice consider every move that can be made now**, though the computer
  leaves out a pull that doesn't pay. No tip is offered ahead of a move that the search rates
  higher. How it looks ahead and rates a move is only tested, and so is what a tip says will follow.
- **A saved game is opened by making its moves in order**, under its own rules, up to the first that
  isn't allowed. That each move is saved, with the deal, the rival and the earlier moves, is only
  tested.
- **If that drops a move, its turn is reported.** The report is kept through the computer's move,
  and a person's move clears it. A sound save gets none, unless it's still keeping an earlier one.
  That the page shows the report is only tested.

What's said of the computer and the advice holds once their search has finished. Two more proofs
show that the page waits for that, and they rest on Stet's experimental model of a page.

- The computer chooses only from a finished search, set to look as far ahead as its level does, and
  makes no move but the chosen one.
- The advice comes from a finished search, set to look three turns ahead and to leave out no pull.

That either search is of the position on the board, and that the computer plays at the level that
you picked, is only tested.

The proofs say nothing about a call that panics or never ends, or about what's drawn. Some
conditions, such as that only an allowed move is played, are checked at run time wherever the
compiler can't prove them.

## What's only tested

- **All that the page shows.** Page tests compare the numbers, lists and positions with answers
  worked out by hand, and with the rules' own answers at four points in each of eight games.
- **That a pull's forecast comes true**, with a page, a clamp or a pull in hand, in five positions.
- **That a finished game counts down to nothing**, whether a pull or a snap won it.
- **That whole games go as these rules say**, under the old rules and the new. They're compared turn
  by turn with a plain model.
- **That an old save gets the old rules**, and keeps them through Undo and a reload, and that a new
  game or a first visit gets the new ones.
- **That the pages are seen to trade and riffle**, or don't move with reduced motion, and that the
  arrows cover nothing.
- **That each grip, strap and clamp's number can be read.** Nothing on the board is drawn over one,
  on a desktop or a phone held either way, and test/legible.py looks for its ink in a picture of one
  position. The numbers do fade during a pull or a riffle, and the result is stamped over some of
  them for five seconds when a game ends.
- **That the numbers are whole within the limits above.** test/whole.py scrolls through over a
  hundred windows and fonts, in three positions, and test/large_font.py sees the words grow.
- **The values that the search gives to moves**, and so whether the opponent and the advice are any
  good. A search of three turns is compared with one that doesn't prune. In a position where each
  foresight finds a different move, the Trainee, the Operator and the Supervisor play those of one,
  two and four turns. Whole games of each are compared with checksums from before the Temp came.
- **That the Temp's other moves are equally likely**, by counting about a thousand draws of each in
  five positions, and that its luck changes with the deal and the turn, but not with Undo or a
  reload.
- **That a tip which says "wins" or "loses" is right**, whatever the rival does. It's compared with
  a search of the rules alone, in drawn endgames, with and without a snap in sight.
- That the computer answers at all, that every level but the Temp takes a win by a snap, that the
  three tips differ, and a tip's sequel and profit.
- That a saved game opens against the rival that it had, and a first visit against the Trainee.
- That a deal has each page once, and that a replay starts from its own deal.
- That the keys make each kind of move, and reach all the sums. A held key changes the game just as
  one press does. On a person's own turn, Enter after a move's key makes that move or nothing.
- **That Enter keeps a game that's under way**, wherever the focus is but on *Start* or *Undo*.
- **That two presses on one spot of *New game* keep it too.** They're made at six sizes, and
  test/start_apart.py finds *Start* at least 24 pixels clear in about 200 windows and fonts.
- **That the page shows the sentence for a damaged or unreadable save**, and for no sound one. It
  covers nothing, and Undo or a new game clears it. It's marked as an alert, but nobody has tried it
  with a screen reader.
- **That a phone on its side shows the whole game without scrolling**, with the usual font, at six
  sizes and at each stage of a turn, and that both dialogs can be used. Down to a height of 360
  pixels, each number on the board is at least 58% of its size in a window of 1280 by 800.
- **That an upright phone does too**, at 360 by 740, 375 by 667 and 390 by 844, even with a two-line
  forecast or the news of a snap and a riffle.
- That all of *New game* is in view on a phone held either way, with its five choices and its
  warning.
- **That a press within 10 pixels only picks**, by finger or mouse, in nine directions and four
  windows. test/slip.py tries it with Chromium set to scroll as early as it does on Android.
- Dragging, Undo, saving and two tabs at once.

The sounds run in the tests, but nobody has listened to them.

## The code

It's all in site/src.

| Part | Files |
|-|-|
| The rules, with no vars or views | column, grip, snap, riffle, game, deal, record |
| The search, likewise | search, opponent, advice |
| State and input | session, thinking, hand, drag, keys, scenes, motion, sound |
| The drawing | layout, board, books, clamp, gauges, finale |
| The rest of the page | app, scoreboard, controls, toolbar, notes, sums, history, assistance, new_game, help, example |
| Wording | names, words |

The scripts in test/ do what a page test can't. Most drive Chromium through test/browser.py. To
draw more windows after a change of layout, run `stet build`, and then whole.py or start_apart.py as
in `SITE=site/tmp/site test/whole.py 1000`.

It uses Stet's look and icons, and the dialog, tabs and shortcuts widgets. These parts were left.

- extra/sortable reorders an HTML list freely, while a page here is SVG and moves one step by a
  rule.
- extra/data_table has no table to draw. The turns are a list of sentences, and the sums two lines.
- Tooltips would cover the numbers beside a bundle, so its sums have a fixed place.
- Toasts go away, while the last move has to stay in view for as long as a player thinks. They also
  lie over the page, and the sentence for a damaged save may cover nothing.
