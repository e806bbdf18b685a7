// A slow, plain model of a turn, which is written from README.md and shares no code with the rules.
import random
import ./column { Book, Both, Column, Leaf }
import ./deal { deal }
import ./game { Aftermath, Move, Rules }
import ./positions { allowed_moves, game_after }

fn covers(leaf: Leaf, notch: Int) -> Bool {
  if leaf.book == :yellow { notch <= 2 + leaf.depth } else { notch >= 4 - leaf.depth }
}

// Works out a pull in a second way, by counting the notches that two pages both cover.
fn model_pull(column: Column, glue: Int) -> List<Book> {
  leaves = column.leaves
  var sizes: List<Int> = [1], held: List<Int> = [0], owners: List<Book> = [leaves[0].book]
  for row in 1..20 {
    if leaves[row].book == leaves[row - 1].book {
      sizes[sizes.size - 1] += 1
      continue
    }

    notches = [1, 2, 3, 4, 5].count(at => covers(leaves[row], at) and covers(leaves[row - 1], at))
    jaws = Book.all.count(book => row - column.clamps.of(book) is 1..=3)
    held[held.size - 1] += notches * (row + 10 * jaws)
    held.push(notches * (row + 10 * jaws))
    sizes.push(1)
    owners.push(leaves[row].book)
  }

  var books = List<Book>()
  for at, book in owners {
    books.grow_by(sizes[at], if held[at] > glue * sizes[at] { book.rival() } else { book })
  }

  books
}

data Model {
  leaves: List<Leaf>,
  clamps: Both<Int>,
  gained: Both<Int> = Both { yellow: 0, white: 0 },
  mover: Book = :yellow,
  winner: Book? = none,
  glue: Int = 40,
  until_weaker: Int = 10,
  until_snap: Int = 10,
}

// The grip under each row but the last, which is 0 between pages of one book.
fn Model.grips(self) -> List<Int> {
  List.filled_by(19, row => {
    (upper, lower) = (@leaves[row], @leaves[row + 1])
    notches = [1, 2, 3, 4, 5].count(at => covers(upper, at) and covers(lower, at))
    jaws = Book.all.count(book => row - @clamps.of(book) is 0..=2)
    if upper.book == lower.book { 0 } else { Int(notches) * (row + 1 + 10 * jaws) }
  })
}

fn Model.steal(edit self, row: Int) {
  thief = @leaves[row].book.rival()
  @leaves[row].book = thief
  @leaves[row].depth = 1
  @gained.set(thief, @gained.of(thief) + 1)
  @until_snap = 10
}

fn Model.make(edit self, move: Move) {
  match move {
    :clamp(row) => @clamps.set(@mover, row)
    :slide(row, slide) => {
      step = if slide == :tuck { 1 } else { -1 }
      @leaves[row].depth += step
      if @leaves.get(row + step)?.book == @mover.rival() { @leaves.swap(row, row + step) }
    }
    :pull => {
      column = Column(@leaves, Both { yellow: @clamps.yellow, white: @clamps.white })
      for row, book in model_pull(column, @glue) {
        if book != @leaves[row].book { @steal(row) }
      }
    }
  }
}

// Each page's place is set by how many of its own book lie above it.
fn Model.riffle(edit self) {
  before = copy @leaves
  rows = List.filled_by(20, row => row).sorted_by(row => {
    book = before[row].book
    (before[..row].count(leaf => leaf.book == book), book != before[0].book)
  })

  @leaves = rows.map(row => Leaf { ..before[row], depth: 1 })
  (@glue, @until_weaker) = (40, 10)
}

// What the model saw follow a move. `traded` has the two pages of a snap, with the upper first.
data Outcome { traded: (Leaf, Leaf)?, riffles: Bool, winner: Book? }

fn outcome_of(aftermath: Aftermath) -> Outcome {
  Outcome {
    traded: aftermath.snap?.pages,
    riffles: aftermath.riffle is not none,
    winner: aftermath.winner,
  }
}

fn Model.play(edit self, move: Move, rules: Rules) -> Outcome {
  var traded: (Leaf, Leaf)? = none
  @until_snap -= 1
  @until_weaker -= 1
  @make(move)
  if @until_weaker == 0 { (@glue, @until_weaker) = (max(10, @glue - 5), 10) }

  snaps = rules == :revised and @until_snap == 0
  if snaps {
    grips = @grips()
    row = grips.find_last_where(grip => grips.max() == grip) else panic("no rows")
    traded = (@leaves[row], @leaves[row + 1])
    @steal(row)
    @steal(row + 1)
  }

  (own, rivals) = (@gained.of(@mover), @gained.of(@mover.rival()))
  if max(own, rivals) >= 10 {
    @winner = if rivals > own { @mover.rival() } else { @mover }
  }

  is_parted = @grips().count(grip => grip > 0) < 5
  riffles = rules == :revised and (snaps or move == :pull) and is_parted and @winner is none
  if riffles { @riffle() }
  @mover = @mover.rival()
  Outcome { traded, riffles, winner: @winner }
}

test "pulls match a plain model, and so do the bundles that are shown" (
  seed: u32,
  moves: [Move; 90],
) {
  game = game_after(seed, moves)
  expected = model_pull(game.column, game.glue())
  if game.allows(:pull) {
    expect game.moved(:pull).column.leaves.map(leaf => leaf.book) == expected
  }

  shown = game.bundles().flat_map(bundle => {
    List.filled(bundle.size(), if bundle.tears() { bundle.book.rival() } else { bundle.book })
  })

  expect shown == expected
}

// `restraint` is how seldom a pull is called when it could be.
test "whole games match the model, and end by turn 190 under the revised rules" (seed: u32) {
  (rules, restraint) = (each(Rules.revised, Rules.original), each(1, 6, 1000))
  var game = deal(seed, rules: rules), rng = random.new(seed)
  var model = Model { leaves: game.column.leaves, clamps: Both { yellow: 6, white: 1 } }
  while game.winner is none and game.turns_taken < 190 {
    moves = allowed_moves(game).filter(move => move != :pull)
    pulls = game.allows(:pull) and rng.below(restraint) == 0
    move = if pulls { Move.pull } else { moves[rng.below(moves.size)] }
    happened = model.play(move, rules)
    expect outcome_of(game.aftermath(move)) == happened
    if pulls { expect outcome_of(game.pull_aftermath()) == happened }
    game = game.after(move)

    expect game.column.leaves == model.leaves and game.gained == model.gained
    expect Book.all.all(book => game.column.clamps.of(book) == model.clamps.of(book))
    expect game.to_move == model.mover and game.winner == model.winner
    expect game.glue() == model.glue
    expect model.glue == 10 or game.turns_until_glue_weakens() == model.until_weaker
    expect game.turns_until_snap() == if rules == :revised { some(model.until_snap) } else { none }
  }

  expect rules == :original or game.winner is not none
}
