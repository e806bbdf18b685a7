// Turns, scores and the end of a game.
import json { Json }
import ./column {
  Book, Both, ClampRow, Column, Leaf, Row, Slide, is_slid, leaf_count, leaves_per_book, order_of,
}
import ./grip { Bundle, Glue }
import ./riffle
import ./snap

pub const pages_to_win = 10

// The claims below use these names, so this ties them to the figures in README.md.
claim pages_to_win == 10 and leaves_per_book == 10

// The glue dries as a game goes on, since two careful players could otherwise dodge for a long
// time.
pub const fresh_glue = 40
pub const dry_glue = 10
pub const glue_step = 5
pub const turns_per_glue_step = 10

// The rope snaps once this many turns in a row have passed without a page changing books.
pub const turns_per_snap = 10
const turns_of_warning = 3

// A pull or a snap that leaves fewer contacts than this brings a riffle.
pub const fewest_contacts = 5

pub type Move = slide(row: Row, slide: Slide) | clamp(row: ClampRow) | pull
pub Move is Json

// The revised rules add the snap and the riffle. A game keeps the rules that it began with.
pub type Rules = original | revised
pub Rules is Json

// What a pull would do, for one of the books.
pub data Tally { takes: Int, loses: Int }

// What follows a move within its turn. The page foretells, plays out and reports a turn from this.
pub data Aftermath { snap: Snap? = none, riffle: Riffle? = none, winner: Book? = none }

// Each of these has the positions on either side of it. Of a snap's pages, the upper comes first.
pub data Snap { pages: (Leaf, Leaf), before: Game, after: Game }
pub data Riffle { before: Game, after: Game }

pub type Game {
  pub readonly column: Column,
  pub readonly rules: Rules = :revised,
  pub readonly to_move: Book = :yellow,
  pub readonly turns_taken: Size = 0,

  // The turns since a page last changed books.
  pub readonly quiet_turns: Size = 0,

  // The turn of the latest riffle, or 0 for the deal. The glue was fresh then.
  pub readonly riffled_at: Size = 0,
  pub readonly gained: Both<Int> = Both { yellow: 0, white: 0 },
  pub readonly winner: Book? = none,
}
  // Each page that one book has gained is one that the other has lost.
  claim size_of(@column, :yellow) == leaves_per_book + @gained.yellow - @gained.white
  claim size_of(@column, :white) == leaves_per_book + @gained.white - @gained.yellow
  claim @gained.yellow >= 0 and @gained.white >= 0 and @riffled_at <= @turns_taken
  claim (@winner is none) == (@gained.yellow < pages_to_win and @gained.white < pages_to_win)
  claim if @winner is some(book) { @gained.of(book) >= @gained.of(book.rival()) }

fn size_of(column: Column, book: Book) -> Int { column.leaves.count(leaf => leaf.book == book) }

pub fn Game.new(take column: Column, rules: Rules) -> Game {
  require size_of(column, :yellow) == leaves_per_book
  claim result.column == column and result.to_move == :yellow and result.turns_taken == 0
  claim result.quiet_turns == 0 and result.riffled_at == 0
  claim result.gained.yellow == 0 and result.gained.white == 0 and result.rules == rules

  Game { column, rules }
}

fn Game.glue_age(self) -> Size {
  claim result == @turns_taken - @riffled_at

  @turns_taken - @riffled_at
}

pub fn Game.glue(self) -> Glue {
  claim result == if @glue_age() < 60 { 40 - 5 * (@glue_age() / 10) } else { 10 }

  max(dry_glue, fresh_glue - @glue_age() / turns_per_glue_step * glue_step)
}

// This is none once the glue is as weak as it gets.
pub fn Game.turns_until_glue_weakens(self) -> Int? {
  claim (result is none) == (@glue_age() >= 60)
  claim if result is some(turns) { 1 <= turns <= 10 and (@glue_age() + turns) % 10 == 0 }

  if @glue() == dry_glue { return none }
  turns_per_glue_step - @glue_age() % turns_per_glue_step
}

// This is none under the original rules, and 0 between a tenth move and its snap.
pub fn Game.turns_until_snap(self) -> Int? {
  claim (result is none) == (@rules == :original)
  claim if result is some(turns) { @quiet_turns + turns == 10 }

  if @rules == :original { none } else { turns_per_snap - @quiet_turns }
}

pub fn Game.bundles(self) -> List<Bundle> { grip.bundles(@column, @glue()) }

pub fn Game.lead(self, book: Book) -> Int { @gained.of(book) - @gained.of(book.rival()) }

pub fn Game.tally(self, book: Book) -> Tally {
  Tally {
    takes: grip.loss(@column, @glue(), book.rival()),
    loses: grip.loss(@column, @glue(), book),
  }
}

pub fn Game.allows(self, move: Move) -> Bool {
  claim result
    == (@winner is none and match move {
      :slide(row, :tuck) => @column.leaves[row].book == @to_move and @column.leaves[row].depth < 3
      :slide(row, :withdraw) =>
        @column.leaves[row].book == @to_move and @column.leaves[row].depth > 1
      :clamp(row) => row != @column.clamps.of(@to_move)
      :pull => @tally(@to_move).takes >= 1
    })

  if @winner is not none { return false }
  match move {
    :slide(row, slide) => @column.leaves[row].book == @to_move and @column.can_slide(row, slide)
    :clamp(row) => row != @column.clamps.of(@to_move)
    :pull => grip.loss(@column, @glue(), @to_move.rival()) > 0
  }
}

// Why a game ends: a page is gained at least every ten turns, and the nineteenth makes a winner.
pub spec fn is_on_schedule(game: Game) -> Bool {
  game.rules == :original
    or (game.quiet_turns < 10
      and game.turns_taken <= 10 * (game.gained.yellow + game.gained.white) + game.quiet_turns
      and game.turns_taken <= 190)
}

// Every turn goes through here, whether it's a player's, the opponent's or only imagined. It takes
// the same steps as `aftermath`, whose claims tie the two, but for the search's speed it keeps none
// of the positions on the way.
pub fn Game.after(self, move: Move) -> Game {
  require @allows(move)

  // Every move takes one turn, even a pull, and neither a snap nor a riffle takes one.
  claim result.to_move != @to_move
  claim result.turns_taken == @turns_taken + 1 and result.rules == @rules

  // A snap follows the tenth quiet move, and nothing else. It gives each book a page.
  spec moved = @moved(move)
  spec snaps = @rules == :revised and move != :pull and @quiet_turns >= 9
  claim result.quiet_turns == if snaps or move == :pull { 0 } else { @quiet_turns + 1 }
  claim every book: Book {
    result.gained.of(book) == moved.gained.of(book) + if snaps { 1 } else { 0 }
  }

  // A riffle follows a pull or a snap that leaves fewer than five contacts and no winner, and
  // nothing else. It makes the glue fresh.
  spec parted = if snaps { snap.traded(moved.column, moved.snap_row()) } else { moved.column }
  spec riffles = @rules == :revised
    and (snaps or move == :pull)
    and result.winner is none
    and grip.contacts(parted).size < 5
  claim result.column == if riffles { riffle.riffled(parted) } else { parted }
  claim result.riffled_at == if riffles { result.turns_taken } else { @riffled_at }
  claim if riffles {
    result.glue() == 40 and result.turns_until_glue_weakens() == 10
  }

  // With neither, as always under the original rules, a turn is just its move.
  claim snaps or riffles or result == moved

  // Nobody can pass.
  claim result.column != @column or result.gained != @gained

  // A tie goes to the book that just moved.
  claim if result.gained.yellow == result.gained.white and result.winner is some(book) {
    book == @to_move
  }

  claim if is_on_schedule(self) { is_on_schedule(result) }

  @moved(move).snapped().riffled()
}

// The first part of a turn, which is the move itself. The page shows this while a move is on trial.
pub fn Game.moved(self, move: Move) -> Game {
  require @allows(move)
  spec before = @column.leaves
  spec now = result.column.leaves

  claim result.to_move != @to_move
  claim result.turns_taken == @turns_taken + 1 and result.rules == @rules
  claim result.quiet_turns == if move == :pull { 0 } else { @quiet_turns + 1 }
  claim result.riffled_at == @riffled_at

  // Pages of one book never pass through each other, and none is ever made or lost.
  claim move == :pull or every book: Book { order_of(now, book) == order_of(before, book) }
  claim if move == :pull {
    every row in 0..leaf_count { now[row].id == before[row].id }
  }

  // A slide or a clamp's move does what was asked, and nothing else.
  claim if move is :slide(row, slide) {
    is_slid(@column, result.column, row, slide) and result.column.clamps == @column.clamps
  }

  claim if move is :clamp(row) {
    result.column.clamps.of(@to_move) == row
      and result.column.clamps.of(result.to_move) == @column.clamps.of(result.to_move)
      and now == before
  }

  // Nobody can pass.
  claim result.column != @column

  // Only a pull scores, and it scores just what was counted beforehand.
  claim move == :pull or result.gained == @gained
  claim if move == :pull {
    result.column == grip.pulled(@column, @glue())
      and result.gained.of(@to_move) == @gained.of(@to_move) + @tally(@to_move).takes
      and result.gained.of(result.to_move) == @gained.of(result.to_move) + @tally(@to_move).loses
  }

  // A tie goes to the caller.
  claim if result.gained.yellow == result.gained.white and result.winner is some(book) {
    book == @to_move
  }

  var column = copy @column, gained = @gained
  match move {
    :slide(row, slide) => column.slide(row, slide)
    :clamp(row) => column.move_clamp(@to_move, row)
    :pull => {
      tally = @tally(:yellow)
      gained = Both { yellow: gained.yellow + tally.takes, white: gained.white + tally.loses }
      column = grip.pulled(@column, @glue())
    }
  }

  winner = winner_of(gained, @to_move)
  Game {
    column,
    rules: @rules,
    gained,
    winner,
    to_move: @to_move.rival(),
    turns_taken: @turns_taken + 1,
    quiet_turns: if move == :pull { 0 } else { @quiet_turns + 1 },
    riffled_at: @riffled_at,
  }
}

fn Game.is_snap_due(self) -> Bool {
  claim result == (@rules == :revised and @quiet_turns >= 10 and @winner is none)

  @rules == :revised and @quiet_turns >= turns_per_snap and @winner is none
}

// The lower row of the contact that a snap would take here.
pub fn Game.snap_row(self) -> Row {
  require @winner is none
  claim some(result) == snap.tightest_row(@column)
  claim never panics

  snap.tightest_row(@column) else panic("both books have pages until one has won")
}

// The row to mark, once a snap is near.
pub fn Game.threatened_row(self) -> Row? {
  claim (result is not none) == (@rules == :revised and @winner is none and @quiet_turns >= 7)
  claim result is none or result == snap.tightest_row(@column)

  turns = try @turns_until_snap()
  if turns <= turns_of_warning and @winner is none { @snap_row() } else { none }
}

pub fn Game.snap_pages(self) -> (Leaf, Leaf) {
  row = @snap_row()
  (@column.leaves[row - 1], @column.leaves[row])
}

// The second part of a turn, which changes nothing unless a snap is due.
fn Game.snapped(take self) -> Game {
  claim if not @is_snap_due() { result == self }
  claim if @is_snap_due() {
    result.column == snap.traded(@column, @snap_row())
      and result.gained.yellow == @gained.yellow + 1
      and result.gained.white == @gained.white + 1
      and result.quiet_turns == 0
  }

  if not @is_snap_due() { return self }
  column = snap.traded(@column, @snap_row())
  gained = Both { yellow: @gained.yellow + 1, white: @gained.white + 1 }
  Game { ..self, column, gained, winner: winner_of(gained, @to_move.rival()), quiet_turns: 0 }
}

// No turn is quiet just after a pull or a snap, and then the glue is a turn old at least.
fn Game.is_riffle_due(self) -> Bool {
  @rules == :revised
    and @quiet_turns == 0
    and @glue_age() > 0
    and @winner is none
    and grip.contacts(@column).size < fewest_contacts
}

// The last part of a turn, which changes nothing unless a riffle is due.
fn Game.riffled(take self) -> Game {
  if not @is_riffle_due() { return self }
  Game { ..self, column: riffle.riffled(@column), riffled_at: @turns_taken }
}

pub fn Game.aftermath(self, move: Move) -> Aftermath {
  require @allows(move)

  // The turn then does just what was said.
  claim if @after(move) returns now {
    result.winner == now.winner
      and (result.riffle is not none) == (now.riffled_at == now.turns_taken)
      and (result.snap is none) == (move == :pull or now.gained == @gained)
  }

  // The two pages that are named change books, and no others do.
  claim if @after(move) returns now {
    if result.snap?.pages is some((upper, lower)) {
      column = @moved(move).column
      any row in 1..leaf_count {
        column.leaves[row - 1] == upper
          and column.leaves[row] == lower
          and upper.book != lower.book
          and every book: Book {
            order_of(now.column.leaves, book) == order_of(snap.traded(column, row).leaves, book)
          }
      }
    }
  }

  // The positions lead from the move itself to the end of the turn.
  spec snapped = result.snap?.after else @moved(move)
  claim result.snap is none or result.snap?.before == @moved(move)
  claim result.riffle is none or result.riffle?.before == snapped
  claim if @after(move) returns now { now == (result.riffle?.after else snapped) }

  var game = @moved(move), aftermath = Aftermath {}
  if game.is_snap_due() {
    after = game.snapped()
    aftermath.snap = Snap { pages: game.snap_pages(), before: game, after }
    game = after
  }

  aftermath.winner = game.winner
  if game.is_riffle_due() {
    aftermath.riffle = Riffle { before: game, after: game.riffled() }
  }

  aftermath
}

// What's foretold of a pull here, even if the book that's to move can't call one. The same riffle
// comes whichever book calls it, so that's foretold of the other book's pull too, but a win isn't.
pub fn Game.pull_aftermath(self) -> Aftermath {
  claim if @allows(:pull) {
    if @after(:pull) returns now {
      (result.riffle is not none) == (now.riffled_at == now.turns_taken)
        and result.winner == now.winner
    }
  }

  if @allows(:pull) { return @aftermath(:pull) }
  rivals_turn = Game { ..self, to_move: @to_move.rival() }
  if not rivals_turn.allows(:pull) { return Aftermath {} }
  Aftermath { riffle: rivals_turn.aftermath(:pull).riffle }
}

// A pull or a snap can bring both books to ten. The higher total then wins, and a tie goes to the
// book that just moved.
fn winner_of(gained: Both<Int>, mover: Book) -> Book? {
  leader = if gained.of(mover) >= gained.of(mover.rival()) { mover } else { mover.rival() }
  if gained.of(leader) >= pages_to_win { leader } else { none }
}
