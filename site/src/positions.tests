// The positions that the tests share, whether they're of the rules or of the page.
import random
import ./column { Book, Both, Column }
import ./deal { deal }
import ./game { Game, Move, Rules, game_at, pages_to_win }
import ./opponent { Level }
import ./search
import ./sketch { column_of }

// This is listed apart from the search's own moves, so that it can check them.
pub fn allowed_moves(game: Game) -> List<Move> {
  var moves: List<Move> = [:pull]
  for row in 0..20 { moves.extend([:slide(row, :tuck), :slide(row, :withdraw)]) }
  for row in 0..17 { moves.push(:clamp(row)) }
  moves.filter(move => game.allows(move))
}

// Plays those of the moves that are allowed when their turn comes.
pub fn game_after(seed: u32, moves: [Move]) -> Game {
  var game = deal(seed)
  for move in moves {
    if game.allows(move) { game = game.after(move) }
  }

  game
}

// A first visit has the deal of seed 1, which is yywywyyywwwywywwywyw. The lists of moves below are
// for that deal.
pub const opening_grips = "12 13 14 5 18 11 12 13 14 16 17 18 19"

// Yellow tucks Florists, and White clamps from Dentists to Florists.
pub const short_game: List<Move> = [:slide(7, :tuck), :clamp(5)]
pub const short_grips = "2 3 4 5 27 56 38 11 12 13 14 16 17 18 19"

// A pull after these takes 2, loses 0 and leaves three contacts.
pub const parting_game: List<Move> = [
  :slide(3, :tuck), :clamp(12), :clamp(16), :pull, :slide(11, :tuck),
]

// A pull after these takes 1, loses 2 and leaves five.
pub const clinging_game: List<Move> = [
  :slide(3, :tuck), :clamp(10), :slide(13, :tuck), :slide(17, :tuck),
]

// Each player moves their clamp to the top four pages, then one row down, then back, and so on.
pub fn idle(turns: Int) -> List<Move> { List.filled_by(turns, turn => Move.clamp(turn / 2 % 2)) }

// The first turns of a game between two of the computer's levels, or all of it if it ends sooner.
pub fn moves_between(
  levels: Both<Level>,
  seed: u32,
  turns: Int = 190,
  rules: Rules = :revised,
) -> List<Move> {
  var game = deal(seed, rules: rules), moves = List<Move>()
  while game.turns_taken < turns {
    level = levels.of(game.to_move)
    found = search.finished(game, level.foresight, pulls: :paying)
    move = opponent.choose(found, level, seed) else break
    game = game.after(move)
    moves.push(move)
  }

  moves
}

// Some tests pick a seed for how its game goes, and may need another if the trainee is tuned.
pub fn trainee_moves(seed: u32, turns: Int, rules: Rules = :revised) -> List<Move> {
  moves_between(
    Both { yellow: Level.trainee, white: Level.trainee },
    seed,
    turns: turns,
    rules: rules,
  )
}

fn tied_at(gained: Int) -> Both<Int> {
  require 0 <= gained < pages_to_win

  Both { yellow: gained, white: gained }
}

// With fresh glue, a pull here tears out two white pages and the yellow page between them.
pub fn tense_game(to_move: Book) -> Game {
  sketch = "w1 w1 w1 w1 w1 w1 w1 w1 y1 y1 y1 y1 w3 y3 w3 y1"
  game_at(column_of(sketch, yellow_clamp: 0, white_clamp: 0), to_move: to_move)
}

// The same, after each book has gained as many pages as the other.
pub fn late_game(to_move: Book, gained: Int) -> Game {
  game_at(tense_game(to_move).column, to_move: to_move, gained: tied_at(gained))
}

// The same pull, when White has gained nine pages to seven.
pub fn lopsided_game(to_move: Book) -> Game {
  sketch = "w1 w1 w1 w1 w1 w1 w1 w1 w1 w1 y1 y1 w3 y3 w3 y1"
  column = column_of(sketch, yellow_clamp: 0, white_clamp: 0)
  game_at(column, to_move: to_move, gained: Both { yellow: 7, white: 9 })
}

// A pull here swaps the yellow page in row 17 for the white one under it.
pub fn even_trade(to_move: Book, gained: Int) -> Game {
  sketch = "y1 y1 y1 y1 y1 y1 y1 y1 w1 w1 w1 w1 w1 w1 w1 w1 w1 y2 w1 y1"
  column = column_of(sketch, yellow_clamp: 0, white_clamp: 0)
  game_at(column, to_move: to_move, gained: tied_at(gained))
}

// Two turns before the glue weakens, Yellow threatens to tuck the page in row 4 and then pull for
// the win. White's only way out is to pull first, though that's an even trade.
pub fn drying_game() -> Game {
  sketch = "y1 w1 w1 w1 y2 w1 w1 w1 y3 y1 y1 w1 y1 y1 y1 y1 y1 w2 y1 y1"
  column = column_of(sketch, yellow_clamp: 2, white_clamp: 14)
  game_at(column, turns_taken: 38, gained: Both { yellow: 6, white: 4 })
}

// A deal with some pages tucked, just before the glue weakens, and with a score at which a pull
// would fall one page short of winning.
pub fn endgame(seed: u32) -> Game {
  var rng = random.new(seed), leaves = copy deal(seed).column.leaves
  for _ in 0..rng.below(6) { leaves[rng.below(20)].depth = 2 + rng.below(2) }
  column = Column(leaves, Both { yellow: rng.below(17), white: rng.below(17) })
  turns_taken = 10 * rng.below(5) + 8 + rng.below(2)
  tally = game_at(column, turns_taken: turns_taken).tally(:yellow)
  gained = tied_at(max(0, 9 - max(tally.takes, tally.loses)))
  game_at(column, to_move: Book.all[turns_taken % 2], turns_taken: turns_taken, gained: gained)
}

// A deal with some pages tucked, within three turns of a snap that takes both books to nine or ten.
pub fn snap_endgame(seed: u32) -> Game {
  game = endgame(seed)
  game_at(
    game.column,
    to_move: game.to_move,
    turns_taken: game.turns_taken,
    quiet_turns: 7 + Int(seed / 2 % 3),
    gained: tied_at(8 + Int(seed % 2)),
  )
}
