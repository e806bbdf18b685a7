// A game is kept as its deal and its moves, so every position on the page is one that the rules
// made.
import json { Json }
import ./column { Book }
import ./deal { deal }
import ./game { Aftermath, Game, Move, Rules, is_on_schedule }
import ./opponent { Level }

// Who plays the White Pages.
pub type Rival = computer(level: Level) | friend
pub Rival is Json

pub data Record {
  seed: u32 = 1,
  rival: Rival = :computer(:trainee),
  moves: List<Move> = [],

  // A save from before the rules were revised has no such field, so a new game has to give it.
  rules: Rules = :original,

  // The computer's move replaces any damaged ones, so this keeps the number of the first of them
  // until a person has moved on.
  dropped_turn: Int? = none,
}

pub Record is Json

// A move, and the position that it was made in.
pub data Turn { before: Game, move: Move } where before.allows(move)

// The id of the page that was tucked or withdrawn.
pub fn Turn.slid_leaf(self) -> Int? {
  if @move is :slide(row, _) { @before.column.leaves[row].id } else { none }
}

pub fn Turn.aftermath(self) -> Aftermath { @before.aftermath(@move) }

// The list of turns asks this of every turn after each move, so it's read from the count, which is
// quicker than making the move again for its aftermath.
pub fn Turn.has_snap(self) -> Bool {
  claim if @aftermath() returns aftermath { result == (aftermath.snap is not none) }

  @move != :pull and @before.turns_until_snap() is some(turns) and turns <= 1
}

// `dropped_turn` is the turn to report as damaged, counting from 1.
pub data Replay { turns: List<Turn>, game: Game, dropped_turn: Int? }

// A replay stops at the first move that isn't allowed.
pub fn Record.replay(self) -> Replay {
  spec made = result.turns
  claim made.size <= @moves.size and every at, turn in made { turn.move == @moves[at] }
  claim made.size == @moves.size or not result.game.allows(@moves[made.size])

  // No move is left out without a report, and a sound record gets none.
  claim if made.size < @moves.size { result.dropped_turn == some(made.size + 1) }
  claim if made.size == @moves.size { result.dropped_turn == @dropped_turn }

  // Each position follows from the one before it.
  claim result.game.turns_taken == made.size and result.game.rules == @rules
  claim every at, turn in made {
    turn.before.after(turn.move) == (made.get(at + 1)?.before else result.game)
  }

  // Whatever the players do, a game under the revised rules has a winner by turn 190.
  claim if @rules == :revised {
    made.size <= 190 and (made.size < 190 or result.game.winner is not none)
  }

  var game = deal(@seed, rules: @rules), turns = List<Turn>()
  for move in @moves {
    invariant game.rules == @rules and is_on_schedule(game)

    if not game.allows(move) { break }
    turns.push(Turn { before: game, move })
    game = game.after(move)
  }

  dropped_turn: Int? = if turns.size < @moves.size { turns.size + 1 } else { @dropped_turn }
  Replay { turns, game, dropped_turn }
}

pub fn Record.followed_by(self, move: Move) -> Record {
  // The computer's move keeps a report of damage, and a person's clears it.
  spec before = @replay()
  spec is_computers = before.game.to_move == :white and @rival != :friend
  claim result.dropped_turn == if is_computers { before.dropped_turn } else { none }

  replay = @replay()
  Record {
    ..self,
    moves: replay.turns.map(turn => turn.move) + [move],
    dropped_turn: if @computer_for(replay.game.to_move) is none {
      none
    } else {
      replay.dropped_turn
    },
  }
}

// This is none if a person plays the book.
pub fn Record.computer_for(self, book: Book) -> Level? {
  if book == :white and @rival is :computer(level) { level } else { none }
}

// Takes back a person's last move, if there is one, along with the computer's answer to it.
pub fn Record.undone(self) -> Record? {
  last = try @replay().turns.find_last_where(turn => @computer_for(turn.before.to_move) is none)
  Record { ..self, moves: @moves[..last], dropped_turn: none }
}
