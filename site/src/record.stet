// A game is kept as its deal and its moves, so every position on the page is one that the rules
// made.
import json { Json }
import ./deal { deal }
import ./game { Game, Move }

pub data Record { seed: u32 = 1, moves: List<Move> = [] }
pub Record is Json

// A move, and the position that it was made in.
pub data Turn { before: Game, move: Move } where before.allows(move)

pub data Replay { turns: List<Turn>, game: Game }

// A replay stops at the first move that isn't allowed.
pub fn Record.replay(self) -> Replay {
  var game = deal(@seed), turns = List<Turn>()
  for move in @moves {
    if not game.allows(move) { break }
    turns.push(Turn { before: game, move })
    game = game.after(move)
  }

  Replay { turns, game }
}

pub fn Record.followed_by(self, move: Move) -> Record {
  Record { ..self, moves: @replay().turns.map(turn => turn.move) + [move] }
}

// Takes back the last move, if there is one.
pub fn Record.undone(self) -> Record? {
  turns = @replay().turns
  if turns.is_empty() { return none }
  Record { ..self, moves: @moves[..turns.size - 1] }
}
