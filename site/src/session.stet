// The game that's being played.
import ./game { Move }
import ./record { Record }

var current = Record {}

live replay = @current.replay()
pub live position = @replay.game
pub live turns = @replay.turns
pub live is_players_turn = @position.winner is none

pub fn play(move: Move) {
  if @is_players_turn and @position.allows(move) { @current = @current.followed_by(move) }
}
