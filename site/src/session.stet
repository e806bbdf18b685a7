// The game that's being played.
import storage
import ./game { Move }
import ./record { Record }

live saved = storage.slot("game", Record {})
live current = @saved.value

live replay = @current.replay()
pub live position = @replay.game
pub live turns = @replay.turns
pub live is_players_turn = @position.winner is none
pub live can_undo = not @turns.is_empty()

pub fn play(move: Move) {
  if @is_players_turn and @position.allows(move) { @saved.set(@current.followed_by(move)) }
}

pub fn undo() {
  if @current.undone() is some(earlier) { @saved.set(earlier) }
}

pub fn start() {
  @saved.set(Record { seed: u32(Random.below(u32.max_value())) })
}
