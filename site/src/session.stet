// The game that's being played, and the computer's part in it.
import storage
import ./game { Move }
import ./opponent
import ./record { Record, Rival, Turn }
import ./sound
import ./thinking { think }

// The computer waits this long, so that a player sees their own move before its answer.
const courtesy = 800ms
const pull_time = 1600ms

live saved = storage.slot("game", Record { rules: :revised })
pub live current = @saved.value

live replay = @current.replay()
pub live position = @replay.game
pub live turns = @replay.turns
pub live can_undo = not @turns.is_empty()
pub live is_under_way = not @turns.is_empty() and @position.winner is none

// What was wrong with the save, until a person moves, takes a move back or starts a game. If the
// storage is full, its unreadable text outlasts those, but the slot has a game of its own by then.
pub live is_unreadable = @saved.is_unreadable and @saved.found is none
pub live dropped_turn = @replay.dropped_turn

var latest_pull: Turn? = none

// While a pull plays out on the screen, this is the position that it was called in. It lapses if
// the game changes under it.
pub live pulling = if heave.running and @latest_pull == @turns.last() {
  @latest_pull?.before
} else {
  none
}

live is_open = @position.winner is none and @pulling is none

// This is the computer's level while it's the computer's turn.
pub live thinker = if @is_open { @current.computer_for(@position.to_move) } else { none }

pub live is_players_turn = @is_open and @thinker is none

task answer {
  restart on @current, @thinker

  claim before make(made) { last opponent.choose returned some(made) }

  level = @thinker else return
  await sleep(courtesy)
  search = await think(@position, level.foresight, :paying)
  if search.game == @position and opponent.choose(search, level, @current.seed) is some(move) {
    make(move)
  }
}

action heave() {
  restart if running

  @latest_pull = @turns.last()
  await sleep(pull_time)
}

fn make(move: Move) {
  @saved.set(@current.followed_by(move))
  if move == :pull { heave() }
  sound.play(move)
}

pub fn play(move: Move) {
  if not @is_players_turn or not @position.allows(move) { return }
  sound.wake()
  make(move)
}

pub fn undo() {
  if @current.undone() is some(earlier) { @saved.set(earlier) }
}

pub fn start(rival: Rival) {
  @saved.set(Record { seed: u32(Random.below(u32.max_value())), rival, rules: :revised })
}
