// The game that's being played, and the computer's part in it.
import storage
import ./game { Move }
import ./opponent
import ./record { Record, Rival, Turn }
import ./scenes { Scene, scenes_of }
import ./sound
import ./thinking { think }

// The computer waits this long, so that a player sees their own move before its answer.
const courtesy = 800ms

live saved = storage.slot("game", Record { rules: :revised })
pub live current = @saved.value

live replay = @current.replay()
pub live position = @replay.game
pub live turns = @replay.turns
pub live can_undo = not @turns.is_empty()
pub live is_under_way = not @turns.is_empty() and @position.winner is none

// What was wrong with the save, until a person moves, takes a move back or starts a game. If the
// storage is full, its unreadable text outlasts those, but the slot has a game of its own by then.
pub live is_unreadable = @saved.is_unreadable and @saved.found is none
pub live dropped_turn = @replay.dropped_turn

var latest_turn: Turn? = none
var latest_scene: Scene? = none

// What's on the screen while a turn plays out. It lapses if the game changes under it.
pub live scene = if play_out.running and @latest_turn == @turns.last() {
  @latest_scene
} else {
  none
}

live is_open = @position.winner is none and @scene is none

// This is the computer's level while it's the computer's turn.
pub live thinker = if @is_open { @current.computer_for(@position.to_move) } else { none }

pub live is_players_turn = @is_open and @thinker is none

task answer {
  restart on @current, @thinker

  claim before make(made) { last opponent.choose returned some(made) }

  level = @thinker else return
  await sleep(courtesy)
  search = await think(@position, level.foresight, :paying)
  if search.game == @position and opponent.choose(search, level, @current.seed) is some(move) {
    make(move)
  }
}

pub fn reduces_motion() -> Bool { Window.matches_media("(prefers-reduced-motion: reduce)") }

action play_out() {
  restart if running

  turn = @turns.last() else return
  @latest_turn = turn
  for next in scenes_of(turn, reduces_motion()) {
    @latest_scene = next
    await sleep(next.beat.time)
  }
}

fn make(move: Move) {
  @saved.set(@current.followed_by(move))
  play_out()
  sound.play(move)
}

pub fn play(move: Move) {
  if not @is_players_turn or not @position.allows(move) { return }
  sound.wake()
  make(move)
}

pub fn undo() {
  if @current.undone() is some(earlier) { @saved.set(earlier) }
}

pub fn start(rival: Rival) {
  @saved.set(Record { seed: u32(Random.below(u32.max_value())), rival, rules: :revised })
}
