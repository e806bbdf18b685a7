// Chooses the computer's moves.
import json { Json }
import random
import ./game { Move }
import ./search { Foresight, Search, is_tried, pull_pays }

// `whim` is the most that chance adds to a move's value, in hundredths of a page. The Temp goes by
// chance alone, so it has no such limit, and its search only serves to list its moves.
pub table Level | title: Str   | foresight: Foresight | whim: Int? | manner: Str {
  temp          | "Temp"       | 1                    | none       | "Moves by chance, and can't wait to pull."
  trainee       | "Trainee"    | 1                    | 110        | "Looks at one move, and is easily distracted."
  operator      | "Operator"   | 2                    | 20         | "Thinks about your answer."
  supervisor    | "Supervisor" | 4                    | 6          | "Looks four turns ahead."
}

pub Level is Json

// Returns none if the search has found no move, as when the game is over.
pub fn choose(search: Search, level: Level, seed: u32) -> Move? {
  require search.pulls == :paying
  spec game = search.game
  spec me = game.to_move
  claim (result is none) == search.plans.is_empty()
  claim if result is some(move) { game.allows(move) }

  // It pulls only after counting what its own book would lose.
  claim if result == some(Move.pull) {
    game.after(:pull).winner == me or game.tally(me).takes > game.tally(me).loses
  }

  // So its own pull never hands over the game, and either wins or leaves its book thicker.
  claim if result == some(Move.pull) {
    after = game.after(:pull)
    after.winner != me.rival()
      and (after.winner == me
        or after.column.leaves.count(leaf => leaf.book == me)
          > game.column.leaves.count(leaf => leaf.book == me))
  }

  // Once the search is done, it has a move in any game that isn't over, and never passes up a win.
  claim if search.is_done() { (result is none) == (game.winner is not none) }
  claim if search.is_done() and game.allows(:pull) and game.after(:pull).winner == me {
    result == some(Move.pull)
  }

  // The Temp never holds out for a bigger pull.
  claim if level == :temp and search.is_done() { (result == some(Move.pull)) == pull_pays(game) }

  // A clamp can always move to one of these rows.
  prove game.winner is not none
    or is_tried(game, :clamp(0), :paying)
    or is_tried(game, :clamp(1), :paying)

  whim = level.whim else return choose_by_chance(search, seed)

  // The luck depends on the turn, so that taking a move back doesn't roll the dice again.
  var rng = random.new(Int(seed) + search.game.turns_taken)
  var choice: Move? = none, best = 0
  for at, plan in search.plans {
    invariant not search.plans[..at].any(earlier => earlier.move == :pull)
      or game.after(:pull).winner != me

    // A later win is worth nearly as much, so whim alone could put this one off.
    if plan.move == :pull and search.game.after(:pull).winner == search.game.to_move {
      return :pull
    }

    value = plan.value + rng.below(whim)
    if choice is none or value > best { (choice, best) = (plan.move, value) }
  }

  choice
}

// The search has each move that's allowed once, and no pull unless it pays.
fn choose_by_chance(search: Search, seed: u32) -> Move? {
  var rng = random.stream(seed, search.game.turns_taken)
  drawn = try rng.choice(search.plans)
  if pull_pays(search.game) { Move.pull } else { drawn.move }
}
