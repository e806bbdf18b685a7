import ./column { Book, Both }
import ./deal { deal }
import ./game { late_game, tense_game }

fn winner_between(levels: Both<Level>, seed: u32) -> Book? {
  var game = deal(seed)
  while game.turns_taken < 200 {
    level = levels.of(game.to_move)
    move = choose(search.finished(game, level.foresight), level, seed) else break
    game = game.after(move)
  }

  game.winner
}

test "even the trainee doesn't take one page at the cost of two" (seed: u32) {
  expect choose(search.finished(tense_game(:white), 1), :trainee, seed) != Move.pull
}

test "even the trainee takes a win" (seed: u32) {
  expect choose(search.finished(late_game(:yellow, 8), 1), :trainee, seed) == Move.pull
}

test "the operator usually beats the trainee, and their games end" {
  levels = Both { yellow: Level.trainee, white: Level.operator }
  winners = List.filled_by(10, seed => winner_between(levels, u32(seed)))
  expect winners.all(winner => winner is not none)
  expect winners.count(winner => winner == :white) >= 8
}
