import crc
import json
import ./column { Book, Both }
import ./deal { deal }
import ./game { even_trade, game_after, late_game, tense_game }
import ./playing { idle }

fn moves_between(levels: Both<Level>, seed: u32) -> List<Move> {
  var game = deal(seed), moves = List<Move>()
  while game.turns_taken < 190 {
    level = levels.of(game.to_move)
    move = choose(search.finished(game, level.foresight, pulls: :paying), level, seed) else break
    game = game.after(move)
    moves.push(move)
  }

  moves
}

fn winner_between(levels: Both<Level>, seed: u32) -> Book? {
  game_after(seed, moves_between(levels, seed)).winner
}

test "even the trainee doesn't take one page at the cost of two" (seed: u32) {
  expect choose(search.finished(tense_game(:white), 1, pulls: :paying), :trainee, seed) != Move.pull
}

test "even the trainee takes a win" (seed: u32) {
  expect choose(search.finished(late_game(:yellow, 8), 1, pulls: :paying), :trainee, seed)
    == Move.pull
}

// The Supervisor can see later wins from here too, and its whim used to prefer one of those.
test "no level puts off a win" {
  level = each(Level.trainee, Level.operator, Level.supervisor)
  found = search.finished(late_game(:yellow, 8), level.foresight, pulls: :paying)
  for seed in 0..50 { expect choose(found, level, u32(seed)) == Move.pull }
}

test "a win is taken even by an even trade" (seed: u32) {
  expect choose(search.finished(even_trade(:white, 9), 1, pulls: :paying), :trainee, seed)
    == Move.pull
}

test "the operator usually beats the trainee, and their games end" {
  levels = Both { yellow: Level.trainee, white: Level.operator }
  winners = List.filled_by(10, seed => winner_between(levels, u32(seed)))
  expect winners.all(winner => winner is not none)
  expect winners.count(winner => winner == :white) >= 8
}

test "every level takes a win by the snap, and not a pull that would lose" {
  level = each(Level.trainee, Level.operator, Level.supervisor)
  game = game_after(1, idle(99))
  found = search.finished(game, level.foresight, pulls: :paying)
  expect game.after(:pull).winner == :yellow
  for seed in 0..50 {
    move = choose(found, level, u32(seed)) else panic("the game isn't over")
    expect move != :pull and game.after(move).winner == :white
  }
}

test "games between two operators end by turn 190" {
  set_time_limit(120s)
  levels = Both { yellow: Level.operator, white: Level.operator }
  for seed in 0..100 { expect winner_between(levels, u32(seed)) is not none }
}

// The checksums were taken from whole games before the Temp came. Only tuning a level changes one.
test "the trainee, the operator and the supervisor play move for move as they always have" {
  set_time_limit(120s)
  (level, games, checksum) = each(
    (Level.trainee, 20, 1998600196),
    (Level.operator, 10, 1859313769),
    (Level.supervisor, 1, 618279959),
  )
  levels = Both { yellow: level, white: level }
  played = List.filled_by(games, seed => moves_between(levels, u32(seed)))
  expect crc.crc32(0, json.encode(played)) == checksum
}
