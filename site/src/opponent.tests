import crc
import json
import ./column { Book, Both }
import ./game { Game }
import ./positions {
  allowed_moves, even_trade, game_after, idle, late_game, lopsided_game, moves_between, tense_game,
}

fn winner_between(levels: Both<Level>, seed: u32) -> Book? {
  game_after(seed, moves_between(levels, seed)).winner
}

test "even the trainee doesn't take one page at the cost of two" (seed: u32) {
  expect choose(search.finished(tense_game(:white), 1, pulls: :paying), :trainee, seed) != Move.pull
}

test "even the trainee takes a win" (seed: u32) {
  expect choose(search.finished(late_game(:yellow, 8), 1, pulls: :paying), :trainee, seed)
    == Move.pull
}

// The Supervisor can see later wins from here too, and its whim used to prefer one of those.
test "no level puts off a win" {
  level = each(Level.all)
  found = search.finished(late_game(:yellow, 8), level.foresight, pulls: :paying)
  for seed in 0..50 { expect choose(found, level, u32(seed)) == Move.pull }
}

test "a win is taken even by an even trade" (seed: u32) {
  expect choose(search.finished(even_trade(:white, 9), 1, pulls: :paying), :trainee, seed)
    == Move.pull
}

test "the operator usually beats the trainee, and their games end" {
  levels = Both { yellow: Level.trainee, white: Level.operator }
  winners = List.filled_by(10, seed => winner_between(levels, u32(seed)))
  expect winners.all(winner => winner is not none)
  expect winners.count(winner => winner == :white) >= 8
}

test "every level that plans takes a win by the snap, and not a pull that would lose" {
  level = each(Level.trainee, Level.operator, Level.supervisor)
  game = game_after(1, idle(99))
  found = search.finished(game, level.foresight, pulls: :paying)
  expect game.after(:pull).winner == :yellow
  for seed in 0..50 {
    move = choose(found, level, u32(seed)) else panic("the game isn't over")
    expect move != :pull and game.after(move).winner == :white
  }
}

test "games between two operators end by turn 190" {
  set_time_limit(120s)
  levels = Both { yellow: Level.operator, white: Level.operator }
  for seed in 0..100 { expect winner_between(levels, u32(seed)) is not none }
}

// The checksums were taken from whole games before the Temp came. Only tuning a level changes one.
test "the trainee, the operator and the supervisor play move for move as they always have" {
  set_time_limit(120s)
  (level, games, checksum) = each(
    (Level.trainee, 20, 1998600196),
    (Level.operator, 10, 1859313769),
    (Level.supervisor, 1, 618279959),
  )
  levels = Both { yellow: level, white: level }
  played = List.filled_by(games, seed => moves_between(levels, u32(seed)))
  expect crc.crc32(0, json.encode(played)) == checksum
}

// The Temp's move in one position, for each of many draws of its luck.
fn temp_moves(game: Game, draws: Size) -> List<Move> {
  found = search.finished(game, Level.temp.foresight, pulls: :paying)
  List.filled_by(draws, seed => choose(found, :temp, u32(seed)) else panic("the game isn't over"))
}

test "the temp pulls at its first chance, even for one page, or for a win that costs pages" {
  game = each(game_after(1, [:clamp(2)]), tense_game(:yellow), lopsided_game(:white))
  expect temp_moves(game, 100).all(move => move == :pull)
}

test "the temp calls no pull that trades evenly, loses pages or hands over the game" {
  game = each(even_trade(:white, 0), tense_game(:white), lopsided_game(:yellow))
  expect game.allows(:pull) and not temp_moves(game, 1000).has(:pull)
}

test "after Anvils is tucked, a thousand draws of the temp's luck make all of its 26 moves" {
  game = game_after(1, [:slide(0, :tuck)])
  expect not game.bundles().any(bundle => bundle.tears())
  made = Set.of(temp_moves(game, 1000))
  expect made.size == 26 and made == Set.of(allowed_moves(game))
  expect made.count(move => move is :slide(_, :tuck)) == 10
  expect made.count(move => move is :clamp(_)) == 16
}

// A fair count is 1,000 give or take 31, so one that's out by 150 isn't luck.
test "the temp makes each tuck, withdrawal and clamp move as often, however bad it is" {
  game = each(
    game_after(1, [:slide(0, :tuck)]),
    tense_game(:white),
    even_trade(:yellow, 0),
    game_after(1, idle(9)),
    game_after(1, idle(99)),
  )
  others = allowed_moves(game).filter(move => move != :pull)
  made = temp_moves(game, 1000 * others.size)
  for move in others { expect 850 < made.count(other => other == move) < 1150 }
}

test "the temp's luck changes from turn to turn" {
  (earlier, later) = (game_after(1, idle(5)), game_after(1, idle(9)))
  expect earlier.column == later.column and earlier.glue() == later.glue()
  (first, second) = (temp_moves(earlier, 1000), temp_moves(later, 1000))

  // With 26 moves, about 38 of the pairs should agree.
  agreed = List.filled_by(1000, draw => first[draw] == second[draw]).count(is_same => is_same)
  expect 15 < agreed < 65
}

test "the trainee beats the temp, and two temps finish their games" {
  set_time_limit(120s)
  for seed in 0..50 {
    expect winner_between(Both { yellow: Level.trainee, white: Level.temp }, u32(seed)) == :yellow
    expect winner_between(Both { yellow: Level.temp, white: Level.temp }, u32(seed)) is not none
  }
}
