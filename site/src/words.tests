import ./positions { allowed_moves, game_after, idle, tense_game }

test "the computer's count is told from its own side" {
  turn = Turn { before: tense_game(:white), move: :clamp(1) }
  expect report(turn, Record {})
    == "The Trainee counted 1 to take and 2 to lose, then clamped from Bakers to Engines."
}

test "whichever tenth move the temp makes, the snap follows and its entry names the two pages" {
  game = game_after(1, idle(9))
  expect not game.allows(:pull) and allowed_moves(game).size == 26
  for move in allowed_moves(game) {
    after = game.after(move)
    traded = after.column.leaves.filter(leaf => (leaf.book == :yellow) != (leaf.id < 10))
    entry = report(Turn { before: game, move }, Record { rival: :computer(:temp) })
    expect traded.size == 2 and entry.starts_with("The Temp ")
    expect entry.ends_with(" The snap traded {heading(traded[0])} and {heading(traded[1])}.")
    expect after.gained.yellow == 1 and after.gained.white == 1
    expect snap_note(after) == "10 turns until the snap"
  }
}
