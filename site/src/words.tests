import ./game { tense_game }

test "the computer's count is told from its own side" {
  turn = Turn { before: tense_game(:white), move: :clamp(1) }
  expect report(turn, Record {})
    == "The Trainee counted 1 to take and 2 to lose, then clamped from Bakers to Engines."
}
