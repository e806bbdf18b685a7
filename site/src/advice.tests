import ./game { late_game }

test "a winning pull comes first, and nothing follows it" {
  best = tips(search.finished(late_game(:yellow, 8), foresight))[0]
  expect best == Tip { move: :pull, sequel: [], profit: 1, winner: :yellow }
}
