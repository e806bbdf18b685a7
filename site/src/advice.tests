import ./deal { deal }
import ./game { late_game }

test "a winning pull comes first, and nothing follows it" {
  best = tips(search.finished(late_game(:yellow, 8), foresight))[0]
  expect best == Tip { move: :pull, sequel: [], profit: 1, winner: :yellow }
}

test "a tip's profit leaves out the lead that its book has already" {
  game = deal(1).after(:clamp(16)).after(:pull).after(:clamp(0))
  tip = tip_for(game, :clamp(0))
  pulls = tip.sequel.filter(turn => turn.move == :pull).map(turn => turn.before.tally(:white))
  expect game.lead(:white) == 1
  expect tip.profit == pulls.sum(tally => tally.takes - tally.loses)
}
