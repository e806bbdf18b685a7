import ./deal { deal }
import ./positions {
  allowed_moves, drying_game, endgame, game_after, idle, late_game, snap_endgame, trainee_moves,
}

test "a winning pull comes first, and nothing follows it" {
  best = tips(search.finished(late_game(:yellow, 8), foresight))[0]
  expect best == Tip { move: :pull, sequel: [], profit: 1, winner: :yellow }
}

test "a tip's profit leaves out the lead that its book has already" {
  game = deal(1).after(:clamp(16)).after(:pull).after(:clamp(0))
  tip = tip_for(game, :clamp(0))
  pulls = tip.sequel.filter(turn => turn.move == :pull).map(turn => turn.before.tally(:white))
  expect game.lead(:white) == 1
  expect tip.profit == pulls.sum(tally => tally.takes - tally.loses)
}

test "a move isn't said to win if the rival can get away by an even trade" {
  expect tip_for(drying_game(), :slide(4, :tuck)).winner is none
}

test "an even trade is offered first when it's the only way not to lose" {
  game = drying_game().after(:slide(4, :tuck))
  offered = tips(search.finished(game, foresight))
  expect game.tally(:white).takes == game.tally(:white).loses
  expect offered[0].move == :pull and offered.map(tip => tip.winner) == [none, :yellow, :yellow]
}

// The book that wins within this many turns whatever its rival does, by the rules alone.
fn sure_winner(game: Game, turns: Int) -> Book? {
  if turns == 0 or game.winner is not none { return game.winner }
  ends = allowed_moves(game).map(move => sure_winner(game.after(move), turns - 1))
  if ends.has(game.to_move) { return game.to_move }
  if ends.has(none) { none } else { game.to_move.rival() }
}

test "a tip wins or loses just when the rules make that sure, and no better end is missed" (
  seed: u32,
) {
  game = endgame(seed)
  offered = tips(search.finished(game, foresight))
  expect offered[0].winner == sure_winner(game, 3)
  for tip in offered { expect tip.winner == sure_winner(game.after(tip.move), 2) }
}

test "a tip foresees a snap that ends the game within its three turns" (seed: u32) {
  game = snap_endgame(seed)
  offered = tips(search.finished(game, foresight))
  expect offered[0].winner == sure_winner(game, 3)
  for tip in offered { expect tip.winner == sure_winner(game.after(tip.move), 2) }
}

test "a snap takes a page and loses one, so it leaves a tip's profit as it was" {
  tip = tip_for(game_after(1, idle(9)), :clamp(0))
  pulls = tip.sequel.filter(turn => turn.move == :pull).map(turn => turn.before.tally(:white))
  expect tip.sequel[0].before.gained.white == 1
  expect tip.profit == pulls.sum(tally => tally.takes - tally.loses)
}

fn value_of(found: Search, move: Move) -> Int? {
  found.plans.first_where(plan => plan.move == move)?.value
}

test "the tips are the best moves, and each goes on with both books' best play" {
  seed = u32(each(1..5))
  found = search.finished(game_after(seed, trainee_moves(seed, 10)), foresight)
  best_values = found.plans.map(plan => plan.value).sorted().reversed()
  for rank, tip in tips(found) {
    expect value_of(found, tip.move) == best_values[rank] and tip.sequel.size == 2
    var game = found.game.after(tip.move)
    for at, turn in tip.sequel {
      answers = search.finished(game, 2 - at)
      expect turn.before == game
      expect value_of(answers, turn.move) == answers.plans.map(plan => plan.value).max()
      game = game.after(turn.move)
    }
  }
}
