import ./deal { deal }
import ./game { Tally }
import ./positions {
  allowed_moves, even_trade, game_after, idle, late_game, lopsided_game, parting_game, tense_game,
}

test "a pull pays if it takes more than it loses" {
  expect pull_pays(tense_game(:yellow))
  expect not pull_pays(tense_game(:white))
}

test "an even trade pays only if it wins" {
  expect pull_pays(even_trade(:white, 9))
  expect not pull_pays(even_trade(:white, 8))
}

test "a pull that ends the game pays for the winner alone, whichever book takes more" {
  (leader, trailer) = (lopsided_game(:white), lopsided_game(:yellow))
  expect leader.tally(:white) == Tally { takes: 1, loses: 2 } and pull_pays(leader)
  expect trailer.tally(:yellow) == Tally { takes: 2, loses: 1 } and not pull_pays(trailer)
}

test "every allowed slide and clamp move is searched" (seed: u32, move: Move) {
  game = deal(seed)
  expect finished(game, 1).plans.any(plan => plan.move == move) == game.allows(move)
}

test "a winning pull is the best plan" {
  plans = finished(late_game(:yellow, 8), each(1, 2, 3)).plans
  expect plans.max_by(plan => plan.value)?.move == Move.pull
}

fn plain_value(game: Game, turns: Int, pulls: Pulls) -> Int {
  if turns == 0 or game.winner is not none { return estimate(game) }
  moves =
    allowed_moves(game).filter(move => pulls == :all_allowed or move != :pull or pull_pays(game))
  moves.map(move => -plain_value(game.after(move), turns - 1, pulls)).max() else panic("no moves")
}

test "pruning changes no plan's value" {
  tucks = List.filled_by(30, turn => Move.slide(turn * 7 % 20, :tuck))
  game = game_after(each(1, 2), tucks)
  pulls = each(Pulls.all_allowed, Pulls.paying)
  for plan in finished(game, 3, pulls: pulls).plans {
    expect plan.value == -plain_value(game.after(plan.move), 2, pulls)
  }
}

test "a search values a position as its snap or its riffle leaves it" {
  (game, move) =
    each((game_after(1, idle(9)), Move.clamp(0)), (game_after(1, parting_game), Move.pull))
  value = finished(game, 1).plans.first_where(plan => plan.move == move)?.value
  expect value == -estimate(game.after(move)) and value != -estimate(game.moved(move))
}
