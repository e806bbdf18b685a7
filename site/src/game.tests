import ./column { Leaf }
import ./deal { deal }
import ./names
import ./positions {
  clinging_game, even_trade, game_after, idle, late_game, lopsided_game, parting_game, tense_game,
}
import ./sketch { column_of }

// No other test module may build a Game from its fields, so positions.tests sets its own up here.
pub fn game_at(
  take column: Column,
  to_move: Book = :yellow,
  turns_taken: Size = 0,
  quiet_turns: Size = 0,
  gained: Both<Int> = Both { yellow: 0, white: 0 },
) -> Game {
  Game { column, to_move, turns_taken, quiet_turns, gained }
}

test "a player moves only their own pages, and can't pass by leaving the clamp where it is" {
  game = tense_game(:yellow)
  expect game.allows(:slide(8, :tuck)) and not game.allows(:slide(7, :tuck))
  expect game.allows(:clamp(1)) and not game.allows(:clamp(0))
}

test "a clamp's move leaves the rival's clamp where it is" {
  expect tense_game(:yellow).after(:clamp(5)).column.clamps == Both { yellow: 5, white: 0 }
  expect tense_game(:white).after(:clamp(5)).column.clamps == Both { yellow: 0, white: 5 }
}

test "a pull can't be called with nothing to take" { expect not deal(1).allows(:pull) }

test "a pull scores for both books, whoever calls it" {
  game = tense_game(each(Book.yellow, Book.white)).after(:pull)
  expect game.gained == Both { yellow: 2, white: 1 } and game.winner is none
}

test "the tenth page wins, and nobody moves after that" {
  expect late_game(:yellow, 7).after(:pull).winner is none
  game = late_game(:yellow, 8).after(:pull)
  expect game.winner == :yellow and not game.allows(:clamp(5))
}

test "if both books reach ten, the higher total wins, and a tie goes to the caller" {
  expect late_game(:white, 9).after(:pull).winner == :yellow
  caller = each(Book.yellow, Book.white)
  expect winner_of(Both { yellow: 10, white: 10 }, caller) == caller
}

test "an even trade at nine all wins for the book that calls it" {
  caller = each(Book.yellow, Book.white)
  game = even_trade(caller, 9).after(:pull)
  expect game.gained == Both { yellow: 10, white: 10 } and game.winner == caller
}

test "a move of any kind on the tenth turn weakens the glue, unless it brings a riffle" {
  game = Game { ..tense_game(:yellow), turns_taken: 9, rules: each(Rules.original, Rules.revised) }
  move = each(Move.pull, Move.clamp(1), Move.slide(8, :tuck), Move.slide(13, :withdraw))
  riffles = move == :pull and game.rules == :revised
  expect game.glue() == 40 and game.after(move).glue() == if riffles { 40 } else { 35 }
}

test "the glue loses five every ten turns, down to ten" {
  games = [0, 9, 10, 59, 60, 500].map(turns_taken => Game { ..deal(1), turns_taken })
  expect games.map(game => Int(game.glue())) == [40, 40, 35, 15, 10, 10]
  expect games.map(game => game.turns_until_glue_weakens()) == [10, 1, 10, 1, none, none]
}

fn grips_of(game: Game) -> Text {
  grip.contacts(game.column).map(contact => "{contact.grip}").join(" ")
}

fn leaf_named(game: Game, heading: Str) -> Leaf {
  game.column.leaves.first_where(leaf => names.heading(leaf) == heading) else panic("no such page")
}

test "the rope snaps straight after the tenth quiet move, and takes no turn" {
  ninth = game_after(1, idle(9))
  expect deal(1).turns_until_snap() == 10 and ninth.turns_until_snap() == 1
  expect grips_of(ninth.moved(:clamp(0))) == "22 23 4 5 8 11 12 13 14 16 17 18 19"
  game = ninth.after(:clamp(0))
  expect leaf_named(game, "Novak").book == :yellow and leaf_named(game, "Cobblers").book == :white
  expect grips_of(game) == "23 5 8 11 12 13 14 16 17 18 19"
  expect game.gained == Both { yellow: 1, white: 1 } and game.turns_until_snap() == 10
  expect game.to_move == :yellow and game.turns_taken == 10 and game.glue() == 35
}

test "a snap is judged after the tenth move, and takes the lower of equal grips" {
  ninth = game_after(1, idle(8) + [Move.slide(7, :tuck)])
  expect grips_of(ninth.moved(:slide(7, :tuck))) == "22 23 24 5 24 11 12 13 14 16 17 18 19"
  game = ninth.after(:slide(7, :tuck))
  expect leaf_named(game, "Florists") == Leaf { id: 5, book: :white, depth: 1 }
  expect leaf_named(game, "Patel") == Leaf { id: 12, book: :yellow, depth: 1 }
  expect grips_of(game) == "22 23 24 5 7 8 9 11 12 13 14 16 17 18 19"
}

test "a pull on the tenth turn brings no snap" {
  game = game_after(1, idle(8) + [Move.clamp(16), Move.pull])
  expect game.gained == Both { yellow: 1, white: 2 } and game.turns_until_snap() == 10
  expect grips_of(game) == "12 13 14 5 8 11 12 13 14 27 28"
}

test "two idle players trade the same pages every tenth turn, until ten all goes to White" {
  for snaps in 1..=10 {
    game = game_after(1, idle(10 * snaps))
    expect game.gained == Both { yellow: snaps, white: snaps }
    expect (leaf_named(game, "Novak").book == :yellow) == (snaps % 2 == 1)
    expect (leaf_named(game, "Cobblers").book == :white) == (snaps % 2 == 1)
    expect game.winner == if snaps == 10 { some(Book.white) } else { none }
  }
}

test "a snap wins for the book that's ahead, or at ten all for the one that just moved" {
  mover = each(Book.yellow, Book.white)
  expect Game { ..late_game(mover, 9), quiet_turns: 9 }.after(:clamp(1)).winner == mover
  expect Game { ..late_game(mover, 8), quiet_turns: 9 }.after(:clamp(1)).winner is none
  expect Game { ..lopsided_game(mover), quiet_turns: 9 }.after(:clamp(1)).winner == :white
}

test "a pull that leaves three contacts brings a riffle, and the glue starts over" {
  parting = game_after(1, parting_game)
  expect parting.turns_taken == 5 and grip.contacts(parting.moved(:pull).column).size == 3
  var game = parting.after(:pull)
  expect game.column.leaves.map(leaf => names.heading(leaf)).join(" ")
    == "Anvils Novak Bakers Okafor Cobblers Patel Dentists Quinn Engines Rossi Florists "
      + "Sato Glaziers Hatters Torres Usman Inns Vogel Joiners Wong"
  expect game.column.leaves[11..].all(leaf => leaf.book == :white)
  expect game.gained == Both { yellow: 1, white: 5 } and grips_of(game) == "1 2 3 4 5 6 7 8 9 10 11"
  expect game.glue() == 40 and game.turns_until_glue_weakens() == 10

  for move in idle(9) { game = game.after(move) }
  expect game.turns_taken == 15 and game.glue() == 40
  game = game.after(:clamp(0))
  expect game.glue() == 35 and game.gained == Both { yellow: 2, white: 6 }
  expect leaf_named(game, "Bakers").book == :white and leaf_named(game, "Okafor").book == :yellow
}

test "a pull that leaves five contacts brings no riffle" {
  game = game_after(1, clinging_game + [Move.pull])
  expect game.gained == Both { yellow: 1, white: 2 } and grips_of(game) == "2 8 18 15 36"
}

test "a snap can bring a riffle too, unless it wins" {
  game = Game { ..tense_game(:yellow), turns_taken: 29, quiet_turns: 9 }
  riffled = game.after(:clamp(1))
  expect grip.contacts(riffled.column).size == 19 and riffled.glue() == 40
  won = Game { ..game, gained: Both { yellow: 9, white: 9 } }.after(:clamp(1))
  expect grip.contacts(won.column).size == 3 and won.glue() == 25
}

test "a tuck or a clamp's move brings no riffle, however few contacts it leaves" {
  game = even_trade(:yellow, 0).after(each(Move.slide(17, :tuck), Move.clamp(1)))
  expect grip.contacts(game.column).size < 5 and game.riffled_at == 0
}

// With two pages, a book has four contacts at most.
test "a riffle that leaves few contacts doesn't bring another" {
  (column, gained) = (column_of("w1 w1 w1 y1 y1 w1"), Both { yellow: 0, white: 8 })
  game = Game { column, gained, turns_taken: 29, quiet_turns: 9 }.after(:clamp(0))
  expect grip.contacts(game.column).size == 4 and game.riffled_at == 30
  expect game.after(:clamp(0)).riffled_at == 30
}
