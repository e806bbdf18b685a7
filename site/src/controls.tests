import test_tabs { css, wait }
import ./game { Move, Rules }
import ./playing {
  forecast, grips, headline, history, news, open_game, pick, press_keys, prompt, save_game,
  saved_game, scores, tuck,
}
import ./positions { clinging_game, game_after, idle, opening_grips, parting_game, trainee_moves }
import ./record { Record }

with test_tabs

test "picking a page shows its tuck, and Cancel puts it back" {
  tab = open_game([])
  pick(tab, "Florists")
  expect headline(tab) == "Tuck Florists under Patel" and tab.is_disabled("Withdraw")
  expect grips(tab) == "12 13 14 5 17 36 38 11 12 13 14 16 17 18 19"
  expect tab.texts(css(".strap.tearing")) == ["53/40", "74/40"]
  expect tab.texts(css(".leaf.tearing")).sorted() == ["Florists", "Patel"]
  expect forecast(tab) == "A pull after this would take 1 and lose 1"
  tab.click("Cancel")
  expect grips(tab) == opening_grips and headline(tab) == "Yellow to move"
}

test "the rival's pages and clamp can't be picked, and there's nothing to pull at first" {
  tab = open_game([])
  pick(tab, "Novak")
  tab.click(css("#clamp-white text"))
  expect headline(tab) == "Yellow to move" and tab.is_disabled("Call a pull")
}

test "a clamp has to end up somewhere new" {
  tab = open_game([])
  tab.click("Move clamp")
  expect tab.is_disabled("Make this move")
  for _ in 0..10 { tab.click("Lower") }
  expect tab.is_disabled("Lower") and headline(tab) == "Clamp from Inns to Wong"
  expect forecast(tab) == "A pull after this would take 1 and lose 2"
  tab.click("Make this move")
  expect grips(tab) == "12 13 14 5 8 11 12 13 14 16 27 28 29"
  expect headline(tab) == "White to move" and forecast(tab) == "A pull now would take 2 and lose 1"
}

test "a page that's been tucked can be withdrawn" {
  tab = open_game([])
  tuck(tab, "Florists")
  tuck(tab, "Torres")
  pick(tab, "Florists")
  tab.click("Withdraw")
  expect headline(tab) == "Withdraw Florists over Patel"
  tab.click("Make this move")
  expect grips(tab) == "12 13 14 5 18 11 12 13 28 16 17 18 19"
}

test "a page that can go no deeper is offered a withdrawal, and T doesn't make that a tuck" {
  tab = open_game([])
  for heading in ["Anvils", "Patel", "Anvils", "Patel"] { tuck(tab, heading) }
  pick(tab, "Anvils")
  for _ in 0..2 {
    expect headline(tab) == "Withdraw Anvils a notch" and tab.is_disabled("Tuck")
    expect grips(tab) == "12 13 14 5 54 11 12 13 14 16 17 18 19"
    tab.press("t")
  }
}

test "a pull in hand says what it would do, and can't be made until a rival bundle is red" {
  tab = open_game([])
  tab.press("p")
  expect prompt(tab) == "You can pull once a rival bundle is red."
  expect forecast(tab) == "This pull would take 0 and lose 0" and tab.is_disabled("Make this move")

  save_game(tab, [:clamp(16)])
  expect news(tab) == "Yellow clamped from Inns to Wong."
  tab.press("p")
  expect prompt(tab) == "Every red bundle changes books."
  expect forecast(tab) == "This pull would take 2 and lose 1" and tab.is_enabled("Make this move")
}

test "a pull moves the marked pages to the other book, and scores them" {
  tab = open_game([])

  // This leaves Inns and Joiners as a safe pair. Wong's tuck then holds them by 34 + 38.
  tuck(tab, "Inns")
  tuck(tab, "Wong")
  expect tab.texts(css(".strap.book-yellow")).last() == "72/80"
  tuck(tab, "Anvils")
  tuck(tab, "Wong")
  expect tab.texts(css(".strap.tearing")) == ["91/80", "57/40"]
  tab.click("Call a pull")
  wait(2s)
  expect scores(tab) == "Yellow 1 of 10, White 2 of 10"
  expect (tab.count(css(".book-yellow .won")), tab.count(css(".book-white .won"))) == (1, 2)
  yellow = tab.texts(css(".leaf.book-yellow"))
  expect yellow.size == 9 and yellow.has("Wong") and not yellow.has("Inns")
  expect tab.count(css(".leaf")) == 20 and tab.count(css(".tape")) == 3
}

test "a double click makes one move, and doesn't call the next player's pull" {
  tab = open_game([])
  pick(tab, "Florists")
  tab.double_click("Make this move")
  expect headline(tab) == "White to move" and not tab.is_disabled("Call a pull")
  expect tab.texts(css(".leaf.latest")) == ["Florists"]
}

test "the forecast warns of a pull that would hand over the game" {
  moves = trainee_moves(3, 200, rules: :original)
  turns = Record { seed: 3, moves, rules: :original }.replay().turns
  at = turns.find_where(turn => hands_over(turn.before)) else panic("this game has no such pull")
  tab = open_game(moves[..at], seed: 3, rules: :original)
  rival = if at % 2 == 0 { "White" } else { "Yellow" }
  expect forecast(tab).ends_with(", and {rival} would win")
  expect tab.is_enabled("Call a pull") and tab.count(css("#controls .primary")) == 0
}

fn hands_over(game: Game) -> Bool {
  game.allows(:pull) and game.after(:pull).winner == game.to_move.rival()
}

test "a tenth move on trial shows its grips before the snap, and names the two pages" {
  tab = open_game(idle(9))
  tab.click("Move clamp")
  expect forecast(tab) == "A pull now would take 0 and lose 1"
  tab.click("Raise")
  expect headline(tab) == "Clamp from Anvils to Cobblers"
  expect grips(tab) == "22 23 4 5 8 11 12 13 14 16 17 18 19"
  expect forecast(tab) == "The snap would trade Novak and Cobblers"
  expect scores(tab) == "Yellow 0 of 10, White 0 of 10"
  tab.click("Make this move")
  wait(2s)
  expect grips(tab) == "23 5 8 11 12 13 14 16 17 18 19" and headline(tab) == "Yellow to move"
  expect scores(tab) == "Yellow 1 of 10, White 1 of 10"
  expect tab.is_visible(css(".leaf.book-yellow", text: "Novak"))
  expect tab.is_visible(css(".leaf.book-white", text: "Cobblers"))
}

test "the pages that are named follow the move on trial" {
  tab = open_game(idle(8))
  tuck(tab, "Florists")
  pick(tab, "Patel")
  expect grips(tab) == "22 23 24 5 24 11 12 13 14 16 17 18 19"
  expect forecast(tab) == "The snap would trade Florists and Patel"
  tab.click("Make this move")
  wait(2s)
  expect grips(tab) == "22 23 24 5 7 8 9 11 12 13 14 16 17 18 19"
}

test "a ninth move, a pull on the tenth turn and an old game's tenth move foretell no snap" {
  (moves, rules, key, expected) = each(
    (idle(8), Rules.revised, "down", "A pull after this would take 1 and lose 1"),
    (idle(8) + [Move.clamp(16)], Rules.revised, "p", "This pull would take 2 and lose 1"),
    (idle(9), Rules.original, "up", "A pull after this would take 2 and lose 2"),
  )
  tab = open_game(moves, rules: rules)
  tab.press(key)
  expect forecast(tab) == expected
}

test "a tenth move on trial says if a win would follow, and doesn't stamp the result yet" {
  tab = open_game(idle(99))
  for button in ["Move clamp", "Lower"] { tab.click(button) }
  expect forecast(tab) == "The snap would trade Novak and Cobblers, and White would win"
  expect scores(tab) == "Yellow 9 of 10, White 9 of 10" and tab.count(css(".stamp")) == 0
}

test "a tenth move on trial says if a riffle would follow" {
  tab = open_game(trainee_moves(77, 21), seed: 77)
  tab.press("down")
  expect forecast(tab) == "The snap would trade Quinn and Glaziers, and bring a riffle"
}

test "a pull's forecast says if a riffle would follow, whichever book could call it" {
  tab = open_game(parting_game[..4])
  pick(tab, "Glaziers")
  expect forecast(tab) == "A pull after this would take 0 and lose 2, and bring a riffle"
  tab.click("Make this move")
  expect forecast(tab) == "A pull now would take 2 and lose 0, and bring a riffle"
  tab.press("p")
  expect forecast(tab) == "This pull would take 2 and lose 0, and bring a riffle"
  pick(tab, "Novak")
  expect forecast(tab) == "A pull after this would take 2 and lose 0, and bring a riffle"
}

test "a pull's forecast names no winner if the book whose turn it would be couldn't call it" {
  moves = trainee_moves(25, 28)
  tab = open_game(moves, seed: 25)
  expect scores(tab) == "Yellow 9 of 10, White 6 of 10"
  pick(tab, names.heading(game_after(25, moves).column.leaves[5]))
  expect forecast(tab) == "A pull after this would take 1 and lose 0"
}

test "it promises none if five contacts would be left, or under the original rules" {
  expect forecast(open_game(clinging_game)) == "A pull now would take 1 and lose 2"
  expect forecast(open_game(parting_game, rules: :original)) == "A pull now would take 2 and lose 0"
}

test "a turn's one entry tells of its snap and its riffle, and so does the news" {
  (moves, seed, entry) = each(
    (
      idle(10),
      u32(1),
      "White clamped from Anvils to Cobblers. The snap traded Novak and Cobblers.",
    ),
    (
      parting_game + [Move.pull],
      u32(1),
      "White pulled, took 2 pages and lost 0. That brought a riffle.",
    ),
    (clinging_game + [Move.pull], u32(1), "Yellow pulled, took 1 page and lost 2."),
    (
      trainee_moves(77, 22),
      u32(77),
      "White tucked Novak under Bakers. The snap traded Quinn and Glaziers, and brought a riffle.",
    ),
  )
  tab = open_game(moves, seed: seed)
  expect news(tab) == entry and history(tab)[0] == entry
  expect history(tab).size == moves.size
}

test "a clamp in hand foretells a pull now, for as long as it's on the rows where it began" {
  tab = open_game(idle(60))
  expect scores(tab) == "Yellow 6 of 10, White 6 of 10"
  unmoved = "A pull now would take 7 and lose 7, and Yellow would win"
  tab.click("Move clamp")
  expect forecast(tab) == unmoved
  tab.click("Raise")
  expect forecast(tab) == "A pull after this would take 7 and lose 7, and White would win"
  tab.click("Lower")
  expect forecast(tab) == unmoved
}

// The line that's true of a pull in this position, as `book` sees it.
fn true_forecast(when: Str, game: Game, book: Book) -> Text {
  pulled = game.after(:pull)
  (takes, loses) = (
    pulled.gained.of(book) - game.gained.of(book),
    pulled.gained.of(book.rival()) - game.gained.of(book.rival()),
  )

  "{when} would take {takes} and lose {loses}" + match pulled.winner {
    some(winner) => ", and {names.color(winner)} would win"
    none => if pulled.riffled_at == pulled.turns_taken { ", and bring a riffle" } else { "" }
  }
}

// In these positions both books could pull, and a tie would go to whichever did.
test "whatever is in hand, the pull that's foretold can be called, and does just what was said" {
  set_time_limit(120s)
  moves = idle(each(60, 61, 62, 68, 81))
  (tab, game) = (open_game(moves), game_after(1, moves))
  for keys in ["", "p", "c", "c down", "c down up", "c up", "c up down", "down", "up", "down c"] {
    press_keys(tab, keys)
    said = forecast(tab)
    when = said.cut_text(" would").0
    if when == "A pull after this" {
      expect tab.is_enabled("Make this move")
      tab.press_in("Make this move", "enter")
      expect said == true_forecast(when, saved_game(tab).replay().game, game.to_move)
      tab.press("u")
    } else {
      expect said == true_forecast(when, game, game.to_move)
      tab.press("escape")
    }
  }
}
