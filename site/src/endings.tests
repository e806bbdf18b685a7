// What the page shows of a finished game.
import test_tabs { BrowserTab, css, wait }
import ./game { Move, Rules }
import ./playing { count, glue, headline, news, open_game, open_muted, prompt, scores, tuck }
import ./positions { idle, trainee_moves }

with test_tabs

test "the ending names the winner, and gives the score from its side" {
  (seed, title, detail) = each(
    (u32(1), "Yellow", "They gained 10 pages to 8, in 37 turns."),
    (u32(30), "White", "They gained 13 pages to 10, in 38 turns."),
    (
      u32(10),
      "White",
      "They gained 10 pages to 10, and a tie goes to the book that called the pull.",
    ),
  )
  tab = open_game(trainee_moves(seed, 200, rules: :original), seed: seed, rules: :original)
  expect headline(tab) == "The {title} Pages win" and prompt(tab) == detail
  expect tab.texts(css(".stamp strong")) == ["{title} wins"]
  expect news(tab).contains("{title} pulled")
}

test "a game that was won by a snap says so, and one that was won by a later pull doesn't" {
  (moves, seed, title, detail) = each(
    (
      idle(100),
      u32(1),
      "White",
      "The snap won it. They gained 10 pages to 10, and a tie goes to the book that just moved.",
    ),
    (
      trainee_moves(98, 200),
      u32(98),
      "Yellow",
      "The snap won it. They gained 10 pages to 6, in 39 turns.",
    ),
    (idle(90) + [Move.pull], u32(1), "Yellow", "They gained 16 pages to 13, in 91 turns."),
  )
  tab = open_game(moves, seed: seed)
  expect headline(tab) == "The {title} Pages win" and prompt(tab) == detail
}

test "a pull past ten pages fills the slots, stamps the loser's name and ends the advice" {
  tab = open_muted(idle(90))
  tab.click("Call a pull")
  wait(2s)
  expect scores(tab) == "Yellow 16 pages, White 13 pages"
  expect (tab.count(css(".book-yellow .won")), tab.count(css(".book-white .won"))) == (10, 10)
  expect tab.texts(css(".stamp small")) == ["The White Pages have been disconnected"]
  tab.click("Directory assistance")
  wait(1s)
  expect tab.count(css(".tip")) == 0
  expect tab.is_visible("There's advice here whenever it's your move.")
}

test "the result's stamp leaves the last position by itself" {
  tab = open_game(trainee_moves(1, 200, rules: :original), rules: :original)
  expect tab.is_visible("Yellow wins")
  wait(6s)
  expect not tab.is_visible("Yellow wins") and tab.is_visible("The Yellow Pages win")
}

test "a game that a pull has won counts down to nothing, until Undo" {
  set_time_limit(120s)
  tab = open_muted([])
  steps = "Joiners Usman Hatters Wong Dentists Usman pull Quinn Florists Quinn pull Torres pull"
  for step in steps.words() {
    if step == "pull" { tab.click("Call a pull") } else { tuck(tab, step) }
    wait(if step == "pull" { 4s } else { 600ms })
  }

  for _ in 0..2 {
    expect headline(tab) == "The Yellow Pages win"
    expect scores(tab) == "Yellow 10 of 10, White 3 of 10"
    expect count(tab) == "Game over" and glue(tab) == "Glue bears 35 a page"
    tab.reload()
  }

  tab.click("Undo")
  expect scores(tab) == "Yellow 7 of 10, White 2 of 10" and count(tab) == "9 turns until the snap"
  expect glue(tab) == "Glue bears 35 a page and weakens in 8 turns"
}

test "a game that a snap has won counts down to nothing, until Undo" {
  tab = open_game(idle(100))
  expect headline(tab) == "The White Pages win" and scores(tab) == "Yellow 10 of 10, White 10 of 10"
  expect count(tab) == "Game over" and glue(tab) == "Glue bears 10 a page"
  tab.click("Undo")
  expect scores(tab) == "Yellow 9 of 10, White 9 of 10" and count(tab) == "1 turn until the snap"
}

fn promises(tab: BrowserTab) -> List<Text> {
  words: List<Text> = ["until", "weakens", "weaker", "would take", "would trade"]
  words.filter(word => tab.has_text(css("main"), word))
}

test "however a game ends, the page speaks of turns to come just for as long as there are some" {
  set_time_limit(120s)
  (seed, rules) = (each(u32(1), u32(2), u32(30), u32(98)), each(Rules.original, Rules.revised))
  tab = open_game(trainee_moves(seed, 200, rules: rules), seed: seed, rules: rules)
  expect headline(tab).ends_with("Pages win") and promises(tab) == []
  expect count(tab) == if rules == :original { "Old rules: no snap" } else { "Game over" }
  tab.click("Undo")
  expect promises(tab).has("until") == (rules == :revised)
  expect promises(tab).has("weakens") or promises(tab).has("weaker")
}
