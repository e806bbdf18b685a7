// The computer's turns on the page. opponent.tests has how it chooses them.
import json
import test_tabs { css, open_tab, wait }
import ./game { Move }
import ./opponent { Level }
import ./playing {
  count, forecast, grips, headline, history, news, open_game, pick, prompt, save_game, scores, tuck,
}
import ./positions { game_after, idle, opening_grips, parting_game }
import ./record { Record }
import ./search

with test_tabs

test "the computer answers, and its pages can't be moved while it thinks" {
  tab = open_tab("/")
  tuck(tab, "Anvils")
  pick(tab, "Novak")
  expect headline(tab) == "The Trainee is counting…" and grips(tab) == opening_grips
  wait(2s)
  expect headline(tab) == "Your move" and history(tab).size == 2
  expect history(tab).last() == "You tucked Anvils deeper."
}

test "the computer shows its count when it pulls" {
  tab = open_game([:slide(18, :tuck), :clamp(0), :clamp(15)], rival: :computer(:operator))
  expect forecast(tab) == "For you, a pull now would take 0 and lose 1"
  wait(5s)
  expect news(tab) == "The Operator counted 1 to take and 0 to lose, then pulled."
  expect scores(tab) == "Yellow 0 of 10, White 1 of 10"
}

test "the computer turns down an even trade" {
  tab = open_tab("/")
  tuck(tab, "Florists")
  wait(5s)
  expect news(tab).contains("The Trainee counted 1 to take and 1 to lose, then")
  expect scores(tab) == "Yellow 0 of 10, White 0 of 10"
}

test "at nine all, the trainee doesn't pull, and wins by the snap" {
  tab = open_game(idle(99), rival: :computer(:trainee))
  wait(5s)
  expect headline(tab) == "The White Pages win" and prompt(tab).contains("The snap won it.")
  expect scores(tab) == "Yellow 10 of 10, White 10 of 10" and history(tab).size == 100
}

test "the supervisor finishes its search" {
  set_time_limit(120s)
  tab = open_game(
    [:slide(16, :tuck), :slide(12, :tuck), :slide(7, :tuck)],
    rival: :computer(:supervisor),
  )
  expect headline(tab) == "The Supervisor is counting…"
  wait(5s)
  expect headline(tab) == "Your move"
}

test "each level plays the move that its own foresight finds" {
  set_time_limit(120s)
  (level, foresight) = each((Level.trainee, 1), (Level.operator, 2), (Level.supervisor, 4))
  moves: List<Move> = [:slide(18, :tuck), :slide(10, :tuck), :clamp(3)]
  game = game_after(1, moves)
  choices = [1, 2, 3, 4].filter_map(
    turns => opponent.choose(search.finished(game, turns, pulls: :paying), level, 1)
  )
  expected = choices[foresight - 1]

  // This position was picked because any other foresight finds another move.
  expect choices.count(choice => choice == expected) == 1

  tab = open_game(moves, rival: :computer(level))
  wait(5s)
  answered = Record { rival: :computer(level), moves: moves + [expected], rules: :revised }
  expect tab.stored(:local, "game") == json.encode(answered)
}

test "the temp pulls for one page, where the trainee holds out" {
  tab = open_game([:clamp(2)], rival: :computer(:temp))
  expect news(tab) == "You clamped from Novak to Dentists."
  wait(5s)
  expect news(tab) == "The Temp counted 1 to take and 0 to lose, then pulled."
  expect scores(tab) == "Yellow 0 of 10, White 1 of 10"
  expect grips(tab) == "12 15 8 11 12 13 14 16 17 18 19"
  tab.click("Undo")
  expect grips(tab) == opening_grips and scores(tab) == "Yellow 0 of 10, White 0 of 10"

  save_game(tab, [:clamp(2)], rival: :computer(:trainee))
  wait(5s)
  expect news(tab)
    == "The Trainee counted 1 to take and 0 to lose, then clamped from Usman to Joiners."
}

test "the temp pulls after a clamp from Quinn to Sato" {
  tab = open_game([:clamp(9)], rival: :computer(:temp))
  expect news(tab) == "You clamped from Quinn to Sato."
  wait(5s)
  expect news(tab).ends_with("then pulled.") and scores(tab) == "Yellow 0 of 10, White 1 of 10"
  expect grips(tab) == "12 13 14 5 8 13 14 16 17 18 19"
}

test "the temp turns down an even trade too" {
  tab = open_game([], rival: :computer(:temp))
  tuck(tab, "Florists")
  wait(5s)
  expect news(tab).starts_with("The Temp counted 1 to take and 1 to lose, then")
  expect scores(tab) == "Yellow 0 of 10, White 0 of 10"
}

test "the temp's luck is its deal's, and neither Undo nor a reload rolls the dice again" {
  set_time_limit(120s)
  seed = each(u32(1), u32(2))
  first = Move.slide(0, :tuck)
  found = search.finished(game_after(seed, [first]), 1, pulls: :paying)
  expected = opponent.choose(found, :temp, seed) else panic("the game isn't over")
  answered = Record { seed, rival: :computer(:temp), moves: [first, expected], rules: :revised }
  expect expected != :pull

  tab = open_game([], rival: :computer(:temp), seed: seed)
  for reloads in [false, false, true] {
    tuck(tab, "Anvils")
    if reloads { tab.reload() }
    wait(5s)
    expect tab.stored(:local, "game") == json.encode(answered)
    tab.click("Undo")
  }
}

test "the temp's pull can bring a riffle" {
  tab = open_game(parting_game, rival: :computer(:temp))
  wait(5s)
  expect news(tab)
    == "The Temp counted 2 to take and 0 to lose, then pulled. That brought a riffle."
  expect scores(tab) == "Yellow 1 of 10, White 5 of 10" and grips(tab) == "1 2 3 4 5 6 7 8 9 10 11"
}

test "the snap follows the temp's tenth move" {
  tab = open_game(idle(9), rival: :computer(:temp))
  wait(5s)

  // The tuck makes a grip of 2 notches times 13 pages, and the next highest is 23.
  expect news(tab) == "The Temp tucked Sato under Hatters. The snap traded Hatters and Sato."
  expect tab.texts(css(".history li.snap")) == [news(tab)]
  expect scores(tab) == "Yellow 1 of 10, White 1 of 10" and count(tab) == "10 turns until the snap"
}
