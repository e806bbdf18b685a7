import json
import test_tabs { css, open_tab, wait }
import ./game { Move }
import ./opponent { Level }
import ./playing {
  count, forecast, glue, grips, headline, history, idle_on, mute, news, open_game, open_muted,
  open_save, pick, prompt, save_game, saved_game, scores, tuck,
}
import ./positions { game_after, idle, opening_grips, parting_game }
import ./search

with test_tabs

test "a game outlasts a reload, and can still be taken back" {
  tab = open_game([])
  expect tab.is_disabled("Undo")
  tuck(tab, "Florists")
  tab.reload()
  expect grips(tab) == "12 13 14 5 17 36 38 11 12 13 14 16 17 18 19"
  tab.click("Undo")
  expect grips(tab) == opening_grips and headline(tab) == "Yellow to move"
}

test "a move that's being tried is dropped when another tab moves" {
  (first, second) = (open_game([]), open_tab("/"))
  pick(first, "Inns")
  tuck(second, "Florists")
  wait(1s)
  expect headline(first) == "White to move" and grips(first) == grips(second)
}

test "once a pull is taken back, from either tab, the page shows the game that's saved" {
  set_time_limit(120s)
  moves: List<Move> = [:slide(0, :tuck), :clamp(15), :pull, :clamp(16), :slide(1, :tuck)]
  (caller, other) = (open_muted(moves[..each(2, 3, 5)]), open_tab("/"))
  caller.click("Call a pull")
  wait(100ms)
  expect headline(caller) == "Heave!"

  undoer = if each(true, false) { caller } else { other }
  for _ in 0..each(1, 2, 3) { undoer.press("u") }
  wait(100ms)
  fresh = open_tab("/")
  expect headline(caller) == headline(fresh)
  expect scores(caller) == scores(fresh) and grips(caller) == grips(fresh)
}

test "a new game asks first, and is dealt afresh" {
  tab = open_game([:clamp(3)])
  tab.click("New game")
  tab.click("Not now")
  expect headline(tab) == "White to move"
  tab.click("New game")
  tab.click("Start")
  expect tab.is_disabled("Undo") and grips(tab) != opening_grips
}

test "a saved game with a move against the rules goes on from just before that move" {
  tab = open_game([:slide(2, :tuck), :clamp(3)])
  expect grips(tab) == opening_grips
  tuck(tab, "Florists")
  expect headline(tab) == "White to move"
}

test "a saved game that can't be read gives way to a new one" {
  tab = open_tab("/")
  tab.store(:local, "game", each("not JSON", `{"seed":-1}`, `{"moves":[{"clamp":99}]}`))
  tab.reload()
  expect grips(tab) == opening_grips
}

test "the computer answers, and its pages can't be moved while it thinks" {
  tab = open_tab("/")
  tuck(tab, "Anvils")
  pick(tab, "Novak")
  expect headline(tab) == "The Trainee is counting…" and grips(tab) == opening_grips
  wait(2s)
  expect headline(tab) == "Your move" and history(tab).size == 2
  expect history(tab).last() == "You tucked Anvils deeper."
}

test "Undo takes back the computer's answer too, or stops it from coming" {
  tab = open_tab("/")
  tuck(tab, "Florists")
  wait(each(100ms, 810ms, 2s))
  tab.click("Undo")
  wait(5s)
  expect grips(tab) == opening_grips and tab.is_visible("Nobody has moved yet.")
}

test "two tabs make one answer between them" {
  (first, second) = (open_tab("/"), open_tab("/"))
  tuck(first, "Florists")
  wait(5s)
  expect history(first).size == 2 and grips(first) == grips(second)
}

test "the computer shows its count when it pulls" {
  tab = open_game([:slide(18, :tuck), :clamp(0), :clamp(15)], rival: :computer(:operator))
  expect forecast(tab) == "For you, a pull now would take 0 and lose 1"
  wait(5s)
  expect news(tab) == "The Operator counted 1 to take and 0 to lose, then pulled."
  expect scores(tab) == "Yellow 0 of 10, White 1 of 10"
}

test "the computer turns down an even trade" {
  tab = open_tab("/")
  tuck(tab, "Florists")
  wait(5s)
  expect news(tab).contains("The Trainee counted 1 to take and 1 to lose, then")
  expect scores(tab) == "Yellow 0 of 10, White 0 of 10"
}

test "a new game is against the rival who was chosen" {
  tab = open_tab("/")
  tab.click("New game")
  tab.click("The Supervisor")
  tab.click("Start")
  tuck(tab, "Anvils")
  expect headline(tab) == "The Supervisor is counting…"
}

test "the supervisor finishes its search" {
  set_time_limit(120s)
  tab = open_game(
    [:slide(16, :tuck), :slide(12, :tuck), :slide(7, :tuck)],
    rival: :computer(:supervisor),
  )
  expect headline(tab) == "The Supervisor is counting…"
  wait(5s)
  expect headline(tab) == "Your move"
}

test "each level plays the move that its own foresight finds" {
  set_time_limit(120s)
  (level, foresight) = each((Level.trainee, 1), (Level.operator, 2), (Level.supervisor, 4))
  moves: List<Move> = [:slide(18, :tuck), :slide(10, :tuck), :clamp(3)]
  game = game_after(1, moves)
  choices = [1, 2, 3, 4].filter_map(
    turns => opponent.choose(search.finished(game, turns, pulls: :paying), level, 1)
  )
  expected = choices[foresight - 1]

  // This position was picked because any other foresight finds another move.
  expect choices.count(choice => choice == expected) == 1

  tab = open_game(moves, rival: :computer(level))
  wait(5s)
  answered = Record { rival: :computer(level), moves: moves + [expected], rules: :revised }
  expect tab.stored(:local, "game") == json.encode(answered)
}

test "a first visit has the revised rules, and so does the game that replaces an unreadable save" {
  tab = if each(true, false) { open_tab("/") } else { open_save("not JSON") }
  tuck(tab, "Anvils")
  expect saved_game(tab).rules == :revised
}

test "a save that names no rules keeps the original ones, until a new game" {
  tab = open_save(`{"seed":1,"rival":"friend","moves":[{"clamp":0}]}`)
  tab.click("Undo")
  tab.reload()
  tuck(tab, "Anvils")
  expect saved_game(tab).rules == :original
  for button in ["New game", "Start"] { tab.click(button) }
  expect saved_game(tab).rules == :revised
}

test "a reload keeps a riffle's glue, and Undo takes back the riffle with its pull" {
  tab = open_game(parting_game + [Move.pull] + idle(9))
  expect glue(tab) == "Glue bears 40 a page and weakens in 1 turn"
  for _ in 0..9 { tab.press("u") }
  expect glue(tab) == "Glue bears 40 a page and weakens in 10 turns"
  expect grips(tab) == "1 2 3 4 5 6 7 8 9 10 11" and scores(tab) == "Yellow 1 of 10, White 5 of 10"
  tab.press("u")
  expect glue(tab) == "Glue bears 40 a page and weakens in 5 turns"
  expect count(tab) == "9 turns until the snap" and scores(tab) == "Yellow 1 of 10, White 3 of 10"
}

test "a save from before the snap opens as it was, and plays on by the old rules" {
  set_time_limit(120s)
  four = `{"clamp":0},{"clamp":0},{"clamp":1},{"clamp":1}`
  tab = open_save(`{"seed":1,"rival":"friend","moves":[` + "{four},{four},{four}]}")
  mute(tab)
  for _ in 0..2 {
    expect grips(tab) == "22 23 24 5 8 11 12 13 14 16 17 18 19"
    expect scores(tab) == "Yellow 0 of 10, White 0 of 10" and history(tab).size == 12
    expect count(tab) == "Old rules: no snap" and not tab.has_text(css("main"), "saved game")
    for _ in 0..3 { tab.press("u") }
    tab.reload()
    idle_on(tab, idle(12)[9..])
  }

  for button in ["New game", "Start"] { tab.click(button) }
  expect count(tab) == "10 turns until the snap"
  revised = open_game(idle(12))
  expect scores(revised) == "Yellow 1 of 10, White 1 of 10"
  expect count(revised) == "8 turns until the snap"
}

test "at nine all, the trainee doesn't pull, and wins by the snap" {
  tab = open_game(idle(99), rival: :computer(:trainee))
  wait(5s)
  expect headline(tab) == "The White Pages win" and prompt(tab).contains("The snap won it.")
  expect scores(tab) == "Yellow 10 of 10, White 10 of 10" and history(tab).size == 100
}

test "the temp pulls for one page, where the trainee holds out" {
  tab = open_game([:clamp(2)], rival: :computer(:temp))
  expect news(tab) == "You clamped from Novak to Dentists."
  wait(5s)
  expect news(tab) == "The Temp counted 1 to take and 0 to lose, then pulled."
  expect scores(tab) == "Yellow 0 of 10, White 1 of 10"
  expect grips(tab) == "12 15 8 11 12 13 14 16 17 18 19"
  tab.click("Undo")
  expect grips(tab) == opening_grips and scores(tab) == "Yellow 0 of 10, White 0 of 10"

  save_game(tab, [:clamp(2)], rival: :computer(:trainee))
  wait(5s)
  expect news(tab)
    == "The Trainee counted 1 to take and 0 to lose, then clamped from Usman to Joiners."
}

test "the temp pulls after a clamp from Quinn to Sato" {
  tab = open_game([:clamp(9)], rival: :computer(:temp))
  expect news(tab) == "You clamped from Quinn to Sato."
  wait(5s)
  expect news(tab).ends_with("then pulled.") and scores(tab) == "Yellow 0 of 10, White 1 of 10"
  expect grips(tab) == "12 13 14 5 8 13 14 16 17 18 19"
}

test "the temp turns down an even trade too" {
  tab = open_game([], rival: :computer(:temp))
  tuck(tab, "Florists")
  wait(5s)
  expect news(tab).starts_with("The Temp counted 1 to take and 1 to lose, then")
  expect scores(tab) == "Yellow 0 of 10, White 0 of 10"
}

test "the temp's luck is its deal's, and neither Undo nor a reload rolls the dice again" {
  set_time_limit(120s)
  seed = each(u32(1), u32(2))
  first = Move.slide(0, :tuck)
  found = search.finished(game_after(seed, [first]), 1, pulls: :paying)
  expected = opponent.choose(found, :temp, seed) else panic("the game isn't over")
  answered = Record { seed, rival: :computer(:temp), moves: [first, expected], rules: :revised }
  expect expected != :pull

  tab = open_game([], rival: :computer(:temp), seed: seed)
  for reloads in [false, false, true] {
    tuck(tab, "Anvils")
    if reloads { tab.reload() }
    wait(5s)
    expect tab.stored(:local, "game") == json.encode(answered)
    tab.click("Undo")
  }
}

test "the temp's pull can bring a riffle" {
  tab = open_game(parting_game, rival: :computer(:temp))
  wait(5s)
  expect news(tab)
    == "The Temp counted 2 to take and 0 to lose, then pulled. That brought a riffle."
  expect scores(tab) == "Yellow 1 of 10, White 5 of 10" and grips(tab) == "1 2 3 4 5 6 7 8 9 10 11"
}

test "the snap follows the temp's tenth move" {
  tab = open_game(idle(9), rival: :computer(:temp))
  wait(5s)

  // The tuck makes a grip of 2 notches times 13 pages, and the next highest is 23.
  expect news(tab) == "The Temp tucked Sato under Hatters. The snap traded Hatters and Sato."
  expect tab.texts(css(".history li.snap")) == [news(tab)]
  expect scores(tab) == "Yellow 1 of 10, White 1 of 10" and count(tab) == "10 turns until the snap"
}

test "a save opens against the rival that it names, or the trainee if it names none" {
  (rival, title) = each(
    (`"rival":{"computer":"temp"},`, "Temp"),
    (`"rival":{"computer":"trainee"},`, "Trainee"),
    (`"rival":{"computer":"operator"},`, "Operator"),
    (`"rival":{"computer":"supervisor"},`, "Supervisor"),
    ("", "Trainee"),
  )
  tab = open_save(`{"seed":1,` + rival + `"moves":[{"clamp":0}]}`)
  expect headline(tab) == "The {title} is counting…"
}
