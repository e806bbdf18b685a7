import test_tabs { css, open_tab, wait }
import ./game { Move }
import ./playing {
  count, glue, grips, headline, history, idle_on, mute, open_game, open_muted, open_save, pick,
  saved_game, scores, tuck,
}
import ./positions { idle, opening_grips, parting_game }

with test_tabs

test "a game outlasts a reload, and can still be taken back" {
  tab = open_game([])
  expect tab.is_disabled("Undo")
  tuck(tab, "Florists")
  tab.reload()
  expect grips(tab) == "12 13 14 5 17 36 38 11 12 13 14 16 17 18 19"
  tab.click("Undo")
  expect grips(tab) == opening_grips and headline(tab) == "Yellow to move"
}

test "a move that's being tried is dropped when another tab moves" {
  (first, second) = (open_game([]), open_tab("/"))
  pick(first, "Inns")
  tuck(second, "Florists")
  wait(1s)
  expect headline(first) == "White to move" and grips(first) == grips(second)
}

test "once a pull is taken back, from either tab, the page shows the game that's saved" {
  set_time_limit(120s)
  moves: List<Move> = [:slide(0, :tuck), :clamp(15), :pull, :clamp(16), :slide(1, :tuck)]
  (caller, other) = (open_muted(moves[..each(2, 3, 5)]), open_tab("/"))
  caller.click("Call a pull")
  wait(100ms)
  expect headline(caller) == "Heave!"

  undoer = if each(true, false) { caller } else { other }
  for _ in 0..each(1, 2, 3) { undoer.press("u") }
  wait(100ms)
  fresh = open_tab("/")
  expect headline(caller) == headline(fresh)
  expect scores(caller) == scores(fresh) and grips(caller) == grips(fresh)
}

test "a new game asks first, and is dealt afresh" {
  tab = open_game([:clamp(3)])
  tab.click("New game")
  tab.click("Not now")
  expect headline(tab) == "White to move"
  tab.click("New game")
  tab.click("Start")
  expect tab.is_disabled("Undo") and grips(tab) != opening_grips
}

test "a saved game with a move against the rules goes on from just before that move" {
  tab = open_game([:slide(2, :tuck), :clamp(3)])
  expect grips(tab) == opening_grips
  tuck(tab, "Florists")
  expect headline(tab) == "White to move"
}

test "a saved game that can't be read gives way to a new one" {
  tab = open_tab("/")
  tab.store(:local, "game", each("not JSON", `{"seed":-1}`, `{"moves":[{"clamp":99}]}`))
  tab.reload()
  expect grips(tab) == opening_grips
}

test "Undo takes back the computer's answer too, or stops it from coming" {
  tab = open_tab("/")
  tuck(tab, "Florists")
  wait(each(100ms, 810ms, 2s))
  tab.click("Undo")
  wait(5s)
  expect grips(tab) == opening_grips and tab.is_visible("Nobody has moved yet.")
}

test "two tabs make one answer between them" {
  (first, second) = (open_tab("/"), open_tab("/"))
  tuck(first, "Florists")
  wait(5s)
  expect history(first).size == 2 and grips(first) == grips(second)
}

test "a new game is against the rival who was chosen" {
  tab = open_tab("/")
  tab.click("New game")
  tab.click("The Supervisor")
  tab.click("Start")
  tuck(tab, "Anvils")
  expect headline(tab) == "The Supervisor is counting…"
}

test "a first visit has the revised rules, and so does the game that replaces an unreadable save" {
  tab = if each(true, false) { open_tab("/") } else { open_save("not JSON") }
  tuck(tab, "Anvils")
  expect saved_game(tab).rules == :revised
}

test "a save that names no rules keeps the original ones, until a new game" {
  tab = open_save(`{"seed":1,"rival":"friend","moves":[{"clamp":0}]}`)
  tab.click("Undo")
  tab.reload()
  tuck(tab, "Anvils")
  expect saved_game(tab).rules == :original
  for button in ["New game", "Start"] { tab.click(button) }
  expect saved_game(tab).rules == :revised
}

test "a reload keeps a riffle's glue, and Undo takes back the riffle with its pull" {
  tab = open_game(parting_game + [Move.pull] + idle(9))
  expect glue(tab) == "Glue bears 40 a page and weakens in 1 turn"
  for _ in 0..9 { tab.press("u") }
  expect glue(tab) == "Glue bears 40 a page and weakens in 10 turns"
  expect grips(tab) == "1 2 3 4 5 6 7 8 9 10 11" and scores(tab) == "Yellow 1 of 10, White 5 of 10"
  tab.press("u")
  expect glue(tab) == "Glue bears 40 a page and weakens in 5 turns"
  expect count(tab) == "9 turns until the snap" and scores(tab) == "Yellow 1 of 10, White 3 of 10"
}

test "a save from before the snap opens as it was, and plays on by the old rules" {
  set_time_limit(120s)
  four = `{"clamp":0},{"clamp":0},{"clamp":1},{"clamp":1}`
  tab = open_save(`{"seed":1,"rival":"friend","moves":[` + "{four},{four},{four}]}")
  mute(tab)
  for _ in 0..2 {
    expect grips(tab) == "22 23 24 5 8 11 12 13 14 16 17 18 19"
    expect scores(tab) == "Yellow 0 of 10, White 0 of 10" and history(tab).size == 12
    expect count(tab) == "Old rules: no snap" and not tab.has_text(css("main"), "saved game")
    for _ in 0..3 { tab.press("u") }
    tab.reload()
    idle_on(tab, idle(12)[9..])
  }

  for button in ["New game", "Start"] { tab.click(button) }
  expect count(tab) == "10 turns until the snap"
  revised = open_game(idle(12))
  expect scores(revised) == "Yellow 1 of 10, White 1 of 10"
  expect count(revised) == "8 turns until the snap"
}

test "a save opens against the rival that it names, or the trainee if it names none" {
  (rival, title) = each(
    (`"rival":{"computer":"temp"},`, "Temp"),
    (`"rival":{"computer":"trainee"},`, "Trainee"),
    (`"rival":{"computer":"operator"},`, "Operator"),
    (`"rival":{"computer":"supervisor"},`, "Supervisor"),
    ("", "Trainee"),
  )
  tab = open_save(`{"seed":1,` + rival + `"moves":[{"clamp":0}]}`)
  expect headline(tab) == "The {title} is counting…"
}
