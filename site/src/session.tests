// The saved game, through reloads and in two tabs at once. damage.tests has the damaged ones.
import test_tabs { css, open_tab, wait }
import ./playing {
  count, grips, headline, history, idle_on, mute, news, open_game, open_save, pick, saved_game,
  scores, tuck,
}
import ./positions { idle, opening_grips }

with test_tabs

test "a game outlasts a reload, and can still be taken back" {
  tab = open_game([])
  expect tab.is_disabled("Undo")
  tuck(tab, "Florists")
  tab.reload()
  expect grips(tab) == "12 13 14 5 17 36 38 11 12 13 14 16 17 18 19"
  tab.click("Undo")
  expect grips(tab) == opening_grips and headline(tab) == "Yellow to move"
}

test "a pull counts even if the page is reloaded in the middle of it" {
  tab = open_game([:clamp(16)])
  tab.click("Call a pull")
  tab.reload()
  expect scores(tab) == "Yellow 1 of 10, White 2 of 10"
  expect news(tab) == "White pulled, took 2 pages and lost 1."
}

test "a first visit has the revised rules, and so does the game that replaces an unreadable save" {
  tab = if each(true, false) { open_tab("/") } else { open_save("not JSON") }
  tuck(tab, "Anvils")
  expect saved_game(tab).rules == :revised
}

test "a save that names no rules keeps the original ones, until a new game" {
  tab = open_save(`{"seed":1,"rival":"friend","moves":[{"clamp":0}]}`)
  tab.click("Undo")
  tab.reload()
  tuck(tab, "Anvils")
  expect saved_game(tab).rules == :original
  for button in ["New game", "Start"] { tab.click(button) }
  expect saved_game(tab).rules == :revised
}

test "a save from before the snap opens as it was, and plays on by the old rules" {
  set_time_limit(120s)
  four = `{"clamp":0},{"clamp":0},{"clamp":1},{"clamp":1}`
  tab = open_save(`{"seed":1,"rival":"friend","moves":[` + "{four},{four},{four}]}")
  mute(tab)
  for _ in 0..2 {
    expect grips(tab) == "22 23 24 5 8 11 12 13 14 16 17 18 19"
    expect scores(tab) == "Yellow 0 of 10, White 0 of 10" and history(tab).size == 12
    expect count(tab) == "Old rules: no snap" and not tab.has_text(css("main"), "saved game")
    for _ in 0..3 { tab.press("u") }
    tab.reload()
    idle_on(tab, idle(12)[9..])
  }

  for button in ["New game", "Start"] { tab.click(button) }
  expect count(tab) == "10 turns until the snap"
  revised = open_game(idle(12))
  expect scores(revised) == "Yellow 1 of 10, White 1 of 10"
  expect count(revised) == "8 turns until the snap"
}

test "a save opens against the rival that it names, or the trainee if it names none" {
  (rival, title) = each(
    (`"rival":{"computer":"temp"},`, "Temp"),
    (`"rival":{"computer":"trainee"},`, "Trainee"),
    (`"rival":{"computer":"operator"},`, "Operator"),
    (`"rival":{"computer":"supervisor"},`, "Supervisor"),
    ("", "Trainee"),
  )
  tab = open_save(`{"seed":1,` + rival + `"moves":[{"clamp":0}]}`)
  expect headline(tab) == "The {title} is counting…"
}

test "a move that's being tried is dropped when another tab moves" {
  (first, second) = (open_game([]), open_tab("/"))
  pick(first, "Inns")
  tuck(second, "Florists")
  wait(1s)
  expect headline(first) == "White to move" and grips(first) == grips(second)
}

test "two tabs make one answer between them" {
  (first, second) = (open_tab("/"), open_tab("/"))
  tuck(first, "Florists")
  wait(5s)
  expect history(first).size == 2 and grips(first) == grips(second)
}
