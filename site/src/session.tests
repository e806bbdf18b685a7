import test_tabs { open_tab, wait }
import ./playing { grips, headline, open_game, opening_grips, pick, tuck }

with test_tabs

test "a game outlasts a reload, and can still be taken back" {
  tab = open_tab("/")
  expect tab.is_disabled("Undo")
  tuck(tab, "Florists")
  tab.reload()
  expect grips(tab) == "12 13 14 5 17 36 38 11 12 13 14 16 17 18 19"
  tab.click("Undo")
  expect grips(tab) == opening_grips and headline(tab) == "Yellow to move"
}

test "a move that's being tried is dropped when another tab moves" {
  (first, second) = (open_game([]), open_tab("/"))
  pick(first, "Inns")
  tuck(second, "Florists")
  wait(1s)
  expect headline(first) == "White to move" and grips(first) == grips(second)
}

test "a new game asks first, and is dealt afresh" {
  tab = open_game([:clamp(3)])
  tab.click("New game")
  tab.click("Not now")
  expect headline(tab) == "White to move"
  tab.click("New game")
  tab.click("Start")
  expect tab.is_disabled("Undo") and grips(tab) != opening_grips
}

test "a saved game with a move against the rules goes on from just before that move" {
  tab = open_game([:slide(2, :tuck), :clamp(3)])
  expect grips(tab) == opening_grips
  tuck(tab, "Florists")
  expect headline(tab) == "White to move"
}

test "a saved game that can't be read gives way to a new one" {
  tab = open_tab("/")
  tab.store(:local, "game", each("not JSON", `{"seed":-1}`, `{"moves":[{"clamp":99}]}`))
  tab.reload()
  expect grips(tab) == opening_grips
}
