// Taking turns back on the page.
import test_tabs { open_tab, wait }
import ./game { Move }
import ./playing {
  count, glue, grips, headline, open_game, open_muted, pick, press_keys, scores, tuck,
}
import ./positions { idle, opening_grips, parting_game }

with test_tabs

test "Undo takes back the computer's answer too, or stops it from coming" {
  tab = open_tab("/")
  tuck(tab, "Florists")
  wait(each(100ms, 810ms, 2s))
  tab.click("Undo")
  wait(5s)
  expect grips(tab) == opening_grips and tab.is_visible("Nobody has moved yet.")
}

test "a reload keeps a riffle's glue, and Undo takes back the riffle with its pull" {
  tab = open_game(parting_game + [Move.pull] + idle(9))
  expect glue(tab) == "Glue bears 40 a page and weakens in 1 turn"
  for _ in 0..9 { tab.press("u") }
  expect glue(tab) == "Glue bears 40 a page and weakens in 10 turns"
  expect grips(tab) == "1 2 3 4 5 6 7 8 9 10 11" and scores(tab) == "Yellow 1 of 10, White 5 of 10"
  tab.press("u")
  expect glue(tab) == "Glue bears 40 a page and weakens in 5 turns"
  expect count(tab) == "9 turns until the snap" and scores(tab) == "Yellow 1 of 10, White 3 of 10"
}

test "nothing can be moved during a pull, and Undo calls it off" {
  tab = open_game([:clamp(16)])
  tab.click("Call a pull")
  pick(tab, "Anvils")
  expect headline(tab) == "Heave!"
  tab.click("Undo")
  expect headline(tab) == "White to move"
  wait(2s)
  expect scores(tab) == "Yellow 0 of 10, White 0 of 10"
}

test "Undo during a pull doesn't play out the pull before it" {
  tab = open_game([:slide(0, :tuck), :clamp(15), :pull])
  before = scores(tab)
  tab.click("Call a pull")
  tab.click("Undo")
  expect scores(tab) == before and headline(tab) == "White to move"
}

test "once a pull is taken back, from either tab, the page shows the game that's saved" {
  set_time_limit(120s)
  moves: List<Move> = [:slide(0, :tuck), :clamp(15), :pull, :clamp(16), :slide(1, :tuck)]
  (caller, other) = (open_muted(moves[..each(2, 3, 5)]), open_tab("/"))
  caller.click("Call a pull")
  wait(100ms)
  expect headline(caller) == "Heave!"

  undoer = if each(true, false) { caller } else { other }
  for _ in 0..each(1, 2, 3) { undoer.press("u") }
  wait(100ms)
  fresh = open_tab("/")
  expect headline(caller) == headline(fresh)
  expect scores(caller) == scores(fresh) and grips(caller) == grips(fresh)
}

test "nothing can be moved in a snap or a riffle, and Undo from either tab takes back its turn" {
  set_time_limit(120s)
  (moves, keys, time) = each(
    (idle(9), "c up enter", 100ms),
    (idle(9), "c up enter", 1s),
    (parting_game, "p enter", 2s),
    (parting_game, "p enter", 2800ms),
  )
  (mover, other) = (open_muted(moves), open_tab("/"))
  before = (headline(mover), scores(mover), grips(mover))
  press_keys(mover, keys)
  wait(time)
  pick(mover, "Anvils")
  expect headline(mover) is "Snap!" | "Riffle!"

  (if each(true, false) { mover } else { other }).press("u")
  for pause in [100ms, 3s] {
    wait(pause)
    for tab in [mover, other] { expect (headline(tab), scores(tab), grips(tab)) == before }
  }
}
