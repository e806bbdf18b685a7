import test_tabs { css, open_tab, wait }
import ./playing {
  count, glue, grips, headline, history, idle_on, open_game, open_muted, scores, tuck,
}
import ./positions { idle }

with test_tabs

test "the glue weakens when the scoreboard says that it will" {
  tab = open_game([])
  for heading in [
    "Anvils", "Novak", "Anvils", "Novak", "Dentists", "Patel", "Dentists", "Patel", "Engines",
  ] {
    tuck(tab, heading)
  }

  expect glue(tab) == "Glue bears 40 a page and weakens in 1 turn"
  tuck(tab, "Quinn")
  expect glue(tab) == "Glue bears 35 a page and weakens in 10 turns"
  expect tab.texts(css(".strap")).last() == "19/35"
}

test "the count runs down to the snap, outlasts a reload, and comes back with Undo" {
  set_time_limit(120s)
  expect count(open_tab("/")) == "10 turns until the snap"
  tab = open_muted([])
  idle_on(tab, idle(9))
  expect count(tab) == "1 turn until the snap"
  expect grips(tab) == "22 23 14 5 8 11 12 13 14 16 17 18 19"
  idle_on(tab, [:clamp(0)])
  wait(2s)
  for _ in 0..2 {
    expect count(tab) == "10 turns until the snap" and headline(tab) == "Yellow to move"
    expect glue(tab) == "Glue bears 35 a page and weakens in 10 turns"
    expect scores(tab) == "Yellow 1 of 10, White 1 of 10" and history(tab).size == 10
    expect grips(tab) == "23 5 8 11 12 13 14 16 17 18 19"
    tab.reload()
  }

  tab.click("Undo")
  expect count(tab) == "1 turn until the snap" and headline(tab) == "White to move"
  expect scores(tab) == "Yellow 0 of 10, White 0 of 10"
}

test "the glue gets no weaker after sixty turns" {
  expect glue(open_game(idle(59))) == "Glue bears 15 a page and weakens in 1 turn"
  expect glue(open_game(idle(60))) == "Glue bears 10 a page and gets no weaker"
}

test "the count is highlighted with three turns or fewer until the snap" {
  (turns, note, is_near) = each(
    (6, "4 turns until the snap", false),
    (7, "3 turns until the snap", true),
    (9, "1 turn until the snap", true),
    (10, "10 turns until the snap", false),
  )
  tab = open_game(idle(turns))
  expect count(tab) == note and tab.is_visible(css(".count.near")) == is_near
}
