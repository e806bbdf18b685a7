import test_tabs { BrowserTab, becomes_true, css, wait }
import ./playing { grips, headline, open_game, open_muted, press_keys, save_game, scores }
import ./positions { idle, parting_game, trainee_moves }

with test_tabs

fn paper(tab: BrowserTab, id: Int, name: Str) -> F64 {
  tab.attribute(css("#leaf-{id} .paper"), name)?.to_float() else panic("a page has a place")
}

test "after a tenth move, the two pages are seen to cross to the other book" {
  tab = open_muted(idle(9))
  press_keys(tab, "c up enter")
  expect headline(tab) == "Snap!" and grips(tab) == "22 23 4 5 8 11 12 13 14 16 17 18 19"
  expect tab.texts(css(".threatened")) == ["23"] and tab.count(css(".movable")) == 0
  expect paper(tab, 10, "x") == -14.0 and paper(tab, 2, "x") == -236.0
  wait(900ms)
  expect -200.0 < paper(tab, 10, "x") < -50.0 and -200.0 < paper(tab, 2, "x") < -50.0
  wait(1500ms)
  expect paper(tab, 10, "x") == -236.0 and paper(tab, 2, "x") == -14.0
  expect headline(tab) == "Yellow to move"
}

// Novak rises from row 2 to row 1.
test "a pull is seen to part the books, and then the pages glide into their riffle" {
  tab = open_muted(parting_game)
  press_keys(tab, "p enter")
  expect headline(tab) == "Heave!"
  wait(2300ms)
  expect headline(tab) == "Riffle!" and tab.count(css(".contact")) == 3
  expect paper(tab, 10, "y") == 94.0
  wait(300ms)
  expect 62.0 < paper(tab, 10, "y") < 94.0
  wait(1500ms)
  expect paper(tab, 10, "y") == 62.0 and grips(tab) == "1 2 3 4 5 6 7 8 9 10 11"
  expect headline(tab) == "Yellow to move"
}

test "a snap plays out before its riffle" {
  tab = open_muted(trainee_moves(77, 21), seed: 77)
  press_keys(tab, "down enter")
  wait(1s)
  expect headline(tab) == "Snap!" and tab.count(css(".contact")) < 5
  wait(1s)
  expect headline(tab) == "Riffle!" and tab.count(css(".contact")) >= 5
  wait(1s)
  expect headline(tab) == "Yellow to move"
}

test "with reduced motion, a snap or a riffle is just there" {
  tab = open_muted(idle(9))
  tab.set_reduced_motion(true)
  press_keys(tab, "c up enter")
  expect headline(tab) == "Yellow to move" and paper(tab, 10, "x") == -236.0

  save_game(tab, parting_game)
  press_keys(tab, "p enter")
  wait(1650ms)
  expect headline(tab) == "Yellow to move" and paper(tab, 10, "y") == 62.0
}

test "a winning snap is stamped only once it has played out" {
  tab = open_muted(idle(99))
  press_keys(tab, "c down enter")
  wait(1s)
  expect scores(tab) == "Yellow 10 of 10, White 10 of 10" and tab.count(css(".stamp")) == 0
  wait(1s)
  expect tab.texts(css(".stamp strong")) == ["White wins"]
}

test "the computer's tenth move plays out too, and a reload in the middle keeps its snap" {
  tab = open_game(idle(9), rival: :computer(:trainee))
  expect becomes_true(3s, () => headline(tab) == "Snap!")
  tab.reload()
  expect headline(tab) == "Your move" and scores(tab) == "Yellow 1 of 10, White 1 of 10"
}
