import test_tabs { css, wait }
import ./playing { open_game, pick, press_keys }
import ./positions { trainee_moves }

with test_tabs

test "the sums start with the tightest bundle, and follow the pointer" {
  tab = open_game([])
  expect tab.texts(css(".sums h2")) == ["The grip on Joiners"]
  tab.hover(css(".heading", text: "Quinn"))
  expect tab.texts(css(".sums h2")) == ["The grip on Patel to Rossi"]
  expect tab.texts(css(".sums dt")) == ["Under Florists", "On Glaziers"]
  expect tab.texts(css(".sums dd")) == ["1 notch × (8 pages + 10) = 18", "1 notch × 11 pages = 11"]
  expect tab.is_visible("That's 29, and its binding bears 3 × 40, so it holds.")
  expect tab.texts(css(".strap.explained")) == ["29/120"]
}

test "the sums are for the move that's being tried" {
  tab = open_game([:slide(0, :tuck), :clamp(8)])
  pick(tab, "Florists")
  expect tab.texts(css(".sums dd"))
    == ["2 notches × (8 pages + 10) = 36", "2 notches × (9 pages + 20) = 58"]
  expect tab.is_visible("That's 94, and its binding bears 1 × 40, so it would tear.")
}

test "a bundle at either end of the column has one contact" {
  tab = open_game([])
  (page, contact) = each(("Anvils", "On Novak"), ("Wong", "Under Joiners"))
  tab.hover(css(".heading", text: page))
  expect tab.texts(css(".sums dt")) == [contact]
}

test "the keys can show the sums of a rival's bundle" {
  tab = open_game([])
  tab.press("shift+up")
  expect tab.texts(css(".sums h2")) == ["The grip on Vogel"]
  expect tab.texts(css(".sums dd")) == ["1 notch × 17 pages = 17", "1 notch × 18 pages = 18"]
  expect tab.texts(css(".strap.explained")) == ["35/40"]
}

test "the keys reach all the sums that the pointer does, at any stage of a game" {
  set_time_limit(120s)
  (turns, has_trial) = each((0, false), (18, true), (29, false), (200, false))
  tab = open_game(trainee_moves(1, turns))
  wait(6s)
  if has_trial { tab.press("down") }

  var by_keys = Set<Text>(), by_pointer = Set<Text>()
  for key in ["shift+up", "shift+down"] {
    for _ in 0..tab.count(css(".strap")) {
      tab.press(key)
      _ = by_keys.add(tab.texts(css(".sums"))[0])
    }
  }

  for id in 0..20 {
    tab.hover(css("#leaf-{id} .heading"))
    _ = by_pointer.add(tab.texts(css(".sums"))[0])
  }

  expect by_keys.size == tab.count(css(".strap")) and by_keys == by_pointer
}

test "the sums keys leave a move in hand, and picking a page brings the sums back to it" {
  tab = open_game([])
  press_keys(tab, "down shift+down")
  expect tab.texts(css(".sums h2")) == ["The grip on Novak"] and tab.is_focused("Make this move")
  tab.press("down")
  expect tab.texts(css(".sums h2")) == ["The grip on Bakers to Cobblers"]
}
