import test_tabs { BoundingBox, BrowserTab, css, open_tab, role }
import ./playing {
  count, forecast, grips, headline, news, open_game, open_screen, press_keys, save_game,
}
import ./positions { idle, opening_grips, parting_game, trainee_moves }
import ./screens { Screen, phones, resize, sideways_phones }

with test_tabs

fn is_within(box: BoundingBox, outer: BoundingBox) -> Bool {
  outer.x <= box.x
    and box.x + box.width <= outer.x + outer.width
    and outer.y <= box.y
    and box.y + box.height <= outer.y + outer.height
}

// The page hasn't scrolled, and all that a player needs for a turn is in the window and uncovered.
fn expect_game_in_view(tab: BrowserTab, screen: Screen) {
  window = screen.box()
  expect tab.bounding_box(css("main")).y == 0.0 and not tab.overflows_horizontally(css("html"))

  panels = tab.bounding_boxes(css("header, .scoreboard, #controls, .notes"))

  // A pull flings the pages apart, and past the edges of a narrow drawing.
  drawn = css("#board:not(.pulling) .paper, #board :is(.contact, .strap, .knob, .snap-mark)")
  for box in tab.bounding_boxes(drawn) {
    expect is_within(box, window) and not panels.any(panel => panel.overlaps(box))
  }

  for box in tab.bounding_boxes(css(".scoreboard :is(p, small), #controls > *, #controls button")) {
    expect is_within(box, window) and panels.count(panel => panel.overlaps(box)) == 1
  }
}

test "on a phone held either way, a move is tried and made without scrolling" {
  set_time_limit(120s)
  tab = open_game([])
  screen = each(
    Screen.sideways, Screen.narrow_sideways, Screen.wide_sideways, Screen.narrow_upright,
    Screen.upright_one_bar,
  )
  resize(tab, screen)
  expect_game_in_view(tab, screen)
  expect grips(tab) == opening_grips and tab.count(css("#board .paper")) == 20
  expect tab.texts(css(".scoreboard strong")) == ["0", "40", "0"]
  expect tab.texts(css("#controls button")) == ["Move clamp", "Call a pull"]

  tab.tap(css(".heading", text: "Florists"))
  expect grips(tab) == "12 13 14 5 17 36 38 11 12 13 14 16 17 18 19"
  expect_game_in_view(tab, screen)
  tab.tap("Make this move")
  expect headline(tab) == "White to move"
}

test "in a small, squarish window, every strap is whole without scrolling" {
  set_time_limit(120s)
  tab = open_screen(each(false, true))
  straps = css("#board .strap")
  for screen in [Screen.squarish, Screen.narrow_squarish, Screen.wide_squarish] {
    resize(tab, screen)
    expect_game_in_view(tab, screen)
    expect tab.texts(straps).join(" ")
      == "12/80 25/40 27/40 19/40 23/120 29/120 23/40 25/40 27/40 30/80 33/40 35/40 37/40 19/40"
    drawing = tab.bounding_box(css(".drawing"))
    for box in tab.bounding_boxes(straps) { expect is_within(box, drawing) }
  }
}

// These are a turn or two from a game's end, where the news and the forecast are at their longest.
table Stage    | turns: Int | keys: Str | headline: Str {
  waiting      | 35         | ""        | "The Supervisor is counting…"
  choosing     | 36         | ""        | "Your move"
  trying_page  | 36         | "down"    | "Tuck"
  trying_clamp | 36         | "c up"    | "Clamp from"
  trying_pull  | 36         | "p"       | "Call a pull"
  pulling      | 36         | "p enter" | "Heave!"
  ended        | 37         | ""        | "The Yellow Pages win"
}

// A damaged save ends with a move that's never allowed at these stages.
fn reach(tab: BrowserTab, stage: Stage, is_damaged: Bool = false) {
  var moves = trainee_moves(1, stage.turns, rules: :original)
  if is_damaged { moves.push(:slide(0, :withdraw)) }
  save_game(tab, moves, rival: :computer(:supervisor), rules: :original)
  press_keys(tab, stage.keys)
  expect headline(tab).starts_with(stage.headline)
}

test "at every stage of a turn, the whole game is in view on a desktop or a phone held either way" {
  set_time_limit(120s)
  tab = open_screen(each(false, true))
  reach(tab, each(Stage.all))
  for screen in [Screen.desktop] + phones {
    resize(tab, screen)
    expect_game_in_view(tab, screen)
  }
}

test "the count and what's foretold are in view with the whole game, on a phone held either way" {
  set_time_limit(120s)
  tab = open_screen(each(false, true))
  (moves, seed, keys, ending) = each(
    (idle(9), u32(1), "c up", "Novak and Cobblers"),
    (parting_game, u32(1), "", "and bring a riffle"),
    (idle(99), u32(1), "c down", "and White would win"),
    (trainee_moves(77, 21), u32(77), "down", "Glaziers, and bring a riffle"),
  )
  save_game(tab, moves, seed: seed)
  press_keys(tab, keys)
  expect forecast(tab).ends_with(ending) and count(tab).ends_with("until the snap")
  expect tab.count(css("#board .paper")) == 20
  for screen in phones {
    resize(tab, screen)
    expect_game_in_view(tab, screen)
  }
}

test "the longest news of a snap, and a win by one, leave the whole game in view" {
  set_time_limit(120s)
  tab = open_screen(each(false, true))
  (moves, seed) = each((trainee_moves(77, 22), u32(77)), (idle(100), u32(1)))
  save_game(tab, moves, rival: :computer(:supervisor), seed: seed)
  expect news(tab).starts_with("The Supervisor counted") and news(tab).contains("The snap traded")
  for screen in [Screen.desktop] + phones {
    resize(tab, screen)
    expect_game_in_view(tab, screen)
  }
}

test "the report of a damaged save is on the first screen, and hides nothing of the game" {
  set_time_limit(120s)
  tab = open_screen(each(false, true))
  reach(tab, each(Stage.waiting, Stage.choosing, Stage.trying_page, Stage.ended), is_damaged: true)
  for screen in [Screen.desktop, Screen.narrow_upright, Screen.upright_one_bar] + sideways_phones {
    resize(tab, screen)
    expect_game_in_view(tab, screen)
    report = tab.bounding_box(role(:alert))
    expect is_within(report, screen.box())
    expect not tab.bounding_boxes(css("#board, .scoreboard, #controls, button"))
      .any(box => box.overlaps(report))
  }
}

test "on an upright phone, a report pushes neither the drawing's foot nor the controls down" {
  tab = open_screen(true)
  resize(tab, each(Screen.narrow_upright, Screen.upright_one_bar, Screen.short_upright))
  feet = [false, true].map(is_damaged => {
    reach(tab, :choosing, is_damaged: is_damaged)
    tab.bounding_boxes(css("#board, #controls")).map(box => (box.y + box.height).round())
  })

  expect feet[0] == feet[1]
}

fn widths(tab: BrowserTab, selector: Str) -> List<F64> {
  tab.bounding_boxes(css(selector)).map(box => box.width)
}

test "turning a phone on its side leaves its numbers large enough to read" {
  tab = open_screen(each(false, true))
  (drawn, written) =
    ("#board :is(.contact, .strap, .clamp) text", ":is(.scoreboard, .forecast) strong")

  // The least is what a desktop's drawing, which is 708 pixels high, would show at 416.
  least_drawn = widths(tab, drawn).map(width => width * 416.0 / 708.0)
  resize(tab, :upright_one_bar)
  least = least_drawn + widths(tab, written)

  for screen in sideways_phones {
    resize(tab, screen)
    for at, shown in widths(tab, drawn) + widths(tab, written) { expect shown >= least[at] }
  }
}

test "on a phone on its side, both dialogs can be used" {
  set_time_limit(120s)
  tab = open_screen(true)
  save_game(tab, [:clamp(3)])
  screen = each(Screen.sideways, Screen.narrow_sideways, Screen.wide_sideways)
  resize(tab, screen)
  window = screen.box()

  tab.tap("Rules")
  expect is_within(tab.bounding_box(css("dialog")), window)
  expect not tab.overflows_horizontally(css("dialog"))
  tab.tap("Back to the books")

  tab.tap("New game")
  dialog = tab.bounding_box(css("dialog"))
  expect is_within(dialog, window)
  for box in tab.bounding_boxes(css("dialog :is(h2, label, p, button)")) {
    expect is_within(box, dialog)
  }

  for button in ["The Operator", "Start"] { tab.tap(button) }
  expect headline(tab) == "Your move" and tab.is_disabled("Undo")
}

test "on a phone held either way, all of New game is in view, and nothing in it is covered" {
  set_time_limit(120s)
  tab = open_screen(each(false, true))
  save_game(tab, [:clamp(3)])
  tab.click("New game")
  for screen in phones {
    resize(tab, screen)
    dialog = tab.bounding_box(css("dialog"))
    expect is_within(dialog, screen.box())

    // These are the heading, five choices, the warning and two buttons.
    boxes = tab.bounding_boxes(css("dialog :is(h2, label, p, button)"))
    expect boxes.size == 9
    for box in boxes {
      expect is_within(box, dialog) and boxes.count(other => other.overlaps(box)) == 1
    }
  }
}

test "no run of clicks and keys breaks the page or loses a leaf" {
  set_time_limit(240s)
  tab = open_tab("/")
  tab.run_random_steps(150)
  expect tab.count(css("#board .leaf")) == 20
}
