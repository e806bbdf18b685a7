import test_tabs { BoundingBox, BrowserTab, css, open_tab, role }
import ./playing {
  count, forecast, grips, headline, news, open_game, open_screen, pick, press_keys, save_game,
}
import ./positions { idle, opening_grips, parting_game, trainee_moves }

with test_tabs

test "on a phone, the scores, the whole column and the buttons show at once" {
  tab = open_tab("/")
  (width, height) = each((360, 740), (390, 780))
  tab.resize(width, height)
  pick(tab, "Florists")
  expect not tab.overflows_horizontally(css("html"))
  for target in [css(".score.book-white small"), "Make this move"] {
    box = tab.bounding_box(target)
    expect box.x + box.width <= F64(width) and box.y + box.height <= F64(height)
  }

  expect not tab.bounding_box(css("#leaf-19 .paper")).overlaps(tab.bounding_box(css("#controls")))
}

fn is_within(box: BoundingBox, outer: BoundingBox) -> Bool {
  outer.x <= box.x
    and box.x + box.width <= outer.x + outer.width
    and outer.y <= box.y
    and box.y + box.height <= outer.y + outer.height
}

fn window_of(width: Int, height: Int) -> BoundingBox {
  BoundingBox { x: 0.0, y: 0.0, width: F64(width), height: F64(height) }
}

// The page hasn't scrolled, and all that a player needs for a turn is in the window and uncovered.
fn expect_game_in_view(tab: BrowserTab, width: Int, height: Int) {
  window = window_of(width, height)
  expect tab.bounding_box(css("main")).y == 0.0 and not tab.overflows_horizontally(css("html"))

  panels = tab.bounding_boxes(css("header, .scoreboard, #controls, .notes"))

  // A pull flings the pages apart, and past the edges of a narrow drawing.
  drawn = css("#board:not(.pulling) .paper, #board :is(.contact, .strap, .knob, .snap-mark)")
  for box in tab.bounding_boxes(drawn) {
    expect is_within(box, window) and not panels.any(panel => panel.overlaps(box))
  }

  for box in tab.bounding_boxes(css(".scoreboard p, #controls > *")) {
    expect is_within(box, window) and panels.count(panel => panel.overlaps(box)) == 1
  }
}

test "on a phone on its side, a move is tried and made without scrolling" {
  set_time_limit(120s)
  tab = open_game([])
  (width, height) = each((844, 390), (667, 375), (932, 430))
  tab.resize(width, height)
  expect_game_in_view(tab, width, height)
  expect grips(tab) == opening_grips and tab.count(css("#board .paper")) == 20
  expect tab.texts(css(".scoreboard strong")) == ["0", "40", "0"]
  expect tab.texts(css("#controls button")) == ["Move clamp", "Call a pull"]

  tab.tap(css(".heading", text: "Florists"))
  expect grips(tab) == "12 13 14 5 17 36 38 11 12 13 14 16 17 18 19"
  expect_game_in_view(tab, width, height)
  tab.tap("Make this move")
  expect headline(tab) == "White to move"
}

test "in a small, squarish window, every strap is whole without scrolling" {
  set_time_limit(120s)
  tab = open_screen(each(false, true))
  straps = css("#board .strap")
  for (width, height) in [(640, 480), (550, 490), (680, 500)] {
    tab.resize(width, height)
    expect_game_in_view(tab, width, height)
    expect tab.texts(straps).join(" ")
      == "12/80 25/40 27/40 19/40 23/120 29/120 23/40 25/40 27/40 30/80 33/40 35/40 37/40 19/40"
    drawing = tab.bounding_box(css(".drawing"))
    for box in tab.bounding_boxes(straps) { expect is_within(box, drawing) }
  }
}

const sideways_phones: List<(Int, Int)> = [
  (844, 390), (667, 375), (932, 430), (740, 360), (915, 412),
]

const upright_phones: List<(Int, Int)> = [(360, 740), (390, 844), (375, 667)]

// These are a turn or two from a game's end, where the news and the forecast are at their longest.
table Stage    | turns: Int | keys: Str | headline: Str {
  waiting      | 35         | ""        | "The Supervisor is counting…"
  choosing     | 36         | ""        | "Your move"
  trying_page  | 36         | "down"    | "Tuck"
  trying_clamp | 36         | "c up"    | "Clamp from"
  trying_pull  | 36         | "p"       | "Call a pull"
  pulling      | 36         | "p enter" | "Heave!"
  ended        | 37         | ""        | "The Yellow Pages win"
}

// A damaged save ends with a move that's never allowed at these stages.
fn reach(tab: BrowserTab, stage: Stage, is_damaged: Bool = false) {
  var moves = trainee_moves(1, stage.turns, rules: :original)
  if is_damaged { moves.push(:slide(0, :withdraw)) }
  save_game(tab, moves, rival: :computer(:supervisor), rules: :original)
  press_keys(tab, stage.keys)
  expect headline(tab).starts_with(stage.headline)
}

test "at every stage of a turn, the whole game is in view on a desktop or a phone held either way" {
  set_time_limit(120s)
  tab = open_screen(each(false, true))
  reach(tab, each(Stage.all))
  for (width, height) in [(1280, 800), (568, 320)] + sideways_phones + upright_phones {
    tab.resize(width, height)
    expect_game_in_view(tab, width, height)
  }
}

test "the count and what's foretold are in view with the whole game, on a phone held either way" {
  set_time_limit(120s)
  tab = open_screen(each(false, true))
  (moves, seed, keys, ending) = each(
    (idle(9), u32(1), "c up", "Novak and Cobblers"),
    (parting_game, u32(1), "", "and bring a riffle"),
    (idle(99), u32(1), "c down", "and White would win"),
    (trainee_moves(77, 21), u32(77), "down", "Glaziers, and bring a riffle"),
  )
  save_game(tab, moves, seed: seed)
  press_keys(tab, keys)
  expect forecast(tab).ends_with(ending) and count(tab).ends_with("until the snap")
  expect tab.count(css("#board .paper")) == 20
  for (width, height) in [(568, 320)] + sideways_phones + upright_phones {
    tab.resize(width, height)
    expect_game_in_view(tab, width, height)
  }
}

test "the longest news of a snap, and a win by one, leave the whole game in view" {
  set_time_limit(120s)
  tab = open_screen(each(false, true))
  (moves, seed) = each((trainee_moves(77, 22), u32(77)), (idle(100), u32(1)))
  save_game(tab, moves, rival: :computer(:supervisor), seed: seed)
  expect news(tab).starts_with("The Supervisor counted") and news(tab).contains("The snap traded")
  for (width, height) in [(1280, 800), (568, 320)] + sideways_phones + upright_phones {
    tab.resize(width, height)
    expect_game_in_view(tab, width, height)
  }
}

test "the report of a damaged save is on the first screen, and hides nothing of the game" {
  set_time_limit(120s)
  tab = open_screen(each(false, true))
  reach(tab, each(Stage.waiting, Stage.choosing, Stage.trying_page, Stage.ended), is_damaged: true)
  for (width, height) in [(1280, 800), (360, 740), (390, 780)] + sideways_phones {
    tab.resize(width, height)
    expect_game_in_view(tab, width, height)
    report = tab.bounding_box(role(:alert))
    expect is_within(report, window_of(width, height))
    expect not tab.bounding_boxes(css("#board, .scoreboard, #controls, button"))
      .any(box => box.overlaps(report))
  }
}

test "on an upright phone, a report pushes neither the drawing's foot nor the controls down" {
  tab = open_screen(true)
  (width, height) = each((360, 740), (390, 780), (375, 667))
  tab.resize(width, height)
  feet = [false, true].map(is_damaged => {
    reach(tab, :choosing, is_damaged: is_damaged)
    tab.bounding_boxes(css("#board, #controls")).map(box => (box.y + box.height).round())
  })

  expect feet[0] == feet[1]
}

fn widths(tab: BrowserTab, selector: Str) -> List<F64> {
  tab.bounding_boxes(css(selector)).map(box => box.width)
}

test "turning a phone on its side leaves its numbers large enough to read" {
  tab = open_screen(each(false, true))
  (drawn, written) =
    ("#board :is(.contact, .strap, .clamp) text", ":is(.scoreboard, .forecast) strong")

  // The least is what a desktop's drawing, which is 708 pixels high, would show at 416.
  least_drawn = widths(tab, drawn).map(width => width * 416.0 / 708.0)
  tab.resize(390, 780)
  least = least_drawn + widths(tab, written)

  for (width, height) in sideways_phones {
    tab.resize(width, height)
    for at, shown in widths(tab, drawn) + widths(tab, written) { expect shown >= least[at] }
  }
}

test "on a phone on its side, both dialogs can be used" {
  set_time_limit(120s)
  tab = open_screen(true)
  save_game(tab, [:clamp(3)])
  (width, height) = each((844, 390), (667, 375), (932, 430))
  tab.resize(width, height)
  window = window_of(width, height)

  tab.tap("Rules")
  expect is_within(tab.bounding_box(css("dialog")), window)
  expect not tab.overflows_horizontally(css("dialog"))
  tab.tap("Back to the books")

  tab.tap("New game")
  dialog = tab.bounding_box(css("dialog"))
  expect is_within(dialog, window)
  for box in tab.bounding_boxes(css("dialog :is(h2, label, p, button)")) {
    expect is_within(box, dialog)
  }

  for button in ["The Operator", "Start"] { tab.tap(button) }
  expect headline(tab) == "Your move" and tab.is_disabled("Undo")
}

test "on a phone held either way, all of New game is in view, and nothing in it is covered" {
  set_time_limit(120s)
  tab = open_screen(each(false, true))
  save_game(tab, [:clamp(3)])
  tab.click("New game")
  for (width, height) in [(568, 320)] + sideways_phones + upright_phones {
    tab.resize(width, height)
    dialog = tab.bounding_box(css("dialog"))
    expect is_within(dialog, window_of(width, height))

    // These are the heading, five choices, the warning and two buttons.
    boxes = tab.bounding_boxes(css("dialog :is(h2, label, p, button)"))
    expect boxes.size == 9
    for box in boxes {
      expect is_within(box, dialog) and boxes.count(other => other.overlaps(box)) == 1
    }
  }
}

test "no run of clicks and keys breaks the page or loses a leaf" {
  set_time_limit(240s)
  tab = open_tab("/")
  tab.run_random_steps(150)
  expect tab.count(css("#board .leaf")) == 20
}
