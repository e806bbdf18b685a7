import test_tabs { BoundingBox, BrowserTab, css, open_tab }
import ./playing { grips, headline, open_game, opening_grips, pick }

with test_tabs

test "on a phone, the scores, the whole column and the buttons show at once" {
  tab = open_tab("/")
  (width, height) = each((360, 740), (390, 780))
  tab.resize(width, height)
  pick(tab, "Florists")
  expect not tab.overflows_horizontally(css("html"))
  for target in [css(".score.book-white small"), "Make this move"] {
    box = tab.bounding_box(target)
    expect box.x + box.width <= F64(width) and box.y + box.height <= F64(height)
  }

  expect not tab.bounding_box(css("#leaf-19 .paper")).overlaps(tab.bounding_box(css("#controls")))
}

fn is_within(box: BoundingBox, outer: BoundingBox) -> Bool {
  outer.x <= box.x
    and box.x + box.width <= outer.x + outer.width
    and outer.y <= box.y
    and box.y + box.height <= outer.y + outer.height
}

// The page hasn't scrolled, and all that a player needs for a turn is in the window and uncovered.
fn expect_game_in_view(tab: BrowserTab, width: Int, height: Int) {
  window = BoundingBox { x: 0.0, y: 0.0, width: F64(width), height: F64(height) }
  expect tab.bounding_box(css("main")).y == 0.0 and not tab.overflows_horizontally(css("html"))

  panels = tab.bounding_boxes(css("header, .scoreboard, #controls, .notes"))
  for box in tab.bounding_boxes(css("#board :is(.paper, .contact, .strap, .knob)")) {
    expect is_within(box, window) and not panels.any(panel => panel.overlaps(box))
  }

  for box in tab.bounding_boxes(css(".scoreboard p, #controls > *")) {
    expect is_within(box, window) and panels.count(panel => panel.overlaps(box)) == 1
  }
}

test "on a phone on its side, a move is tried and made without scrolling" {
  tab = open_game([])
  (width, height) = each((844, 390), (667, 375), (932, 430))
  tab.resize(width, height)
  expect_game_in_view(tab, width, height)
  expect grips(tab) == opening_grips and tab.count(css("#board .paper")) == 20
  expect tab.texts(css(".scoreboard strong")) == ["0", "40", "0"]
  expect tab.texts(css("#controls button")) == ["Move clamp", "Call a pull"]

  tab.tap(css(".heading", text: "Florists"))
  expect grips(tab) == "12 13 14 5 17 36 38 11 12 13 14 16 17 18 19"
  expect_game_in_view(tab, width, height)
  tab.tap("Make this move")
  expect headline(tab) == "White to move"
}

test "no run of clicks and keys breaks the page or loses a leaf" {
  set_time_limit(240s)
  tab = open_tab("/")
  tab.run_random_steps(150)
  expect tab.count(css("#board .leaf")) == 20
}
