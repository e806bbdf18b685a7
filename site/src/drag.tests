import test_tabs { BrowserTab, css, open_tab, wait }
import ./playing { grips, headline, history, news, open_game, open_screen, save_game, tuck }
import ./positions { opening_grips }
import ./screens { Screen, resize }

with test_tabs

// Moves the pointer to a row, at this distance from the middle of the drawing.
fn point(tab: BrowserTab, x: F64, row: Int) { tab.point_at(css("#board"), x, layout.row_y(row)) }

fn grab(tab: BrowserTab, x: F64, row: Int) {
  point(tab, x, row)
  tab.pointer_down()
}

fn drop(tab: BrowserTab, x: F64, row: Int) {
  point(tab, x, row)
  tab.pointer_up()
}

test "dragging a page inward or downward tucks it" {
  tab = open_game([])
  grab(tab, -130.0, 7)
  (x, row) = each((-90.0, 7), (-130.0, 8))
  drop(tab, x, row)
  expect history(tab) == ["Yellow tucked Florists under Patel."]
}

test "dragging a white page to the right withdraws it" {
  tab = open_game([:clamp(0), :slide(10, :tuck), :clamp(1)])
  grab(tab, 130.0, 11)
  drop(tab, 170.0, 11)
  expect news(tab) == "White withdrew Rossi over Glaziers."
}

test "a drag that comes back, or goes a way that the page can't, makes no move" {
  tab = open_game([])
  grab(tab, -130.0, 7)
  point(tab, -90.0, 7)
  expect headline(tab) == "Tuck Florists under Patel"
  drop(tab, each(-130.0, -190.0), 7)
  expect headline(tab) == "Yellow to move" and grips(tab) == opening_grips
}

test "a clamp follows a drag as far as the end of the column" {
  tab = open_game([])
  grab(tab, -79.0, 6)
  point(tab, -79.0, 8)
  expect headline(tab) == "Clamp from Patel to Glaziers"
  drop(tab, -79.0, 19)
  expect news(tab) == "Yellow clamped from Inns to Wong."
}

test "a drag that strays off the board waits to be confirmed" {
  tab = open_game([])
  grab(tab, -130.0, 7)
  point(tab, -90.0, 7)
  tab.point_at(css("h1"), 5.0, 5.0)
  tab.pointer_up()
  point(tab, -130.0, 7)
  expect headline(tab) == "Tuck Florists under Patel"
}

test "a drag lapses when another tab moves" {
  (first, second) = (open_game([]), open_tab("/"))
  grab(first, -130.0, 7)
  point(first, -90.0, 7)
  expect headline(first) == "Tuck Florists under Patel"
  tuck(second, "Anvils")
  wait(1s)
  drop(first, -80.0, 7)
  expect headline(first) == "White to move" and history(first) == ["Yellow tucked Anvils deeper."]
}

test "a right click picks nothing" {
  tab = open_game([])
  tab.right_click(css(".heading", text: "Florists"))
  expect headline(tab) == "Yellow to move" and grips(tab) == opening_grips
}

test "on a phone held either way, a finger drags a clamp up and a page sideways" {
  tab = open_game([])
  resize(tab, each(Screen.upright_two_bars, Screen.narrow_sideways))
  board = css("#board")
  tab.finger_down(board, -79.0, layout.seam_y(8))
  tab.finger_move(board, -79.0, layout.seam_y(5))
  tab.finger_up()
  tab.finger_down(board, 130.0, layout.row_y(2))
  tab.finger_move(board, 70.0, layout.row_y(2))
  tab.finger_up()
  expect history(tab)
    == ["White tucked Novak under Cobblers.", "Yellow clamped from Cobblers to Engines."]
}

// The places of Florists and of Yellow's clamp in the first deal.
const florists = (-128.0, layout.row_y(7))
const yellow_clamp = (-82.0, layout.seam_y(8))

// Presses a place in the drawing, slides to each of some offsets in pixels of the screen, and
// lifts.
fn slide(tab: BrowserTab, place: (F64, F64), offsets: [(F64, F64)], by_finger: Bool = true) {
  board = css("#board")
  scale = layout.height / tab.bounding_box(board).height
  path = offsets.map(((dx, dy)) => (place.0 + dx * scale, place.1 + dy * scale))
  if by_finger {
    tab.finger_down(board, place.0, place.1)
    for (x, y) in path { tab.finger_move(board, x, y) }
    tab.finger_up()
  } else {
    tab.point_at(board, place.0, place.1)
    tab.pointer_down()
    for (x, y) in path { tab.point_at(board, x, y) }
    tab.pointer_up()
  }
}

test "a tap that slips picks the page or the clamp, and makes no move" {
  set_time_limit(120s)
  tab = open_screen(true, screen: each(Screen.sideways, Screen.narrow_upright))
  save_game(tab, [])
  slip = (5.0, each(5.0, -5.0))
  slide(tab, florists, [slip])
  expect headline(tab) == "Tuck Florists under Patel" and tab.is_disabled("Undo")
  expect grips(tab) == "12 13 14 5 17 36 38 11 12 13 14 16 17 18 19"
  tab.press("escape")
  slide(tab, yellow_clamp, [slip])
  expect headline(tab) == "Clamp from Engines to Quinn" and tab.is_disabled("Undo")
}

test "a slide that's longer than a slip still moves at once" {
  tab = open_screen(true, screen: :sideways)
  save_game(tab, [])
  slide(tab, florists, [(each(30.0, 12.0), 0.0)])
  expect news(tab) == "Yellow tucked Florists under Patel."
  expect headline(tab) == "White to move"
}

// Each of these is just ten pixels long.
const longest_slips: List<(F64, F64)> = [
  (10.0, 0.0), (8.0, 6.0), (6.0, 8.0), (0.0, 10.0), (-6.0, 8.0), (-10.0, 0.0), (-8.0, -6.0),
  (0.0, -10.0), (6.0, -8.0),
]

test "a press that stays within ten pixels is a tap, whatever the way, the window or the pointer" {
  set_time_limit(120s)
  screen = each(Screen.tiny_sideways, Screen.narrow_squarish, Screen.narrow_upright, Screen.desktop)
  tab = open_screen(true, screen: screen)
  save_game(tab, [])
  by_finger = each(true, false)
  pieces = [(florists, "Tuck Florists under Patel"), (yellow_clamp, "Clamp from Engines to Quinn")]
  for (place, offer) in pieces {
    // Each slip is tried alone, and then the pointer wanders through them all.
    for path in longest_slips.map(slip => List.filled(1, slip)) + [longest_slips] {
      slide(tab, place, path, by_finger: by_finger)
      expect headline(tab) == offer and tab.is_disabled("Undo")
      tab.press("escape")
    }
  }
}

test "a click that slips off the edge of the board is a tap too" {
  tab = open_screen(true, screen: :narrow_squarish)
  save_game(tab, [:clamp(0)])
  slide(tab, (236.0, layout.row_y(8)), [(8.0, 0.0)], by_finger: false)
  expect headline(tab) == "Tuck Patel deeper"
}

// On a desktop, 13 pixels are more than a slip, and too few for a drag.
test "a click that strays too little for a drag picks on the board, and does nothing off it" {
  tab = open_screen(false)
  save_game(tab, [])
  slide(tab, florists, [(13.0, 0.0)], by_finger: false)
  expect headline(tab) == "Tuck Florists under Patel" and tab.is_disabled("Undo")

  tab.press("escape")
  grab(tab, -130.0, 7)
  tab.point_at(css("h1"), 5.0, 5.0)
  tab.pointer_up()
  expect headline(tab) == "Yellow to move"
}

test "a touch that's interrupted picks nothing, and puts back what it was dragging" {
  tab = open_screen(true, screen: :sideways)
  save_game(tab, [])
  board = css("#board")
  pixel = layout.height / tab.bounding_box(board).height
  (place, dx, dy, offer) = each(
    (florists, 30.0 * pixel, 0.0, "Tuck Florists under Patel"),
    (florists, 0.0, 0.0, "Yellow to move"),
    (yellow_clamp, 0.0, -3.0 * layout.row_height, "Clamp from Cobblers to Engines"),
  )
  tab.finger_down(board, place.0, place.1)
  if (dx, dy) != (0.0, 0.0) { tab.finger_move(board, place.0 + dx, place.1 + dy) }
  expect headline(tab) == offer
  tab.cancel_touch()
  expect headline(tab) == "Yellow to move"
    and grips(tab) == opening_grips
    and tab.is_disabled("Undo")
}
