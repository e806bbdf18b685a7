import test_tabs { BrowserTab, css, open_tab, wait }
import ./deal { deal }
import ./game { Move, Rules }
import ./playing { grips, open_game, pick, press_keys }
import ./positions { game_after, idle, trainee_moves }
import ./screens { Screen, resize }

with test_tabs

// The figures here were worked out by hand from this deal, which is yywywyyywwwywywwywyw.
test "every contact shows its grip, and every bundle its strain" {
  tab = open_tab("/")
  expect grips(tab) == "12 13 14 5 18 11 12 13 14 16 17 18 19"
  expect tab.texts(css(".strap.book-yellow")).join(" ")
    == "12/80 27/40 23/120 23/40 27/40 33/40 37/40"
  expect tab.texts(css(".strap.book-white")).join(" ")
    == "25/40 19/40 29/120 25/40 30/80 35/40 19/40"
}

test "a tucked page is drawn a row down and a notch in, with a tooth for each notch of overlap" {
  tab = open_tab("/")
  florists = css("#leaf-5 .paper")
  expect ["x", "y", "width"].map(name => tab.attribute(florists, name)) == ["-236", "254", "250"]
  pick(tab, "Florists")
  wait(1s)
  expect ["x", "y", "width"].map(name => tab.attribute(florists, name)) == ["-236", "286", "278"]
  expect ["x", "y"].map(name => tab.attribute(css("#leaf-12 .paper"), name)) == ["-14", "254"]
  expect tab.count(css(".tooth")) == 15 + 2 and tab.count(css(`.tooth[x="15.5"]`)) == 2
}

test "each clamp, strap and grip is drawn at its own pages" {
  tab = open_tab("/")
  expect pages_under(tab, css("#clamp-yellow .frame"), 0, 10) == [4, 5]
  expect pages_under(tab, css("#clamp-white .frame"), 10, 20) == [10, 11]
  expect pages_under(tab, css(".strap", text: "29/120"), 0, 20) == [12, 13, 14]
  expect pages_under(tab, css(".contact", text: "19"), 0, 20) == [9, 19]
}

test "a clamp that's being tried is drawn where it would go, and each clamp lights its own pages" {
  tab = open_tab("/")
  tab.set_reduced_motion(true)
  tab.click("Move clamp")
  for _ in 0..4 { tab.click("Lower") }
  expect pages_under(tab, css("#clamp-yellow .frame"), 0, 10) == [6, 7]
  expect pages_under(tab, css("#board .pressure:first-of-type"), 0, 20) == [6, 7, 14, 15]
  expect pages_under(tab, css("#board .pressure:last-of-type"), 0, 20) == [1, 2, 10, 11]
}

// The ids in this range whose pages the target overlaps.
fn pages_under(tab: BrowserTab, target: Str, from: Int, to: Int) -> List<Int> {
  box = tab.bounding_box(target)
  var ids = List<Int>()
  for id in from..to {
    if box.overlaps(tab.bounding_box(css("#leaf-{id} .paper"))) { ids.push(id) }
  }

  ids
}

test "a strap's bar fills in proportion to its strain" {
  tab = open_tab("/")

  // The top bundle is held by 12 of 80.
  share = tab.bounding_box(css(".contact + .strap .strain")).width
    / tab.bounding_box(css(".contact + .strap .track")).width
  expect (share - 12.0 / 80.0).abs() < 0.001
}

test "a strap that's held by three quarters of what it bears is marked as tight" {
  expect open_game([]).texts(css(".strap.tight")) == ["33/40", "35/40", "37/40"]
}

// SVG paints in the document's order, so only a shape that comes later can cover a text.
fn covered_texts(tab: BrowserTab, drawing: Str, texts: Str) -> List<Text> {
  shapes = tab.bounding_boxes(css("{drawing} :not(g, tspan, linearGradient, stop)"))
  target = css("{drawing} {texts}")
  var covered = List<Text>()
  for at, box in tab.bounding_boxes(target) {
    own = shapes.find(box) else panic("a text is one of the shapes")
    if shapes[own + 1..].any(shape => shape.overlaps(box)) { covered.push(tab.texts(target)[at]) }
  }

  covered
}

const numbers = ":is(.contact, .strap, .clamp) text"

// These leave deep pages under both clamps, with grips of three digits.
const crowding: List<Move> = [
  :slide(16, :tuck), :slide(19, :tuck), :slide(18, :tuck), :clamp(16), :clamp(16),
]

test "nothing is drawn over a grip or a strap's numbers" {
  tab = open_game(each([], crowding))
  screen = each(Screen.desktop, Screen.narrow_upright)
  resize(tab, screen)
  expect covered_texts(tab, "#board", numbers) == []

  controls = tab.bounding_box(css("#controls"))
  for box in tab.bounding_boxes(css("#board :is(.contact, .strap) text")) {
    expect box.x >= 0.0 and box.x + box.width <= F64(screen.width)
    expect box.y >= 0.0 and box.y + box.height <= F64(screen.height)
    expect box.height >= 9.0 and not box.overlaps(controls)
  }
}

test "a contact's teeth leave both clamps' numbers whole" {
  tab = open_game([
    :clamp(0), :slide(2, :tuck), :slide(0, :tuck), :slide(3, :tuck), :slide(2, :tuck), :clamp(0),
  ])
  expect grips(tab) == "66 92 8 5 8 11 12 13 14 16 17 18 19"
  expect tab.texts(css("#board .clamp text")) == ["+10", "+10"]
  expect covered_texts(tab, "#board", ":is(.contact, .clamp) text") == []
}

// Each turn tucks the highest page that can go deeper, so forty leave every page at its deepest,
// if no snap comes.
fn tucks(turns: Int) -> List<Move> {
  var game = deal(1, rules: :original), moves = List<Move>()
  for _ in 0..turns {
    row = game.column.leaves.find_where(leaf => leaf.book == game.to_move and leaf.depth < 3)
    move = Move.slide(row else panic("no page can go deeper"), :tuck)
    game = game.after(move)
    moves.push(move)
  }

  moves
}

test "nothing is drawn over a word or a number, wherever either clamp is among the deepest pages" {
  set_time_limit(120s)
  tab = open_game(tucks(40) + each(List<Move>(), List.filled(1, Move.clamp(0))), rules: :original)
  resize(tab, each(Screen.desktop, Screen.narrow_upright, Screen.narrow_sideways))
  tab.set_reduced_motion(true)
  tab.press("c")
  for _ in 0..6 { tab.press("up") }
  expect tab.is_disabled("Raise")
  for _ in 0..=16 {
    expect covered_texts(tab, "#board", "text") == []
    tab.press("down")
  }

  expect tab.is_disabled("Lower")
}

test "once the page has settled, nothing on the desk covers a number at any stage of a game" {
  set_time_limit(120s)
  (seed, turns) = each((u32(2), 18), (u32(1), 200), (u32(30), 200))
  rules = each(Rules.original, Rules.revised)
  tab = open_game(trainee_moves(seed, turns, rules: rules), seed: seed, rules: rules)
  resize(tab, each(Screen.desktop, Screen.narrow_upright))
  wait(6s)
  expect covered_texts(tab, ".desk", numbers) == []
}

test "nothing is drawn over the numbers of the example in the rules" {
  tab = open_tab("/")
  tab.click("Rules")
  expect covered_texts(tab, "dialog figure svg", numbers) == []
}

// Rows are 32 apart from y = 40, and a notch is 28 wide.
fn expect_pages(tab: BrowserTab, game: Game) {
  for row, leaf in game.column.leaves {
    paper = css("#leaf-{leaf.id}.book-{leaf.book.name} .paper")
    reach = 28 * leaf.depth - 14
    left = if leaf.book == :yellow { -236 } else { -reach }
    expect ["x", "y", "width"].map(name => tab.attribute(paper, name))
      == ["{left}", "{30 + 32 * row}", "{236 + reach}"]
    is_torn = grip.is_torn(game.column, game.glue(), row)
    expect (tab.count(css("#leaf-{leaf.id}.tearing .rip")) == 1) == is_torn
  }
}

// A book's pages would cross on their way to its spine if they joined it in another order.
fn expect_no_crossing(tab: BrowserTab, game: Game, book: Book) {
  roots = game.column.leaves.filter(leaf => leaf.book == book).map(leaf => {
    path = tab.attribute(css("#leaf-{leaf.id} .curve"), "d") else panic("no path")
    path.words().list()[1].to_float() else panic("a path starts with a point")
  })

  for at in 1..roots.size { expect roots[at - 1] < roots[at] }
}

fn expect_numbers(tab: BrowserTab, game: Game) {
  contacts = grip.contacts(game.column)
  expect tab.count(css(".contact")) == contacts.size
  for contact in contacts {
    drawn = ".contact[transform='translate(0 {24 + 32 * contact.row})']"
    expect tab.texts(css(drawn)) == ["{contact.grip}"]
    expect tab.count(css("{drawn} .tooth")) == contact.overlap
  }

  expect tab.texts(css(".strap")) == game.bundles().map(strap_text)
  expect tab.texts(css(".strap.tearing"))
    == game.bundles().filter(bundle => bundle.held > bundle.bears).map(strap_text)
  expect tab.texts(css(".scoreboard strong"))
    == ["{game.gained.yellow}", "{game.glue()}", "{game.gained.white}"]
}

fn strap_text(bundle: grip.Bundle) -> Text { "{bundle.held}/{bundle.bears}" }

test "the board draws the position early in a game, late in it and at its end" {
  set_time_limit(120s)
  seed = u32(each(1..9))
  moves = trainee_moves(seed, each(7, 18, 29, 200))
  (tab, game) = (open_game(moves, seed: seed), game_after(seed, moves))
  expect_pages(tab, game)
  expect_numbers(tab, game)
  for book in Book.all {
    expect_no_crossing(tab, game, book)
    expect (tab.count(css(".stamp.book-{book.name}")) == 1) == (game.winner == book)
  }
}

test "with three turns or fewer until the snap, the contact that it would take is marked" {
  set_time_limit(120s)
  turns = each(0, 6, 7, 9, 10, 16, 17, 100)
  tab = open_game(idle(turns))
  expected: List<Text> = if turns is 7 | 9 | 17 { ["23"] } else { [] }
  expect tab.texts(css(".contact.threatened")) == expected
  expect tab.count(css(".snap-mark")) == expected.size
  expect open_game(idle(turns), rules: :original).count(css(".threatened, .snap-mark")) == 0
}

test "the mark follows a move on trial, and names its pages for a screen reader" {
  tab = open_game(idle(8) + [Move.slide(7, :tuck)])
  expect tab.attribute(css(".snap-mark"), "aria-label")
    == "A snap here would trade Cobblers and Okafor"
  pick(tab, "Patel")
  expect tab.attribute(css(".snap-mark"), "aria-label")
    == "A snap here would trade Florists and Patel"
  for mark in [".snap-mark", ".contact.threatened"] {
    expect tab.attribute(css(mark), "transform") == "translate(0 {24 + 32 * 8})"
  }
}

test "the mark's arrows cover no page, grip, strap or clamp" {
  set_time_limit(120s)
  tab = open_game(each(idle(9), tucks(9)))
  resize(tab, each(Screen.desktop, Screen.narrow_upright, Screen.narrow_sideways))
  tab.set_reduced_motion(true)
  for _ in 0..2 {
    arrows = tab.bounding_boxes(css(".snap-mark path"))
    others = tab.bounding_boxes(css("#board :is(.paper, .contact, .strap, .knob, .frame, text)"))
    expect arrows.size == 2 and not arrows.any(arrow => others.any(box => box.overlaps(arrow)))
    press_keys(tab, "c up")
  }
}
