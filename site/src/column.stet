// The single column in which the two books' pages overlap, and the ways that a page moves in it.

import json { Json }

pub const leaves_per_book = 10
pub const leaf_count = 2 * leaves_per_book
pub const deepest = 3

// A clamp's jaws close round this many pages.
pub const clamp_span = 4

// Rows are counted from the top, so a page's row is also the number of pages above it.
pub type Row = Int where 0 <= it < leaf_count
pub type ClampRow = Int where 0 <= it <= leaf_count - clamp_span
pub type Depth = Int where 1 <= it <= deepest

pub type Book = yellow | white

pub fn Book.rival(self) -> Book {
  claim result != self

  if self == :yellow { :white } else { :yellow }
}

// One value for each book.
pub data Both<T> { yellow: T, white: T }

pub fn Both.of<T: Copy>(self, book: Book) -> T {
  if book == :yellow { @yellow } else { @white }
}

pub fn Both.set(edit self, book: Book, take value: T) {
  if book == :yellow { @yellow = value } else { @white = value }
}

// A page of a phone book. It keeps its id when it's stolen.
pub data Leaf { key id: Int, book: Book, depth: Depth = 1 }

// A slide adds its step to a page's depth, and to its row too if a rival page lies that way.
pub table Slide | step: Int {
  tuck          | 1
  withdraw      | -1
}

pub Slide is Json

// Each clamp is known by the top row between its jaws.
pub type Column { pub readonly leaves: List<Leaf>, pub readonly clamps: Both<ClampRow> }
  claim @leaves.size == leaf_count

pub fn Column.new(take leaves: List<Leaf>, clamps: Both<ClampRow>) -> Column {
  require leaves.size == leaf_count

  Column { leaves, clamps }
}

// The ids of a book's pages, from top to bottom.
pub spec fn order_of(leaves: [Leaf], book: Book) -> [Int] {
  leaves.filter(leaf => leaf.book == book).map(leaf => leaf.id)
}

pub fn Column.can_slide(self, row: Row, slide: Slide) -> Bool {
  claim result == if slide == :tuck { @leaves[row].depth < 3 } else { @leaves[row].depth > 1 }

  1 <= @leaves[row].depth + slide.step <= deepest
}

// The row in which a slide leaves a page. It passes a rival page, and never one of its own book.
pub fn Column.landing(self, row: Row, slide: Slide) -> Row {
  next = Row.of(row + slide.step) else return row
  if @leaves[next].book == @leaves[row].book { row } else { next }
}

// The page goes one notch, and trades rows with a rival page that's in its way. Nothing else about
// any page changes.
pub spec fn is_slid(before: Column, after: Column, row: Row, slide: Slide) -> Bool {
  step = if slide == :tuck { 1 } else { -1 }
  moved = before.leaves[row]
  passes = 0 <= row + step < leaf_count and before.leaves[row + step].book != moved.book
  to = if passes { row + step } else { row }
  every at, leaf in after.leaves {
    if at == to {
      leaf.id == moved.id and leaf.book == moved.book and leaf.depth == moved.depth + step
    } else {
      leaf == before.leaves[if at == row { to } else { at }]
    }
  }
}

pub fn Column.slide(edit self, row: Row, slide: Slide) {
  require @can_slide(row, slide)
  claim every book: Book { order_of(@leaves, book) == order_of(old @leaves, book) }
  claim @clamps == old @clamps
  claim is_slid(old self, self, row, slide)

  spec moved = (old @leaves)[row]
  spec to = old @landing(row, slide)
  claim @leaves[to].id == moved.id and @leaves[to].depth == moved.depth + slide.step

  landing = @landing(row, slide)
  @leaves[row].depth += slide.step
  @leaves.swap(row, landing)
}

pub fn Column.move_clamp(edit self, book: Book, row: ClampRow) {
  claim @clamps.of(book) == row and @clamps.of(book.rival()) == (old @clamps).of(book.rival())
  claim @leaves == old @leaves

  @clamps.set(book, row)
}
