// The arithmetic of a pull: the grip at each contact, and which bundles that would tear out.
import ./column { Book, Column, Leaf, Row, clamp_span, leaf_count }

// A clamp presses as hard as this many pages.
pub const clamp_weight = 10

// The claims below use these names, so this ties them to the figures in README.md.
claim clamp_weight == 10 and clamp_span == 4 and leaf_count == 20

// How much grip a binding bears for each page in its bundle.
pub type Glue = Int where 1 <= it <= 100

// Where a page lies on one of the rival's. `row` is the lower page's, and the overlap is in
// notches.
pub data Contact { key row: Row, overlap: Int, clamps: Int, grip: Int }

// A run of one book's pages, from the row `top` to the row `bottom`, which tears out as one.
pub data Bundle { book: Book, key top: Row, bottom: Row, held: Int, bears: Int }

pub fn Bundle.size(self) -> Int { @bottom - @top + 1 }
pub fn Bundle.tears(self) -> Bool { @held > @bears }

// How many clamps have both this row and the one above it between their jaws.
fn clamps_over(column: Column, row: Row) -> Int {
  [column.clamps.yellow, column.clamps.white].count(top => top < row < top + clamp_span)
}

// The contact between a row and the one above it, if they're of different books.
pub fn contact_at(column: Column, row: Int) -> Contact? {
  spec leaves = column.leaves
  claim (result is not none) == (0 < row < leaf_count and leaves[row - 1].book != leaves[row].book)
  claim if result is some(contact) {
    contact.row == row
      and contact.overlap == leaves[row - 1].depth + leaves[row].depth - 1
      and contact.clamps == Book.all.count(book => 0 < row - column.clamps.of(book) < clamp_span)
      and contact.grip == contact.overlap * (row + clamp_weight * contact.clamps)
      and contact.grip > 0
  }

  if row <= 0 or row >= leaf_count { return none }
  (upper, lower) = (column.leaves[row - 1], column.leaves[row])
  if upper.book == lower.book { return none }

  // Two pages at the first depth share only the column's middle notch.
  overlap = upper.depth + lower.depth - 1
  clamps = clamps_over(column, row)
  Contact { row, overlap, clamps, grip: overlap * (row + clamp_weight * clamps) }
}

pub fn contacts(column: Column) -> List<Contact> {
  claim every row in 1..leaf_count {
    if contact_at(column, row) is some(contact) { result.has(contact) }
  }

  // There are no others, and none comes twice.
  claim every contact in result { contact_at(column, contact.row) == contact }
  claim every at in 1..result.size { result[at - 1].row < result[at].row }

  List.filled_by(leaf_count, row => row).filter_map(row => contact_at(column, row))
}

fn grip_at(column: Column, row: Int) -> Int {
  claim result == if contact_at(column, row) is some(contact) { contact.grip } else { 0 }

  contact_at(column, row)?.grip else 0
}

// The bundle that has the page in this row.
pub fn bundle_at(column: Column, glue: Glue, row: Row) -> Bundle {
  spec leaves = column.leaves
  claim result.top <= row <= result.bottom
  claim every inside in result.top..=result.bottom { leaves[inside].book == result.book }
  claim result.top == 0 or leaves[result.top - 1].book != result.book
  claim result.bottom == leaf_count - 1 or leaves[result.bottom + 1].book != result.book
  claim result.held == grip_at(column, result.top) + grip_at(column, result.bottom + 1)
  claim result.size() == result.bottom - result.top + 1 and result.bears == glue * result.size()

  book = column.leaves[row].book
  var top: Row = row, bottom: Row = row
  while top > 0 and column.leaves[top - 1].book == book { top -= 1 }
  while bottom < leaf_count - 1 and column.leaves[bottom + 1].book == book { bottom += 1 }

  held = grip_at(column, top) + grip_at(column, bottom + 1)
  Bundle { book, top, bottom, held, bears: glue * (bottom - top + 1) }
}

pub fn bundles(column: Column, glue: Glue) -> List<Bundle> {
  // They cover the column from top to bottom, with no gap and no overlap.
  claim result.first()?.top == 0 and result.last()?.bottom == leaf_count - 1
  claim every at in 1..result.size { result[at].top == result[at - 1].bottom + 1 }

  // Each is the bundle by which a pull judges its pages.
  claim every bundle in result {
    bundle.top <= bundle.bottom
      and every row in bundle.top..=bundle.bottom { bundle_at(column, glue, row) == bundle }
  }

  var found = List<Bundle>(), row = 0
  while row < leaf_count {
    bundle = bundle_at(column, glue, row)
    row = bundle.bottom + 1
    found.push(bundle)
  }

  found
}

pub fn is_torn(column: Column, glue: Glue, row: Row) -> Bool {
  bundle_at(column, glue, row).tears()
}

// How many pages a pull would tear out of this book.
pub fn loss(column: Column, glue: Glue, book: Book) -> Int {
  spec after = pulled(column, glue).leaves
  claim result == range_list(0, leaf_count).count(row => {
    column.leaves.get(row)?.book == book and after.get(row)?.book != book
  })

  var count = 0
  for row in 0..leaf_count {
    if column.leaves[row].book == book and is_torn(column, glue, row) { count += 1 }
  }

  count
}

// The column after a pull, which strains both books at once, whoever calls it. A stolen page keeps
// its row, and is bound into the other book at the first depth.
pub fn pulled(column: Column, glue: Glue) -> Column {
  claim result.clamps == column.clamps
  claim every row in 0..leaf_count {
    (before, after) = (column.leaves[row], result.leaves[row])
    bundle = bundle_at(column, glue, row)
    after.id == before.id
      and if bundle.held > bundle.bears {
        after.book != before.book and after.depth == 1
      } else {
        after == before
      }
  }

  leaves = List.filled_by(leaf_count, row => {
    leaf = column.leaves[row]
    if is_torn(column, glue, row) { Leaf { id: leaf.id, book: leaf.book.rival() } } else { leaf }
  })

  Column(leaves, column.clamps)
}
