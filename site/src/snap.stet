// What a snap does to the column. game.stet says when one comes.
import ./column { Column, Leaf, Row, leaf_count }
import ./grip { contact_at }

// The lower row of the contact that a snap takes, or none if the column has no contact.
pub fn tightest_row(column: Column) -> Row? {
  claim (result is none) == every row in 1..leaf_count { contact_at(column, row) is none }

  // No grip is higher, and no equal one lies lower in the column.
  claim if result is some(taken) {
    contact_at(column, taken) is some(tightest) and every row in 1..leaf_count {
      if contact_at(column, row) is some(other) {
        other.grip < tightest.grip or (other.grip == tightest.grip and row <= taken)
      }
    }
  }

  var tightest: Row? = none, highest = 0
  for row in 1..leaf_count {
    contact = contact_at(column, row) else continue
    if contact.grip >= highest { (tightest, highest) = (row, contact.grip) }
  }

  tightest
}

// The column after the page in this row and the one above it have traded books.
pub fn traded(column: Column, row: Row) -> Column {
  require contact_at(column, row) is not none
  claim result.clamps == column.clamps
  claim every at in 0..leaf_count {
    (before, after) = (column.leaves[at], result.leaves[at])
    after.id == before.id
      and if at == row - 1 or at == row {
        after.book != before.book and after.depth == 1
      } else {
        after == before
      }
  }

  var leaves = copy column.leaves
  (upper, lower) = (leaves[row - 1], leaves[row])
  leaves[row - 1] = Leaf { id: upper.id, book: lower.book }
  leaves[row] = Leaf { id: lower.id, book: upper.book }
  Column(leaves, column.clamps)
}
