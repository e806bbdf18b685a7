// What a riffle does to the column. game.stet says when one comes.
import ./column { Book, Column, Leaf, leaf_count, order_of }

pub fn riffled(column: Column) -> Column {
  claim never panics
  claim result.clamps == column.clamps
  claim every leaf in result.leaves { leaf.depth == 1 }

  // No page is made or lost, changes books or passes through another of its own book.
  claim every book: Book {
    order_of(result.leaves, book) == order_of(column.leaves, book)
  }

  claim every book: Book {
    result.leaves.count(leaf => leaf.book == book) == column.leaves.count(leaf => leaf.book == book)
  }

  // The books take turns from the top, and the thicker one's spare pages lie at the foot.
  spec top = column.leaves[0].book
  spec own = column.leaves.count(leaf => leaf.book == top)
  claim every row, leaf in result.leaves {
    (leaf.book == top)
      == if row < 2 * min(own, leaf_count - own) { row % 2 == 0 } else { 2 * own > leaf_count }
  }

  first = column.leaves.filter(leaf => leaf.book == column.leaves[0].book)
  second = column.leaves.filter(leaf => leaf.book != column.leaves[0].book)
  var leaves = List<Leaf>()
  for at in 0..max(first.size, second.size) {
    spec laid_first = first[..min(at, first.size)]
    spec laid_second = second[..min(at, second.size)]

    invariant leaves.size == laid_first.size + laid_second.size
    invariant leaves.count(leaf => leaf.book == top) == laid_first.size
    invariant order_of(leaves, top) == laid_first.map(leaf => leaf.id)
    invariant order_of(leaves, top.rival()) == laid_second.map(leaf => leaf.id)
    invariant every row, leaf in leaves {
      leaf.depth == 1
        and (leaf.book == top)
          == if row < 2 * min(first.size, second.size) {
            row % 2 == 0
          } else {
            first.size > second.size
          }
    }

    if at < first.size { leaves.push(Leaf { ..first[at], depth: 1 }) }
    if at < second.size { leaves.push(Leaf { ..second[at], depth: 1 }) }
  }

  Column(leaves, column.clamps)
}
