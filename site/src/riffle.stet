// What a riffle does to the column. game.stet says when one comes.
import ./column { Book, Column, Leaf, leaf_count, order_of }

pub fn riffled(column: Column) -> Column {
  claim result.clamps == column.clamps
  claim every leaf in result.leaves { leaf.depth == 1 }

  // No page is made or lost, changes books or passes through another of its own book.
  claim every book: Book {
    order_of(result.leaves, book) == order_of(column.leaves, book)
  }

  // The books take turns from the top, and the thicker one's spare pages lie at the foot.
  spec top = column.leaves[0].book
  spec own = column.leaves.count(leaf => leaf.book == top)
  claim every row, leaf in result.leaves {
    (leaf.book == top)
      == if row < 2 * min(own, leaf_count - own) { row % 2 == 0 } else { 2 * own > leaf_count }
  }

  first = column.leaves.filter(leaf => leaf.book == column.leaves[0].book)
  second = column.leaves.filter(leaf => leaf.book != column.leaves[0].book)
  var leaves = List<Leaf>()
  for at in 0..max(first.size, second.size) {
    if at < first.size { leaves.push(Leaf { ..first[at], depth: 1 }) }
    if at < second.size { leaves.push(Leaf { ..second[at], depth: 1 }) }
  }

  Column(leaves, column.clamps)
}
