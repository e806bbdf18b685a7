// Tests write a column as a sketch, such as "y1 w3 w1", with each page's book and depth from the
// top.
import ./column { Both, ClampRow, Column, Leaf, leaf_count }

// The last page's book is repeated, at depth 1, to fill the column. The clamps start at the bottom,
// where they press on no contact of a short sketch.
pub fn column_of(sketch: Str, yellow_clamp: ClampRow = 16, white_clamp: ClampRow = 16) -> Column {
  words = sketch.split(' ').list()
  leaves = List.filled_by(leaf_count, id => {
    word = words[min(id, words.size - 1)]
    depth = if id < words.size { Int(word[1] - '0') } else { 1 }
    Leaf { id, book: if word[0] == 'y' { :yellow } else { :white }, depth }
  })

  Column(leaves, Both { yellow: yellow_clamp, white: white_clamp })
}

pub fn sketch_of(column: Column, rows: Int) -> Text {
  column.leaves[..rows].map(leaf => "{leaf.book.name[..1]}{leaf.depth}").join(" ")
}
