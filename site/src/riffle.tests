import ./sketch { column_of, sketch_of }

test "the books lay a page each in turn, from the one that has the top page" {
  column = riffled(column_of("w3 w2 w1 y3 y2 y1"))
  expect sketch_of(column, 8) == "w1 y1 w1 y1 w1 y1 y1 y1"
  expect column.leaves[..8].map(leaf => leaf.id) == [0, 3, 1, 4, 2, 5, 6, 7]
}

test "the thicker book's spare pages lie at the foot, even if it has the top page" {
  column = riffled(column_of("y1 y1 y2 w3 w3 y1", yellow_clamp: 2, white_clamp: 7))
  expect sketch_of(column, 7) == "y1 w1 y1 w1 y1 y1 y1"
  expect column.leaves[..7].map(leaf => leaf.id) == [0, 3, 1, 4, 2, 5, 6]
  expect (column.clamps.yellow, column.clamps.white) == (2, 7)
}
