import ./sketch { column_of, sketch_of }

fn after_slide(sketch: Str, row: Row, slide: Slide) -> Text {
  var column = column_of(sketch)
  column.slide(row, slide)
  sketch_of(column, 3)
}

test "a tuck goes a notch deeper, and under a rival page" {
  expect after_slide("y1 w3 w1", 0, :tuck) == "w3 y2 w1"
}

test "a withdrawal comes a notch out, and over a rival page" {
  expect after_slide("w1 y3 w2", 1, :withdraw) == "y2 w1 w2"
  expect after_slide("w3 y2 w2", 1, :withdraw) == "y1 w3 w2"
}

test "a page stays in its row beside one of its own book" {
  expect after_slide("y1 y3 w1", 0, :tuck) == "y2 y3 w1"
  expect after_slide("y1 y3 w1", 1, :withdraw) == "y1 y2 w1"
}

test "a page stays in its row at either end of the column" {
  expect after_slide("y2 w1 w1", 0, :withdraw) == "y1 w1 w1"
  expect column_of("y1 w1").landing(19, :tuck) == 19
}

test "a page can't slide past the first notch or the last" {
  column = column_of("y1 w3")
  expect column.can_slide(0, :tuck) and not column.can_slide(0, :withdraw)
  expect column.can_slide(1, :withdraw) and not column.can_slide(1, :tuck)
}
