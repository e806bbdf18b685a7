import ./sketch { column_of, sketch_of }

fn grips(column: Column) -> List<Int> { contacts(column).map(contact => contact.grip) }

test "grip is the overlap times the pages above, and only between rivals" {
  expect grips(column_of("y1 w1 w2 y3 w3")) == [1 * 1, 4 * 3, 5 * 4]
  expect grips(column_of("y3")).is_empty()
}

test "a clamp adds ten to the weight on the contacts between its jaws" {
  sketch = "y1 w1 y1 w1 y1 w1 y1"
  expect grips(column_of(sketch, yellow_clamp: 1)) == [1, 12, 13, 14, 5, 6]
  expect grips(column_of(sketch, yellow_clamp: 1, white_clamp: 3)) == [1, 12, 13, 24, 15, 16]
}

test "a bundle is held from both sides, and bears the glue of each of its pages" {
  found = bundles(column_of("y1 w1 w2 y3 w3"), 10)
  expect found.map(bundle => (bundle.size(), bundle.held, bundle.bears))
    == [(1, 1, 10), (2, 13, 20), (1, 32, 10), (16, 20, 160)]
}

test "a bundle that's held exactly as tightly as it can bear stays in its book" {
  column = column_of("y1 w1 w2 y3 w3")
  expect sketch_of(pulled(column, 32), 5) == "y1 w1 w2 y3 w3"
  expect sketch_of(pulled(column, 31), 5) == "y1 w1 w2 w1 w3"
}

test "a pull tears both books at once" {
  // The white pair is held by 5 + 15, and the yellow page under it by 15 + 12.
  column = column_of("y3 w3 w3 y3 w1")
  expect (loss(column, 9, :white), loss(column, 9, :yellow)) == (2, 1)
  expect sketch_of(pulled(column, 9), 5) == "y3 y1 y1 w1 w1"
}
