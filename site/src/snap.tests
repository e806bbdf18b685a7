import ./sketch { column_of, sketch_of }

test "a snap takes the highest grip, and the lowest in the column of equal ones" {
  expect tightest_row(column_of("y3 w3 w1 y1 w1")) == 1
  expect tightest_row(column_of("y3 w2 w1 y1 w1")) == 4
  expect tightest_row(column_of("y1 w1 y1 w1 y1 w1", yellow_clamp: 0)) == 3
  expect tightest_row(column_of("y3")) is none
}

test "the two pages trade books where they lie, and go to the first depth" {
  expect sketch_of(traded(column_of("w2 y3 w2 y3 y1"), 2), 5) == "w2 w1 y1 y3 y1"
}
