test "a matrix keeps its entries" {
  matrix = Matrix.of_ints([[1, -2], [0, 4]])
  expect matrix.size() == 2
  expect matrix.rows[0][1] == Integer.of(-2)
  expect Matrix.of_ints([]).size() == 0
}

test "rows of the wrong length are refused" {
  expect Matrix.of_ints([[1, 2], [3]]) fails NotSquare { row: 1, row_size: 1, row_count: 2 }
  expect Matrix.of_ints([[1, 2]]) fails NotSquare { row: 0, row_size: 2, row_count: 1 }
  expect Matrix.of_ints([[]]) fails NotSquare { row: 0, row_size: 0, row_count: 1 }
  expect NotSquare { row: 1, row_size: 1, row_count: 2 }.text()
    == "the matrix isn't square: it has 2 rows, and row 1 has 1 entry"
}
