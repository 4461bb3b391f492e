fn integers(rows: List<List<Int>>) -> List<List<Integer>> { rows.map(row => row.map(Integer.of)) }

test "a right-hand side keeps its entries, and may have any number of columns" {
  (rows, column_count): (List<List<Int>>, Size) =
    each(([[1, 2, 3], [4, 5, 6]], 3), ([[], []], 0), ([], 0))
  expect RightSide.of(integers(rows), rows.size) == RightSide { rows: integers(rows), column_count }
}

test "a column and the identity are the same as their rows" {
  expect RightSide.of_column([7, -8].map(Integer.of), 2) == RightSide.of(integers([[7], [-8]]), 2)
  expect RightSide.of_column([], 0) == RightSide.of([], 0)
  expect RightSide.identity(2) == RightSide.of(integers([[1, 0], [0, 1]]), 2)
}

test "the number of rows is checked before their lengths" {
  rows = integers([[1, 2], [3, 4], [5], []])
  expect RightSide.of(rows, 3) fails WrongRowCount { row_count: 4, matrix_size: 3 }
  expect RightSide.of(rows, 4) fails UnequalRows { row: 2, row_size: 1, first_row_size: 2 }
  expect RightSide.of(integers([[], [1]]), 2) fails UnequalRows {
    row: 1,
    row_size: 1,
    first_row_size: 0,
  }

  expect RightSide.of_column([], 1) fails WrongRowCount { row_count: 0, matrix_size: 1 }
}

test "a refusal says what's wrong, with the sizes" {
  expect WrongRowCount { row_count: 1, matrix_size: 2 }.text()
    == "the right-hand side has 1 row, but the matrix has 2"
  expect UnequalRows { row: 1, row_size: 1, first_row_size: 2 }.text()
    == "the right-hand side's rows differ in length: row 0 has 2 entries, but row 1 has 1"
}
