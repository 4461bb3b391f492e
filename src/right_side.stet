// The B of a system A X = B.

import ./integer { Integer }

// Rows of equal length. With no rows, it has no columns.
pub type RightSide { pub readonly rows: List<List<Integer>>, pub readonly column_count: Size }
  claim every row in @rows { row.size == @column_count }

// The right-hand side has `row_count` rows, and the matrix has `matrix_size`.
pub data WrongRowCount { row_count: Int, matrix_size: Int }

pub WrongRowCount is Shown {
  fn text(self) -> Text {
    "the right-hand side has {@row_count.with_noun("row", "rows")}, but the matrix has "
      + "{@matrix_size}"
  }
}

// The first row of the right-hand side whose length isn't that of row 0.
pub data UnequalRows { row: Int, row_size: Int, first_row_size: Int }

pub UnequalRows is Shown {
  fn text(self) -> Text {
    "the right-hand side's rows differ in length: row 0 has "
      + "{@first_row_size.with_noun("entry", "entries")}, but row {@row} has {@row_size}"
  }
}

pub spec fn are_equally_long<T: Exact>(rows: [List<T>]) -> Bool {
  every row in rows { row.size == rows[0].size }
}

pub fn RightSide.of(take rows: List<List<Integer>>, matrix_size: Size) -> RightSide
    fails WrongRowCount | UnequalRows {
  claim (fails WrongRowCount) == ((old rows).size != matrix_size)
  claim (fails UnequalRows) == ((old rows).size == matrix_size and not are_equally_long(old rows))
  claim if succeeds { result.rows == old rows }

  if rows.size != matrix_size { fail WrongRowCount { row_count: rows.size, matrix_size } }

  column_count = rows.first()?.size else 0
  if rows.find_where(row => row.size != column_count) is some(at) {
    fail UnequalRows { row: at, row_size: rows[at].size, first_row_size: column_count }
  }

  RightSide { rows, column_count }
}

pub spec fn RightSide.is_column(self, column: [Integer]) -> Bool {
  @rows.size == column.size and every i in 0..column.size { @rows[i] == [column[i]] }
}

pub fn RightSide.of_column(column: [Integer], matrix_size: Size) -> RightSide fails WrongRowCount {
  claim fails == (column.size != matrix_size)
  claim if succeeds { result.is_column(column) }

  if column.size != matrix_size { fail WrongRowCount { row_count: column.size, matrix_size } }
  RightSide { rows: column.map(entry => [entry]), column_count: min(column.size, 1) }
}

pub spec fn RightSide.is_identity(self, size: Int) -> Bool {
  @rows.size == size and @column_count == size and every i in 0..size {
    every j in 0..size { @rows[i][j].value() == Int(i == j) }
  }
}

pub fn RightSide.identity(size: Size) -> RightSide {
  claim result.is_identity(size)

  RightSide {
    rows: List.filled_by(size, i => List.filled_by(size, j => Integer.of(Int(i == j)))),
    column_count: size,
  }
}
