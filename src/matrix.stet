import ./integer { Integer }

// A square matrix of integers, which may have no rows.
pub type Matrix { pub readonly rows: List<List<Integer>> }
  claim every row in @rows { row.size == @rows.size }

// The first row that's too long or too short, counting from 0.
pub data NotSquare { row: Int, row_size: Int, row_count: Int }

pub NotSquare is Shown {
  fn text(self) -> Text {
    "the matrix isn't square: it has {@row_count.with_noun("row", "rows")}, and row {@row} has "
      + @row_size.with_noun("entry", "entries")
  }
}

pub fn Matrix.of(take rows: List<List<Integer>>) -> Matrix fails NotSquare {
  claim fails == (old rows).any(row => row.size != (old rows).size)
  claim if succeeds { result.rows == old rows }

  if rows.find_where(row => row.size != rows.size) is some(at) {
    fail NotSquare { row: at, row_size: rows[at].size, row_count: rows.size }
  }

  Matrix { rows }
}

pub fn Matrix.of_ints(rows: List<List<Int>>) -> Matrix fails NotSquare {
  claim fails == rows.any(row => row.size != rows.size)
  claim if succeeds {
    result.rows.size == rows.size and every i in 0..rows.size {
      every j in 0..rows.size { result.rows[i][j].value() == rows[i][j] }
    }
  }

  Matrix.of(rows.map(row => row.map(Integer.of)))
}

internal fn Matrix.filled_by(size: Size, entry_at: fn(Size, Size) -> Integer) -> Matrix {
  claim result.rows.size == size

  Matrix { rows: List.filled_by(size, i => List.filled_by(size, j => entry_at(i, j))) }
}

// The number of rows, which is also the number of columns.
pub fn Matrix.size(self) -> Size { @rows.size }
