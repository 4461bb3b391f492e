// Transposing doesn't change a determinant, so a bound on its rows holds for its columns too.
//
// Expanding along the first row and then down the first column gives a double sum, and the
// transpose gives the same sum in the other order.

import ../meaning { Pencil, alternated, expansion, minor }

pub proof fn keeps_minors(pencil: Pencil, rows: [Int], columns: [Int], degree: Int) {
  require rows.size == columns.size
  decreases (rows.size, rows.size + 1)
  claim minor(pencil, rows, columns, degree) == minor(pencil.transposed(), columns, rows, degree)

  if rows.size == 0 { return }
  prove rows.without(0) == rows[1..] and columns.without(0) == columns[1..]
  keeps_minors(pencil, rows[1..], columns[1..], degree)
  keeps_minors(pencil, rows[1..], columns[1..], degree - 1)
  expands_twice(pencil, rows, columns, degree, rows.size)
  expands_twice(pencil.transposed(), columns, rows, degree, rows.size)
  sums_swap(pencil, rows, columns, degree, rows.size - 1, rows.size - 1)
}

// The term for row i + 1 of the first column and column j + 1 of the first row.
spec fn term(pencil: Pencil, rows: [Int], columns: [Int], degree: Int, i: Int, j: Int) -> Int {
  require 0 <= i < rows.size - 1, 0 <= j < columns.size - 1

  (a, b) = (pencil.constant(rows[0], columns[j + 1]), pencil.slope(rows[0], columns[j + 1]))
  (c, d) = (pencil.constant(rows[i + 1], columns[0]), pencil.slope(rows[i + 1], columns[0]))
  (other_rows, other_columns) = (rows[1..].without(i), columns[1..].without(j))
  alternated(
    i + j + 1,
    a * c * minor(pencil, other_rows, other_columns, degree)
      + (a * d + b * c) * minor(pencil, other_rows, other_columns, degree - 1)
      + b * d * minor(pencil, other_rows, other_columns, degree - 2),
  )
}

// The sum of the terms for one j, and each i below `height`.
spec fn strip(
  pencil: Pencil,
  rows: [Int],
  columns: [Int],
  degree: Int,
  height: Int,
  j: Int,
) -> Int {
  require 0 <= height < rows.size, 0 <= j < columns.size - 1
  decreases height

  if height == 0 { return 0 }
  strip(pencil, rows, columns, degree, height - 1, j)
    + term(pencil, rows, columns, degree, height - 1, j)
}

// The sum of the strips for each j below `width`.
spec fn block(
  pencil: Pencil,
  rows: [Int],
  columns: [Int],
  degree: Int,
  height: Int,
  width: Int,
) -> Int {
  require 0 <= height < rows.size, 0 <= width < columns.size
  decreases width

  if width == 0 { return 0 }
  block(pencil, rows, columns, degree, height, width - 1)
    + strip(pencil, rows, columns, degree, height, width - 1)
}

proof fn expands_twice(pencil: Pencil, rows: [Int], columns: [Int], degree: Int, count: Int) {
  require rows.size == columns.size, 1 <= count <= rows.size
  decreases (rows.size, count)
  claim expansion(pencil, rows, columns, degree, count)
    == expansion(pencil, rows, columns, degree, 1)
      + block(pencil, rows, columns, degree, rows.size - 1, count - 1)

  if count == 1 { return }
  expands_twice(pencil, rows, columns, degree, count - 1)
  keeps_minors(pencil, rows[1..], columns.without(count - 1), degree)
  keeps_minors(pencil, rows[1..], columns.without(count - 1), degree - 1)
  strip_is_expansion(pencil, rows, columns, degree, rows.size - 1, count - 2)
}

proof fn strip_is_expansion(
  pencil: Pencil,
  rows: [Int],
  columns: [Int],
  degree: Int,
  height: Int,
  j: Int,
) {
  require rows.size == columns.size, 0 <= height < rows.size, 0 <= j < columns.size - 1
  decreases (rows.size - 1, rows.size + 1 + height)

  spec others = columns.without(j + 1)
  claim strip(pencil, rows, columns, degree, height, j) == alternated(
    j + 1,
    pencil.constant(rows[0], columns[j + 1]) * expansion(
      pencil.transposed(),
      others,
      rows[1..],
      degree,
      height,
    )
      + pencil.slope(rows[0], columns[j + 1]) * expansion(
        pencil.transposed(),
        others,
        rows[1..],
        degree - 1,
        height,
      ),
  )

  if height == 0 { return }
  strip_is_expansion(pencil, rows, columns, degree, height - 1, j)
  prove others[0] == columns[0] and others[1..] == columns[1..].without(j)
  keeps_minors(pencil, rows[1..].without(height - 1), others[1..], degree)
  keeps_minors(pencil, rows[1..].without(height - 1), others[1..], degree - 1)
  keeps_minors(pencil, rows[1..].without(height - 1), others[1..], degree - 2)
}

proof fn sums_swap(
  pencil: Pencil,
  rows: [Int],
  columns: [Int],
  degree: Int,
  height: Int,
  width: Int,
) {
  require rows.size == columns.size, 0 <= height < rows.size, 0 <= width < columns.size
  decreases (rows.size - 1, rows.size + 1 + height + width)
  claim block(pencil, rows, columns, degree, height, width)
    == block(pencil.transposed(), columns, rows, degree, width, height)

  if height == 0 and width == 0 { return }
  if height > 0 { sums_swap(pencil, rows, columns, degree, height - 1, width) }
  if width > 0 { sums_swap(pencil, rows, columns, degree, height, width - 1) }
  if height > 0 and width > 0 {
    sums_swap(pencil, rows, columns, degree, height - 1, width - 1)
    (other_rows, other_columns) = (rows[1..].without(height - 1), columns[1..].without(width - 1))
    keeps_minors(pencil, other_rows, other_columns, degree)
    keeps_minors(pencil, other_rows, other_columns, degree - 1)
    keeps_minors(pencil, other_rows, other_columns, degree - 2)
  }
}
