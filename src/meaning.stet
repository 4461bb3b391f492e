// What the answers are, for claims to refer to: determinants, defined by expansion along a row, and
// solutions.

import ./integer { Integer }
import ./matrix { Matrix }
import ./right_side { RightSide }

pub spec fn determinant(matrix: Matrix) -> Int { coefficient_of(Pencil.of(matrix), 0) }

// The coefficient of x^degree in det(xI - A).
pub spec fn coefficient(matrix: Matrix, degree: Int) -> Int {
  coefficient_of(Pencil.characteristic(matrix), degree)
}

// Numbers of any size.
pub spec data Numbers { values: List<Int> }

// All the coefficients, lowest first.
pub spec fn coefficients(matrix: Matrix) -> [Int] {
  range_list(0, matrix.rows.size + 1).map(degree => coefficient(matrix, degree))
}

// Rows of numerators of any size, over one denominator.
pub spec data Table { numerators: List<List<Int>>, denominator: Int }

pub spec fn Table.of(rows: [List<Integer>], denominator: Integer) -> Table {
  Table { numerators: rows.map(row => row.map(n => n.value())), denominator: denominator.value() }
}

pub spec fn Table.numerator(self, row: Int, column: Int) -> Int {
  if 0 <= row < @numerators.size and 0 <= column < @numerators[row].size {
    @numerators[row][column]
  } else {
    0
  }
}

// Whether it's shaped like B, and A times its numerators is its denominator times B.
pub spec fn Table.solves(self, matrix: Matrix, side: RightSide) -> Bool {
  @numerators.size == side.rows.size
    and (every row in @numerators { row.size == side.column_count })
    and every row in 0..matrix.rows.size {
      every column in 0..side.column_count {
        product_entry(matrix, self, row, column, matrix.rows.size)
          == @denominator * side_entry(side, row, column)
      }
    }
}

// Whether it does so with the least positive denominator that any table can.
pub spec fn Table.is_the_solution(self, matrix: Matrix, side: RightSide) -> Bool {
  @solves(matrix, side) and @denominator > 0 and every other: Table {
    if other.solves(matrix, side) and other.denominator > 0 { @denominator <= other.denominator }
  }
}

// The first `count` terms of an entry of A times the numerators.
pub spec fn product_entry(matrix: Matrix, found: Table, row: Int, column: Int, count: Int) -> Int {
  decreases max(count, 0)

  if count <= 0 { return 0 }
  product_entry(matrix, found, row, column, count - 1)
    + entry(matrix, row, count - 1) * found.numerator(count - 1, column)
}

// The determinant of A with the unknown's column replaced by this one of B's.
pub spec fn numerator(matrix: Matrix, side: RightSide, unknown: Int, column: Int) -> Int {
  coefficient_of(Pencil.replaced(matrix, side, unknown, column), 0)
}

// All the numerators, row after row, and then the determinant.
pub spec fn numbers_of_system(matrix: Matrix, side: RightSide) -> [Int] {
  range_list(0, matrix.rows.size * side.column_count).map(
    at => numerator(matrix, side, at / max(side.column_count, 1), at % max(side.column_count, 1))
  ) + [determinant(matrix)]
}

pub proof fn place_of_numerator(matrix: Matrix, side: RightSide, unknown: Int, column: Int) {
  spec at = unknown * side.column_count + column

  require 0 <= unknown < matrix.rows.size, 0 <= column < side.column_count

  claim 0 <= at < matrix.rows.size * side.column_count
    and numbers_of_system(matrix, side)[at] == numerator(matrix, side, unknown, column)
}

// A or xI - A, or the transpose of one. Each entry is a constant plus a slope times x.
pub spec data Pencil {
  matrix: Matrix,
  is_characteristic: Bool,
  is_transposed: Bool,
  replacement: Replacement? = none,
}

// A column of B, in the place of the unknown's column of A.
pub spec data Replacement { side: RightSide, unknown: Int, column: Int }

pub spec fn Pencil.of(matrix: Matrix) -> Pencil {
  Pencil { matrix, is_characteristic: false, is_transposed: false }
}

pub spec fn Pencil.characteristic(matrix: Matrix) -> Pencil {
  Pencil { matrix, is_characteristic: true, is_transposed: false }
}

pub spec fn Pencil.replaced(matrix: Matrix, side: RightSide, unknown: Int, column: Int) -> Pencil {
  Pencil { ..Pencil.of(matrix), replacement: Replacement { side, unknown, column } }
}

pub spec fn Pencil.transposed(self) -> Pencil {
  Pencil { ..self, is_transposed: not @is_transposed }
}

pub spec fn Pencil.size(self) -> Int { @matrix.rows.size }

pub spec fn Pencil.constant(self, row: Int, column: Int) -> Int {
  n = if @is_transposed { @entry(column, row) } else { @entry(row, column) }
  if @is_characteristic { -n } else { n }
}

spec fn Pencil.entry(self, row: Int, column: Int) -> Int {
  if @replacement is some(replacement) and replacement.unknown == column {
    side_entry(replacement.side, row, replacement.column)
  } else {
    entry(@matrix, row, column)
  }
}

pub spec fn Pencil.slope(self, row: Int, column: Int) -> Int {
  Int(@is_characteristic and row == column)
}

pub spec fn entry(matrix: Matrix, row: Int, column: Int) -> Int {
  if 0 <= row < matrix.rows.size and 0 <= column < matrix.rows[row].size {
    matrix.rows[row][column].value()
  } else {
    0
  }
}

pub spec fn side_entry(side: RightSide, row: Int, column: Int) -> Int {
  if 0 <= row < side.rows.size and 0 <= column < side.rows[row].size {
    side.rows[row][column].value()
  } else {
    0
  }
}

// The coefficient of x^degree in the pencil's determinant.
pub spec fn coefficient_of(pencil: Pencil, degree: Int) -> Int {
  minor(pencil, range_list(0, pencil.size()), range_list(0, pencil.size()), degree)
}

// The same for the determinant of just these rows and columns.
pub spec fn minor(pencil: Pencil, rows: [Int], columns: [Int], degree: Int) -> Int {
  decreases (rows.size, columns.size + 1)

  if rows.size == 0 {
    Int(degree == 0)
  } else {
    expansion(pencil, rows, columns, degree, columns.size)
  }
}

// The first `count` terms of the expansion along the first row.
pub spec fn expansion(pencil: Pencil, rows: [Int], columns: [Int], degree: Int, count: Int) -> Int {
  require rows.size > 0, 0 <= count <= columns.size
  decreases (rows.size, count)

  if count == 0 { return 0 }
  at = count - 1
  term = pencil.constant(rows[0], columns[at]) * minor(
    pencil,
    rows[1..],
    columns.without(at),
    degree,
  ) + pencil.slope(rows[0], columns[at]) * minor(pencil, rows[1..], columns.without(at), degree - 1)
  expansion(pencil, rows, columns, degree, at) + alternated(at, term)
}

pub spec fn alternated(at: Int, term: Int) -> Int {
  if at % 2 == 0 { term } else { -term }
}

// A check on the definitions, against the formulas that everyone knows.
pub proof fn two_by_two(matrix: Matrix) {
  require matrix.rows.size == 2

  spec a = entry(matrix, 0, 0)
  spec b = entry(matrix, 0, 1)
  spec c = entry(matrix, 1, 0)
  spec d = entry(matrix, 1, 1)
  claim determinant(matrix) == a * d - b * c
  claim coefficient(matrix, 2) == 1 and coefficient(matrix, 1) == -(a + d)
  claim coefficient(matrix, 0) == a * d - b * c

  expand_two(Pencil.of(matrix), 0)
  expand_two(Pencil.characteristic(matrix), 0)
  expand_two(Pencil.characteristic(matrix), 1)
  expand_two(Pencil.characteristic(matrix), 2)
}

proof fn expand_two(pencil: Pencil, degree: Int) {
  claim minor(pencil, [0, 1], [0, 1], degree)
    == pencil.constant(0, 0) * single(pencil, 1, degree)
      + pencil.slope(0, 0) * single(pencil, 1, degree - 1)
      - pencil.constant(0, 1) * single(pencil, 0, degree)

  prove every column in 0..2 {
    every d in degree - 1..degree + 1 {
      minor(pencil, [1], [column], d) == single(pencil, column, d)
    }
  }
}

spec fn single(pencil: Pencil, column: Int, degree: Int) -> Int {
  if degree == 0 {
    pencil.constant(1, column)
  } else if degree == 1 {
    pencil.slope(1, column)
  } else {
    0
  }
}
