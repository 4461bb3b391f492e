// What multiplying every entry by one factor does to a determinant and to a solution.

import ../factored { is_multiple }
import ../fractions { Solution }
import ../matrix { Matrix }
import ../meaning {
  Pencil, Table, alternated, determinant, entry, expansion, minor, product_entry, side_entry,
}
import ../right_side { RightSide }
import ./cramer

pub proof fn keeps_zero(matrix: Matrix, factor: Int, rest: Matrix) {
  require is_multiple(matrix, factor, rest)
  claim (determinant(matrix) == 0) == (determinant(rest) == 0)

  all = range_list(0, matrix.rows.size)
  minor_scales(matrix, factor, rest, all, all)
}

spec fn raised(factor: Int, exponent: Int) -> Int {
  decreases max(exponent, 0)
  claim if factor > 0 { result > 0 }

  if exponent <= 0 { 1 } else { factor * raised(factor, exponent - 1) }
}

proof fn entry_scales(matrix: Matrix, factor: Int, rest: Matrix, row: Int, column: Int) {
  require is_multiple(matrix, factor, rest)
  claim entry(matrix, row, column) == factor * entry(rest, row, column)
}

proof fn minor_scales(matrix: Matrix, factor: Int, rest: Matrix, rows: [Int], columns: [Int]) {
  require is_multiple(matrix, factor, rest)
  decreases (rows.size, columns.size + 1)
  claim minor(Pencil.of(matrix), rows, columns, 0)
    == raised(factor, rows.size) * minor(Pencil.of(rest), rows, columns, 0)

  if rows.size > 0 {
    expansion_scales(matrix, factor, rest, rows, columns, columns.size)
  }
}

proof fn expansion_scales(
  matrix: Matrix,
  factor: Int,
  rest: Matrix,
  rows: [Int],
  columns: [Int],
  count: Int,
) {
  require is_multiple(matrix, factor, rest), rows.size > 0, 0 <= count <= columns.size
  decreases (rows.size, count)
  claim expansion(Pencil.of(matrix), rows, columns, 0, count)
    == raised(factor, rows.size) * expansion(Pencil.of(rest), rows, columns, 0, count)

  if count == 0 { return }
  at = count - 1
  expansion_scales(matrix, factor, rest, rows, columns, at)
  minor_scales(matrix, factor, rest, rows[1..], columns.without(at))

  // The last term's entry has the one factor that its minor lacks.
  entry_scales(matrix, factor, rest, rows[0], columns[at])
}

pub proof fn divides_the_solution(
  solution: Solution,
  of_rest: Solution,
  matrix: Matrix,
  factor: Int,
  rest: Matrix,
  side: RightSide,
) {
  spec found = Table.of(solution.numerators, solution.denominator)
  spec earlier = Table.of(of_rest.numerators, of_rest.denominator)

  require is_multiple(matrix, factor, rest), side.rows.size == matrix.rows.size
  require determinant(matrix) != 0, earlier.solves(rest, side)
  require solution.equals(of_rest.numerators, earlier.denominator * factor)

  claim found.is_the_solution(matrix, side)

  size = matrix.rows.size
  prove every row in 0..size {
    every column in 0..side.column_count {
      product_entry(matrix, found, row, column, size)
        == found.denominator * side_entry(side, row, column)
    }
  } by {
    products_agree(found, earlier, matrix, factor, rest, row, column, size)
    cramer.cancels(
      product_entry(matrix, found, row, column, size),
      found.denominator * side_entry(side, row, column),
      earlier.denominator,
    )
  }

  cramer.is_the_only_one(solution, matrix, side)
}

proof fn products_agree(
  found: Table,
  earlier: Table,
  matrix: Matrix,
  factor: Int,
  rest: Matrix,
  row: Int,
  column: Int,
  count: Int,
) {
  require is_multiple(matrix, factor, rest), count >= 0
  require every at in 0..count {
    found.numerator(at, column) * (earlier.denominator * factor)
      == earlier.numerator(at, column) * found.denominator
  }

  decreases count
  claim product_entry(matrix, found, row, column, count) * earlier.denominator
    == product_entry(rest, earlier, row, column, count) * found.denominator

  if count == 0 { return }
  products_agree(found, earlier, matrix, factor, rest, row, column, count - 1)
  entry_scales(matrix, factor, rest, row, count - 1)
}
