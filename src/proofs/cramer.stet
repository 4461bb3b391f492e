// Cramer's rule: the numerators over the determinant solve the system, and nothing else does.
//
// The lemmas on determinants are about rows, so A's columns are taken as the rows of its transpose.

import ../fractions { Solution }
import ../integer { Integer }
import ../matrix { Matrix }
import ../meaning {
  Pencil, Table, alternated, determinant, entry, expansion, minor, numerator, product_entry,
  side_entry,
}
import ../modular { divides }
import ../right_side { RightSide }
import ./rows { Row, det, rows_in, swapped }
import ./transpose

pub spec fn are_numerators(found: [List<Integer>], matrix: Matrix, side: RightSide) -> Bool {
  found.size == matrix.rows.size and every i in 0..found.size {
    found[i].size == side.column_count
      and every j in 0..side.column_count { found[i][j].value() == numerator(matrix, side, i, j) }
  }
}

pub proof fn gives_the_solution(
  solution: Solution,
  whole: [List<Integer>],
  matrix: Matrix,
  side: RightSide,
) {
  spec found = Table.of(solution.numerators, solution.denominator)

  require side.rows.size == matrix.rows.size, determinant(matrix) != 0
  require are_numerators(whole, matrix, side), solution.equals(whole, determinant(matrix))

  claim found.is_the_solution(matrix, side)

  rule_solves(found, matrix, side)
  is_the_only_one(solution, matrix, side)
}

// A solution that's in its lowest terms has the least denominator.
pub proof fn is_the_only_one(solution: Solution, matrix: Matrix, side: RightSide) {
  spec found = Table.of(solution.numerators, solution.denominator)

  require side.rows.size == matrix.rows.size, determinant(matrix) != 0, found.solves(matrix, side)

  claim found.is_the_solution(matrix, side)

  solutions_follow_rule(found, matrix, side)
  prove every other: Table {
    if other.solves(matrix, side) and other.denominator > 0 {
      found.denominator <= other.denominator
    }
  } by {
    // Both solutions are the numerators over the determinant.
    solutions_follow_rule(other, matrix, side)
    prove every i in 0..solution.numerators.size {
      every j in 0..solution.numerators[i].size {
        divides(found.denominator, other.denominator * solution.numerators[i][j].value())
      }
    } by {
      ratios_agree(
        found.numerator(i, j),
        found.denominator,
        other.numerator(i, j),
        other.denominator,
        numerator(matrix, side, i, j),
        determinant(matrix),
      )
    }

    fractions.lowest_is_least(solution.numerators, found.denominator, other.denominator)
  }
}

// If a / b and c / d both equal e / f, then d times a / b is whole.
proof fn ratios_agree(a: Int, b: Int, c: Int, d: Int, e: Int, f: Int) {
  require b > 0, f != 0, a * f == e * b, c * f == e * d
  claim divides(b, d * a)
}

// Whether each entry equals that of the numerators over the determinant.
spec fn follows_rule(found: Table, matrix: Matrix, side: RightSide) -> Bool {
  every unknown in 0..matrix.rows.size {
    every column in 0..side.column_count {
      found.numerator(unknown, column) * determinant(matrix)
        == numerator(matrix, side, unknown, column) * found.denominator
    }
  }
}

proof fn rule_solves(found: Table, matrix: Matrix, side: RightSide) {
  require determinant(matrix) != 0, follows_rule(found, matrix, side)
  require found.numerators.size == side.rows.size,
    every row in found.numerators { row.size == side.column_count }
  claim found.solves(matrix, side)

  size = matrix.rows.size
  prove every row in 0..size {
    every column in 0..side.column_count {
      product_entry(matrix, found, row, column, size)
        == found.denominator * side_entry(side, row, column)
    }
  } by {
    product_scales(found, matrix, side, row, column, size)
    numerators_solve(matrix, side, row, column)
    cancels(
      product_entry(matrix, found, row, column, size),
      found.denominator * side_entry(side, row, column),
      determinant(matrix),
    )
  }
}

proof fn solutions_follow_rule(found: Table, matrix: Matrix, side: RightSide) {
  require found.solves(matrix, side)
  claim follows_rule(found, matrix, side)

  prove every unknown in 0..matrix.rows.size {
    every column in 0..side.column_count {
      found.numerator(unknown, column) * determinant(matrix)
        == numerator(matrix, side, unknown, column) * found.denominator
    }
  } by {
    entry_follows_rule(found, matrix, side, unknown, column)
  }
}

pub proof fn cancels(a: Int, b: Int, factor: Int) {
  require factor != 0, a * factor == b * factor
  claim a == b
}

spec fn columns_of(matrix: Matrix) -> [Row] {
  rows_in(Pencil.of(matrix).transposed(), range_list(0, matrix.rows.size), matrix.rows.size)
}

spec fn side_column(side: RightSide, column: Int, size: Int) -> Row {
  range_list(0, size).map(row => side_entry(side, row, column))
}

proof fn determinant_by_columns(matrix: Matrix) {
  claim determinant(matrix) == det(columns_of(matrix), 0)

  rows.det_is_minor(
    Pencil.of(matrix).transposed(),
    range_list(0, matrix.rows.size),
    0,
    matrix.rows.size,
  )
}

proof fn numerator_by_columns(matrix: Matrix, side: RightSide, unknown: Int, column: Int) {
  spec size = matrix.rows.size
  spec replaced = columns_of(matrix).with_item_at(unknown, side_column(side, column, size))

  require 0 <= unknown < size

  claim numerator(matrix, side, unknown, column) == det(replaced, 0)

  pencil = Pencil.replaced(matrix, side, unknown, column).transposed()
  rows.det_is_minor(pencil, range_list(0, size), 0, size)
  prove every at in 0..size {
    rows_in(pencil, range_list(0, size), size)[at] == replaced[at]
  }
}

proof fn repeated_row(square: [Row], i: Int, j: Int) {
  require 0 <= i < j < square.size, square[i] == square[j]
  claim det(square, 0) == 0

  rows.swap_negates(square, 0, i, j)
}

// The first `count` terms of an entry of A times the numerators of Cramer's rule.
spec fn rule_product(matrix: Matrix, side: RightSide, row: Int, column: Int, count: Int) -> Int {
  decreases max(count, 0)

  if count <= 0 { return 0 }
  rule_product(matrix, side, row, column, count - 1)
    + entry(matrix, row, count - 1) * numerator(matrix, side, count - 1, column)
}

proof fn product_scales(
  found: Table,
  matrix: Matrix,
  side: RightSide,
  row: Int,
  column: Int,
  count: Int,
) {
  require follows_rule(found, matrix, side),
    0 <= column < side.column_count,
    0 <= count <= matrix.rows.size
  decreases count
  claim product_entry(matrix, found, row, column, count) * determinant(matrix)
    == rule_product(matrix, side, row, column, count) * found.denominator

  if count == 0 { return }
  product_scales(found, matrix, side, row, column, count - 1)
}

// A with one of B's columns after its last.
spec fn augmented(matrix: Matrix, side: RightSide, column: Int) -> Pencil {
  Pencil.replaced(matrix, side, matrix.rows.size, column)
}

// With one of its rows repeated on top, the augmented matrix is a square whose determinant is zero.
// Expanding along that row gives the row's equation.
proof fn numerators_solve(matrix: Matrix, side: RightSide, row: Int, column: Int) {
  spec size = matrix.rows.size

  require 0 <= row < size

  claim rule_product(matrix, side, row, column, size)
    == determinant(matrix) * side_entry(side, row, column)

  (pencil, picks, all) =
    (augmented(matrix, side, column), [row] + range_list(0, size), range_list(0, size + 1))
  rows.det_is_minor(pencil, picks, 0, size + 1)
  transpose.keeps_minors(pencil, picks, all, 0)
  repeated_row(rows_in(pencil, picks, size + 1), 0, row + 1)

  // The whole expansion is zero. Its last term has B's entry, and the others have A's.
  prove expansion(pencil, picks, all, 0, size + 1) == 0

  expansion_is_product(matrix, side, row, column, size)
  without_last_column(matrix, side, column)
  prove expansion(pencil, picks, all, 0, size + 1)
    == expansion(pencil, picks, all, 0, size)
      + alternated(size, side_entry(side, row, column) * determinant(matrix))
}

proof fn without_last_column(matrix: Matrix, side: RightSide, column: Int) {
  spec all = range_list(0, matrix.rows.size)
  claim minor(augmented(matrix, side, column), all, all, 0) == determinant(matrix)

  pencil = augmented(matrix, side, column).transposed()
  rows.det_is_minor(pencil, all, 0, all.size)
  determinant_by_columns(matrix)
  prove rows_in(pencil, all, all.size) == columns_of(matrix)
}

proof fn without_a_column(matrix: Matrix, side: RightSide, unknown: Int, column: Int) {
  spec size = matrix.rows.size
  spec others = range_list(0, size + 1).without(unknown)

  require 0 <= unknown < size

  claim minor(augmented(matrix, side, column), range_list(0, size), others, 0)
    == alternated(size - 1 - unknown, numerator(matrix, side, unknown, column))

  pencil = augmented(matrix, side, column).transposed()
  last = side_column(side, column, size)
  moved = columns_of(matrix).without(unknown) + [last]
  rows.det_is_minor(pencil, others, 0, size)
  prove every at in 0..size { rows_in(pencil, others, size)[at] == moved[at] }

  moves_to_the_end(columns_of(matrix), unknown, last)
  numerator_by_columns(matrix, side, unknown, column)
}

proof fn moves_to_the_end(square: [Row], at: Int, row: Row) {
  require 0 <= at < square.size
  decreases square.size - at
  claim det(square.without(at) + [row], 0)
    == alternated(square.size - 1 - at, det(square.with_item_at(at, row), 0))

  if at == square.size - 1 { return }

  next = swapped(square, at, at + 1)
  moves_to_the_end(next, at + 1, row)
  rows.swap_negates(square.with_item_at(at, row), 0, at, at + 1)
}

proof fn expansion_is_product(matrix: Matrix, side: RightSide, row: Int, column: Int, count: Int) {
  spec size = matrix.rows.size
  spec picks = [row] + range_list(0, size)

  require 0 <= count <= size, size > 0
  decreases count

  claim expansion(augmented(matrix, side, column), picks, range_list(0, size + 1), 0, count)
    == alternated(size - 1, rule_product(matrix, side, row, column, count))

  if count == 0 { return }
  at = count - 1
  expansion_is_product(matrix, side, row, column, at)
  without_a_column(matrix, side, at, column)
}

// The sum of A's first `count` columns, each times its numerator.
spec fn combination(matrix: Matrix, found: Table, column: Int, count: Int) -> Row {
  range_list(0, matrix.rows.size).map(row => product_entry(matrix, found, row, column, count))
}

// In the unknown's place, every other column of the combination is a repeat, and adds nothing.
proof fn own_term_is_left(matrix: Matrix, found: Table, unknown: Int, column: Int, count: Int) {
  spec columns = columns_of(matrix)
  spec sum = combination(matrix, found, column, count)

  require 0 <= unknown < matrix.rows.size, 0 <= count <= matrix.rows.size
  decreases count

  claim det(columns.with_item_at(unknown, sum), 0)
    == if unknown < count { found.numerator(unknown, column) * det(columns, 0) } else { 0 }

  if count == 0 {
    rows.is_linear(columns, 0, unknown, sum, 0, 0, sum)
    return
  }

  at = count - 1
  own_term_is_left(matrix, found, unknown, column, at)
  before = columns.with_item_at(unknown, combination(matrix, found, column, at))
  rows.is_linear(before, 0, unknown, sum, 1, found.numerator(at, column), columns[at])
  if at == unknown {
    prove before.with_item_at(unknown, columns[at]) == columns
  } else {
    repeated_row(before.with_item_at(unknown, columns[at]), min(at, unknown), max(at, unknown))
  }
}

proof fn entry_follows_rule(
  found: Table,
  matrix: Matrix,
  side: RightSide,
  unknown: Int,
  column: Int,
) {
  require found.solves(matrix, side),
    0 <= unknown < matrix.rows.size,
    0 <= column < side.column_count
  claim found.numerator(unknown, column) * determinant(matrix)
    == numerator(matrix, side, unknown, column) * found.denominator

  size = matrix.rows.size
  sum = combination(matrix, found, column, size)
  replaced = columns_of(matrix).with_item_at(unknown, side_column(side, column, size))
  own_term_is_left(matrix, found, unknown, column, size)
  rows.is_linear(replaced, 0, unknown, sum, found.denominator, 0, sum)
  determinant_by_columns(matrix)
  numerator_by_columns(matrix, side, unknown, column)
}
