// Bounds on the size of an answer.

part proofs/bound

import ./estimate { Estimate }
import ./integer { Integer }
import ./matrix { Matrix }
import ./meaning { Pencil, coefficient_of }
import ./proofs/hadamard { squared_length, squared_volume }
import ./proofs/transpose
import ./right_side { RightSide }

// Hadamard's inequality: a determinant's size is at most the product of the lengths of its rows.
pub fn of_determinant(matrix: Matrix) -> Estimate {
  claim meaning.determinant(matrix).abs() <= result.value()

  product_of_lengths(matrix, false)
}

// No coefficient of det(xI - A) is larger than Hadamard's bound for A with each entry of its
// diagonal moved 1 further from zero.
pub fn of_coefficients(matrix: Matrix) -> Estimate {
  claim every degree: Int { meaning.coefficient(matrix, degree).abs() <= result.value() }

  product_of_lengths(matrix, true)
}

// Covers the determinant and every numerator over it. By Cramer's rule, a numerator is the
// determinant of A with one column replaced by one of B's.
pub fn of_solution(matrix: Matrix, side: RightSide) -> Estimate {
  require side.rows.size == matrix.size()
  claim meaning.determinant(matrix).abs() <= result.value()
  claim covers_numerators(result.value(), matrix, side)

  larger(of_determinant(matrix), of_numerators(matrix, side))
}

pub spec fn covers_numerators(bound: Int, matrix: Matrix, side: RightSide) -> Bool {
  every unknown in 0..matrix.rows.size {
    every column in 0..side.column_count {
      meaning.numerator(matrix, side, unknown, column).abs() <= bound
    }
  }
}

// Hadamard's bound, for whichever replacement would lengthen the rows or the columns most.
fn of_numerators(matrix: Matrix, side: RightSide) -> Estimate {
  require side.rows.size == matrix.size()
  claim covers_numerators(result.value(), matrix, side)

  if side.column_count == 0 or matrix.size() == 0 { return Estimate.exactly(0) }

  Lengths { by_row, by_column } = lengths_of(matrix, false)
  of_rows = with_longer_rows(proof_only(matrix), side, by_row)
  of_columns = with_longest_column(proof_only(matrix), side, by_column)
  if of_columns.is_less_than(of_rows) { of_columns } else { of_rows }
}

// Each row gains the largest entry of B's.
fn with_longer_rows(matrix: ProofOnly<Matrix>, side: RightSide, by_row: [Estimate]) -> Estimate {
  proved require side.rows.size == matrix.rows.size, by_row.size == matrix.rows.size
  proved require cover_rows(by_row, Pencil.of(matrix))
  claim covers_numerators(result.value(), matrix, side)

  longer = List.filled_by(by_row.size, i => by_row[i].plus(largest_square(side.rows[i])))
  root = product(longer).square_root()
  prove every unknown in 0..matrix.rows.size {
    every column in 0..side.column_count {
      meaning.numerator(matrix, side, unknown, column).abs() <= root.value()
    }
  } by {
    pencil = Pencil.replaced(matrix, side, unknown, column)
    prove every row in 0..longer.size {
      longer[row].value() >= squared_length(pencil, row, pencil.size())
    } by {
      row_grows(matrix, side, unknown, column, row, pencil.size())
    }

    root_is_a_bound(pencil, longer, root.value(), 0)
  }

  root
}

// B's longest column takes the place of A's shortest.
fn with_longest_column(
  matrix: ProofOnly<Matrix>,
  side: RightSide,
  take by_column: List<Estimate>,
) -> Estimate {
  spec lengths = old by_column
  proved require side.rows.size == matrix.rows.size,
    by_column.size == matrix.rows.size,
    by_column.size > 0
  proved require cover_rows(by_column, Pencil.of(matrix).transposed())
  claim covers_numerators(result.value(), matrix, side)

  (shortest, longest) = (position_of_least(by_column), longest_column(side))
  by_column[shortest] = longest
  root = product(by_column).square_root()
  prove every unknown in 0..matrix.rows.size {
    every column in 0..side.column_count {
      meaning.numerator(matrix, side, unknown, column).abs() <= root.value()
    }
  } by {
    least_gives_most(lengths, shortest, unknown, longest)
    columns_give_a_bound(matrix, side, unknown, column, lengths, longest, root.value())
  }

  root
}

fn largest_square(row: [Integer]) -> Estimate {
  claim every j in 0..row.size { result.value() >= row[j].value() * row[j].value() }

  var largest = Estimate.exactly(0)
  for entry in row { largest = larger(largest, squared_size(entry, false)) }
  largest
}

// Returns its squared length.
fn longest_column(side: RightSide) -> Estimate {
  claim every j in 0..side.column_count {
    result.value() >= squared_column(side, j, side.rows.size)
  }

  var longest = Estimate.exactly(0)
  for column in 0..side.column_count {
    var length = Estimate.exactly(0)
    for i, row in side.rows {
      invariant length.value() >= squared_column(side, column, i)

      length = length.plus(squared_size(row[column], false))
    }

    longest = larger(longest, length)
  }

  longest
}

fn position_of_least(lengths: [Estimate]) -> Size {
  require lengths.size > 0
  claim result < lengths.size
    and every length in lengths { lengths[result].value() <= length.value() }

  var least: Size = 0
  for at, length in lengths {
    if length.is_less_than(lengths[least]) { least = at }
  }

  least
}

fn larger(a: Estimate, b: Estimate) -> Estimate {
  claim result.value() == max(a.value(), b.value())

  if a.is_less_than(b) { b } else { a }
}

// Columns serve as well as rows, and this takes whichever give less. One long column, as in
// Cramer's rule, would otherwise be counted in every row.
fn product_of_lengths(matrix: Matrix, is_characteristic: Bool) -> Estimate {
  spec pencil = Pencil { matrix, is_characteristic, is_transposed: false }
  claim every degree: Int { coefficient_of(pencil, degree).abs() <= result.value() }

  Lengths { by_row, by_column } = lengths_of(matrix, is_characteristic)
  (of_rows, of_columns) = (product(by_row).square_root(), product(by_column).square_root())
  prove every degree: Int {
    coefficient_of(pencil, degree).abs() <= min(of_rows.value(), of_columns.value())
  } by {
    root_is_a_bound(pencil, by_row, of_rows.value(), degree)
    root_is_a_bound(pencil.transposed(), by_column, of_columns.value(), degree)
    transpose.keeps_minors(
      pencil,
      range_list(0, pencil.size()),
      range_list(0, pencil.size()),
      degree,
    )
  }

  if of_columns.is_less_than(of_rows) { of_columns } else { of_rows }
}

// Estimates of the squared lengths.
type Lengths { by_row: List<Estimate>, by_column: List<Estimate> }

spec fn Lengths.cover(self, matrix: Matrix, is_characteristic: Bool) -> Bool {
  pencil = Pencil { matrix, is_characteristic, is_transposed: false }
  @by_row.size == pencil.size()
    and cover_rows(@by_row, pencil)
    and @by_column.size == pencil.size()
    and cover_rows(@by_column, pencil.transposed())
}

inline fn lengths_of(matrix: Matrix, is_characteristic: Bool) -> Lengths {
  small_lengths(matrix, is_characteristic) else any_lengths(matrix, is_characteristic)
}

// Below this many rows and this size of entry, a squared length fits in an estimate's mantissa.
const small_limit = 1 << 20

// Adds up the squares exactly, or returns none if they might be too large for that.
fn small_lengths(matrix: Matrix, is_characteristic: Bool) -> Lengths? {
  spec pencil = Pencil { matrix, is_characteristic, is_transposed: false }
  claim if result is some(lengths) { lengths.cover(matrix, is_characteristic) }

  size = matrix.size()
  if size >= small_limit { return none }

  var by_row = List.filled(size, Estimate.exactly(0)), by_column = List.filled(size, 0)
  for i, row in matrix.rows {
    invariant every r in 0..i { by_row[r].value() >= squared_length(pencil, r, size) }
    invariant every c in 0..size { by_column[c] == squared_length(pencil.transposed(), c, i) }

    var of_row = 0
    for j, entry in row {
      // Each sum has the squares so far, apart from moving the diagonal, which waits for the row's
      // end.
      spec pending = if is_characteristic and i < j { 2 * row[i].value().abs() + 1 } else { 0 }

      invariant of_row + pending == squared_length(pencil, i, j)

      if not -small_limit < entry.capped < small_limit { return none }
      square = Int(entry.capped) * entry.capped
      of_row += square
      by_column[j] += square
    }

    // Moving the diagonal's entry away from zero adds this much to its square.
    moved = if is_characteristic { 2 * Int(row[i].capped.abs()) + 1 } else { 0 }
    by_column[i] += moved
    by_row[i] = Estimate.exactly(of_row + moved)
  }

  Lengths { by_row, by_column: by_column.map(Estimate.exactly) }
}

fn any_lengths(matrix: Matrix, is_characteristic: Bool) -> Lengths {
  spec pencil = Pencil { matrix, is_characteristic, is_transposed: false }
  claim result.cover(matrix, is_characteristic)

  size = matrix.size()
  var by_row = List.filled(size, Estimate.exactly(0))
  var by_column = List.filled(size, Estimate.exactly(0))
  for i, row in matrix.rows {
    // Each row that's done has an estimate that covers its squared length.
    invariant every r in 0..i { by_row[r].value() >= squared_length(pencil, r, size) }

    for j, entry in row {
      invariant by_row[i].value() >= squared_length(pencil, i, j)
      invariant every c in 0..size {
        by_column[c].value()
          >= squared_length(pencil.transposed(), c, if c < j { i + 1 } else { i })
      }

      square = squared_size(entry, is_characteristic and i == j)
      prove hadamard.reach(pencil, i, j) == entry.value().abs() + Int(is_characteristic and i == j)
      by_row[i] = by_row[i].plus(square)
      by_column[j] = by_column[j].plus(square)
    }
  }

  Lengths { by_row, by_column }
}

inline fn squared_size(entry: Integer, adds_one: Bool) -> Estimate {
  spec exact = entry.value().abs() + Int(adds_one)
  claim result.value() >= exact * exact

  var size = Estimate.of(entry)
  if adds_one { size = size.plus(Estimate.exactly(1)) }
  size.times(size)
}

fn product(factors: [Estimate]) -> Estimate {
  claim result.value() >= exact_product(factors)

  var total = Estimate.exactly(1)
  for factor in factors { total = total.times(factor) }

  total
}

spec fn exact_product(factors: [Estimate]) -> Int {
  claim result >= 0

  last = factors.last() else return 1
  exact_product(factors[..factors.size - 1]) * last.value()
}

spec fn cover_rows(lengths: [Estimate], pencil: Pencil) -> Bool {
  every row in 0..lengths.size {
    lengths[row].value() >= squared_length(pencil, row, pencil.size())
  }
}

proof fn product_covers_volume(pencil: Pencil, lengths: [Estimate]) {
  require cover_rows(lengths, pencil)
  decreases lengths.size
  claim exact_product(lengths) >= squared_volume(pencil, 0, lengths.size)

  if lengths.size == 0 { return }
  last = lengths.size - 1
  product_covers_volume(pencil, lengths[..last])
}

proof fn root_is_a_bound(pencil: Pencil, lengths: [Estimate], root: Int, degree: Int) {
  require lengths.size == pencil.size(), cover_rows(lengths, pencil)
  require root >= 0, root * root >= exact_product(lengths)
  claim coefficient_of(pencil, degree).abs() <= root

  product_covers_volume(pencil, lengths)
  hadamard.inequality(pencil, degree)
}
