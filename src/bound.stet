// Bounds on the size of an answer.

import ./estimate { Estimate }
import ./matrix { Matrix }
import ./meaning { Pencil, coefficient_of }
import ./natural { Natural }
import ./proofs/hadamard { squared_length, squared_volume }
import ./proofs/transpose

// Hadamard's inequality: a determinant's size is at most the product of the lengths of its rows.
pub fn of_determinant(matrix: Matrix) -> Estimate {
  claim meaning.determinant(matrix).abs() <= result.value()

  product_of_lengths(matrix, false)
}

// No coefficient of det(xI - A) is larger than Hadamard's bound for A with each entry of its
// diagonal moved 1 further from zero.
pub fn of_coefficients(matrix: Matrix) -> Estimate {
  claim every degree: Int { meaning.coefficient(matrix, degree).abs() <= result.value() }

  product_of_lengths(matrix, true)
}

// Columns serve as well as rows, and this takes whichever give less. One long column, as in
// Cramer's rule, would otherwise be counted in every row.
fn product_of_lengths(matrix: Matrix, is_characteristic: Bool) -> Estimate {
  spec pencil = Pencil { matrix, is_characteristic, is_transposed: false }
  claim every degree: Int { coefficient_of(pencil, degree).abs() <= result.value() }

  size = matrix.size()
  var by_row = List.filled(size, Estimate.exactly(0))
  var by_column = List.filled(size, Estimate.exactly(0))
  for i, row in matrix.rows {
    // Each row that's done has an estimate that covers its squared length.
    invariant every r in 0..i { by_row[r].value() >= squared_length(pencil, r, size) }

    for j, entry in row {
      invariant by_row[i].value() >= squared_length(pencil, i, j)
      invariant every c in 0..size {
        by_column[c].value()
          >= squared_length(pencil.transposed(), c, if c < j { i + 1 } else { i })
      }

      square = squared_size(entry.magnitude, is_characteristic and i == j)
      prove hadamard.reach(pencil, i, j)
        == entry.magnitude.value() + Int(is_characteristic and i == j)
      by_row[i] = by_row[i].plus(square)
      by_column[j] = by_column[j].plus(square)
    }
  }

  (of_rows, of_columns) = (product(by_row).square_root(), product(by_column).square_root())
  prove every degree: Int {
    coefficient_of(pencil, degree).abs() <= min(of_rows.value(), of_columns.value())
  } by {
    root_is_a_bound(pencil, by_row, of_rows.value(), degree)
    root_is_a_bound(pencil.transposed(), by_column, of_columns.value(), degree)
    transpose.keeps_minors(pencil, range_list(0, size), range_list(0, size), degree)
  }

  if of_columns.is_less_than(of_rows) { of_columns } else { of_rows }
}

inline fn squared_size(magnitude: Natural, adds_one: Bool) -> Estimate {
  spec exact = magnitude.value() + Int(adds_one)
  claim result.value() >= exact * exact

  var size = Estimate.of(magnitude)
  if adds_one { size = size.plus(Estimate.exactly(1)) }
  size.times(size)
}

fn product(factors: [Estimate]) -> Estimate {
  claim result.value() >= exact_product(factors)

  var total = Estimate.exactly(1)
  for factor in factors { total = total.times(factor) }

  total
}

spec fn exact_product(factors: [Estimate]) -> Int {
  last = factors.last() else return 1
  exact_product(factors[..factors.size - 1]) * last.value()
}

spec fn cover_rows(lengths: [Estimate], pencil: Pencil) -> Bool {
  every row in 0..lengths.size {
    lengths[row].value() >= squared_length(pencil, row, pencil.size())
  }
}

proof fn product_covers_volume(pencil: Pencil, lengths: [Estimate]) {
  require cover_rows(lengths, pencil)
  decreases lengths.size
  claim exact_product(lengths) >= squared_volume(pencil, 0, lengths.size)

  if lengths.size == 0 { return }
  last = lengths.size - 1
  product_covers_volume(pencil, lengths[..last])
}

proof fn root_is_a_bound(pencil: Pencil, lengths: [Estimate], root: Int, degree: Int) {
  require lengths.size == pencil.size(), cover_rows(lengths, pencil)
  require root >= 0, root * root >= exact_product(lengths)
  claim coefficient_of(pencil, degree).abs() <= root

  product_covers_volume(pencil, lengths)
  hadamard.inequality(pencil, degree)
}
