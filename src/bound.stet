// Bounds on the size of an answer.

import ./estimate { Estimate }
import ./matrix { Matrix }
import ./natural { Natural }

// Hadamard's inequality: a determinant's size is at most the product of the lengths of its rows.
pub fn of_determinant(matrix: Matrix) -> Natural { product_of_lengths(matrix, Estimate.exactly(0)) }

// No coefficient of det(xI - A) is larger than the most that the polynomial reaches where x is on
// the unit circle. There, xI - A is no larger in any entry than A is with each entry of its
// diagonal moved 1 further from zero, so Hadamard's bound for that matrix covers them all.
pub fn of_coefficients(matrix: Matrix) -> Natural {
  product_of_lengths(matrix, Estimate.exactly(1))
}

// Columns serve as well as rows, and this takes whichever give less. One long column, as in
// Cramer's rule, would otherwise be counted in every row.
fn product_of_lengths(matrix: Matrix, diagonal_margin: Estimate) -> Natural {
  var by_row = List.filled(matrix.size(), Estimate.exactly(0))
  var by_column = List.filled(matrix.size(), Estimate.exactly(0))
  for i, row in matrix.rows {
    for j, entry in row {
      var size = Estimate.of(entry.magnitude)
      if i == j { size = size.plus(diagonal_margin) }
      square = size.times(size)
      by_row[i] = by_row[i].plus(square)
      by_column[j] = by_column[j].plus(square)
    }
  }

  (of_rows, of_columns) = (product(by_row).square_root(), product(by_column).square_root())
  if of_columns.is_less_than(of_rows) { of_columns } else { of_rows }
}

fn product(factors: [Estimate]) -> Estimate {
  var total = Estimate.exactly(1)
  for factor in factors { total = total.times(factor) }
  total
}
