// Bounds on the size of an answer. Each is returned as its square, which is a whole number, so
// nothing is ever rounded.

import ./matrix { Matrix }
import ./natural { Natural }

// Hadamard's inequality: a determinant's size is at most the product of the lengths of its rows.
pub fn squared_determinant_bound(matrix: Matrix) -> Natural { squared_volume(matrix, 0) }

// No coefficient of det(xI - A) is larger than the most that the polynomial reaches where x is on
// the unit circle. There, xI - A is no larger in any entry than A is with each entry of its
// diagonal moved 1 further from zero, so Hadamard's bound for that matrix covers them all.
pub fn squared_coefficient_bound(matrix: Matrix) -> Natural { squared_volume(matrix, 1) }

// Columns serve as well as rows, and this takes whichever give less. One long column, as in
// Cramer's rule, would otherwise be counted in every row.
fn squared_volume(matrix: Matrix, diagonal_margin: natural.Limb) -> Natural {
  var by_row = List.filled(matrix.size(), Natural.of(0))
  var by_column = List.filled(matrix.size(), Natural.of(0))
  for i, row in matrix.rows {
    for j, entry in row {
      if i == j {
        var widened = copy entry.magnitude
        widened.multiply_add(1, diagonal_margin)
        by_row[i].add_product(widened, widened)
        by_column[j].add_product(widened, widened)
      } else {
        by_row[i].add_product(entry.magnitude, entry.magnitude)
        by_column[j].add_product(entry.magnitude, entry.magnitude)
      }
    }
  }

  (of_rows, of_columns) = (product(by_row), product(by_column))
  if of_columns.is_less_than(of_rows) { of_columns } else { of_rows }
}

fn product(factors: [Natural]) -> Natural {
  var total = Natural.of(1)
  for factor in factors { total = total.times(factor) }
  total
}
