import big
import ./plain { from_natural, number, rows_of, to_matrix }
import ./samples { Sample }

fn is_within(n: big.Integer, squared_bound: Natural) -> Bool {
  n.mul(n).compare(from_natural(squared_bound)) <= 0
}

test "no determinant or coefficient exceeds its bound" (sample: Sample) {
  rows = sample.rows()
  matrix = to_matrix(rows)
  expect is_within(plain.determinant(rows), squared_determinant_bound(matrix))

  bound = squared_coefficient_bound(matrix)
  expect plain.characteristic_polynomial(rows).all(n => is_within(n, bound))
}

test "a Hadamard matrix meets its bound exactly" {
  rows = rows_of([[1, 1, 1, 1], [1, -1, 1, -1], [1, 1, -1, -1], [1, -1, -1, 1]])
  expect plain.determinant(rows) == number(16)
  expect squared_determinant_bound(to_matrix(rows)) == Natural.of(16 * 16)
}

test "the bound is by rows or by columns, whichever is less" {
  rows: List<List<Int>> = each([[1, 100], [2, 100]], [[1, 2], [100, 100]])
  expect squared_determinant_bound(Matrix.of_ints(rows)) == Natural.of(5 * 20_000)
}

test "the bound on coefficients moves the diagonal away from zero" {
  expect squared_coefficient_bound(Matrix.of_ints([[-3, 0], [0, 4]])) == Natural.of(16 * 25)
  expect squared_coefficient_bound(Matrix.of_ints([[0, 0], [0, 0]])) == Natural.of(1)
}
