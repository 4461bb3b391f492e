import big
import ./plain { from_estimate, number, rows_of, to_matrix, to_side }
import ./samples { Sample, System }

fn is_within(n: big.Integer, bound: Estimate) -> Bool { n.abs().compare(from_estimate(bound)) <= 0 }

test "no determinant or coefficient exceeds its bound" (sample: Sample) {
  rows = sample.rows()
  matrix = to_matrix(rows)
  expect is_within(plain.determinant(rows), of_determinant(matrix))

  bound = of_coefficients(matrix)
  expect plain.characteristic_polynomial(rows).all(n => is_within(n, bound))
}

test "a Hadamard matrix meets its bound exactly" {
  rows = rows_of([[1, 1, 1, 1], [1, -1, 1, -1], [1, 1, -1, -1], [1, -1, -1, 1]])
  expect plain.determinant(rows) == number(16)
  expect from_estimate(of_determinant(to_matrix(rows))) == number(16)
}

test "the bound is by rows or by columns, whichever is less" {
  rows: List<List<Int>> = each([[1, 100], [2, 100]], [[1, 2], [100, 100]])

  // The root of 5 * 20,000.
  expect from_estimate(of_determinant(Matrix.of_ints(rows))) == number(317)
}

test "the bound on coefficients moves the diagonal away from zero" {
  expect from_estimate(of_coefficients(Matrix.of_ints([[-3, 0], [0, 4]]))) == number(4 * 5)
  expect from_estimate(of_coefficients(Matrix.of_ints([[0, 0], [0, 0]]))) == number(1)
}

test "small entries have the same lengths either way" (sample: Sample, is_characteristic: Bool) {
  matrix = to_matrix(sample.rows())
  if small_lengths(matrix, is_characteristic) is some(lengths) {
    expect lengths == any_lengths(matrix, is_characteristic)
  } else {
    expect sample.entries is not (:signs | :sparse | :bytes) or sample.shape is :long_column
  }
}

// The square of Hadamard's bound by rows, with the diagonal moved this much further from zero.
fn squared_bound(rows: plain.Rows, moved: Int) -> big.Integer {
  var total = number(1)
  for i, row in rows {
    var squares = number(0)
    for j, entry in row {
      squares = squares.add(entry.abs().add_int(moved * Int(i == j)).pow(2))
    }

    total = total.mul(squares)
  }

  total
}

// A square root keeps 30 bits, and is rounded up to a whole number.
fn expect_no_looser_than_hadamard(rows: plain.Rows) {
  matrix = to_matrix(rows)
  columns = columns_of(rows)
  for moved, bound in [of_determinant(matrix), of_coefficients(matrix)] {
    rounded = from_estimate(bound)
    if rounded.is_zero() { continue }

    lowered = rounded.sub(rounded.shr(29)).sub_int(1)
    expect lowered.pow(2).compare(squared_bound(rows, moved)) < 0
    expect lowered.pow(2).compare(squared_bound(columns, moved)) < 0
  }
}

test "a bound is within 1 part in 2^29 of Hadamard's, by rows and by columns" (sample: Sample) {
  expect_no_looser_than_hadamard(sample.rows())
}

test "the roundings don't add up in a larger matrix" {
  expect_no_looser_than_hadamard(
    samples.draw(40, each(samples.Entries.all), each(:general, :long_column), 1)
  )
}

test "no numerator of a solution exceeds its bound, nor does the determinant" (system: System) {
  (rows, side) = (system.matrix.rows(), system.side())
  bound = of_solution(to_matrix(rows), to_side(side))
  expect is_within(plain.determinant(rows), bound)
  expect plain.numerators(rows, side).all(row => row.all(n => is_within(n, bound)))
}

fn solution_bound(rows: List<List<Int>>, side: List<List<Int>>) -> Int? {
  from_estimate(of_solution(Matrix.of_ints(rows), to_side(rows_of(side)))).to_int()
}

test solution_bound {
  // B's longest column, of length 500, takes the place of A's shortest. A numerator meets that.
  [[3, 0], [0, 2]], [[1, 0], [1, 500]]       => 1500
  // With B's largest entry in each, the rows have the lengths 1,300 and 5.
  [[300, 400], [0, 3]], [[0, 1200], [4, -1]] => 6500
  // The determinant's own bound is the larger.
  [[3, 0], [0, 2]], [[0], [1]]               => 6
  [[3, 0], [0, 2]], [[], []]                 => 6
  [], []                                     => 1
}

// The square of the bound that README.md gives.
fn squared_solution_bound(rows: plain.Rows, side: plain.Rows) -> big.Integer {
  of_determinant = least([squared_bound(rows, 0), squared_bound(columns_of(rows), 0)])
  if rows.is_empty() or side[0].is_empty() { return of_determinant }

  longer_rows = List.filled_by(rows.size, i => rows[i] + [greatest(side[i].map(n => n.abs()))])
  var columns = columns_of(rows)
  columns.sort_with((a, b) => squared_bound([a], 0).compare(squared_bound([b], 0)) < 0)
  longest = greatest(columns_of(side).map(column => squared_bound([column], 0)))
  by_columns = squared_bound(copy columns[1..], 0).mul(longest)
  greatest([of_determinant, least([squared_bound(longer_rows, 0), by_columns])])
}

fn columns_of(rows: plain.Rows) -> plain.Rows {
  List.filled_by(rows.first()?.size else 0, j => rows.map(row => row[j]))
}

fn greatest(take numbers: List<big.Integer>) -> big.Integer {
  numbers.sort_with((a, b) => a.compare(b) > 0)
  numbers[0]
}

fn least(numbers: List<big.Integer>) -> big.Integer { greatest(numbers.map(n => n.neg())).neg() }

test "a solution's bound is the one that's documented, apart from its rounding" (system: System) {
  (rows, side) = (system.matrix.rows(), system.side())
  rounded = from_estimate(of_solution(to_matrix(rows), to_side(side)))
  exact = squared_solution_bound(rows, side)
  expect rounded.pow(2).compare(exact) >= 0
  expect rounded.is_zero() or rounded.sub(rounded.shr(29)).sub_int(1).pow(2).compare(exact) < 0
}
