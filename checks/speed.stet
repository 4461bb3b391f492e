// Checks particular matrices that have to be about as quick as their twins, and their answers. The
// argument is the number of rows for the dense ones that are timed.

import primelanes { Integer, Matrix, characteristic_polynomial, determinant, inverse, is_singular }
import random
import ./twins { Rows, check_as_quick, full, grid, permutation, rod }
import ../support/numbers { parsed }

fn check_equal(name: Str, found: Integer, expected: Int) {
  if found != Integer.of(expected) { panic("{name} is {found}") }
}

fn check_long(name: Str, found: Integer, sign: Int, digits: Size, ending: Str) {
  text = found.text()
  if found.is_negative != (sign < 0)
      or text.trim_prefix("-").size != digits
      or not text.ends_with(ending) {
    panic("{name} is {found}")
  }
}

fn with_zero_columns(size: Size, columns: [Size]) -> Matrix {
  var rows = full(size)
  for edit row in rows {
    for column in columns { row[column] = 0 }
  }

  Matrix.of_ints(rows)
}

fn check_order(size: Size) {
  odd_rod = Matrix.of_ints(rod(2001))
  check_as_quick("a rod", [:determinant, :polynomial], odd_rod, Matrix.of_ints(rod(2000)))
  check_as_quick(
    "zeros in columns 0 and 16",
    [:polynomial],
    with_zero_columns(size, [0, 16]),
    with_zero_columns(size, [0, 17]),
  )

  of_rod = characteristic_polynomial(odd_rod).value
  check_equal("the rod's determinant", determinant(odd_rod).value, 2000)
  check_equal("the rod's constant", of_rod[0], -2000)
  check_equal("the rod's coefficient of x^2000", of_rod[2000], -4000)

  with_zeros = characteristic_polynomial(with_zero_columns(1000, [0, 16])).value
  for n in with_zeros[..2] { check_equal("a low coefficient, with zero columns,", n, 0) }
  check_long("the coefficient of x^2, with zero columns,", with_zeros[2], 1, 4035, "155052190")
}

// Each entry is a row, a column and the text of a number.
fn with_entries(size: Size, entries: [(Int, Int, Str)]) -> Matrix {
  var rows = full(size).map(row => row.map(Integer.of))
  for (row, column, text) in entries { rows[row][column] = parsed(text) }

  Matrix.of(rows)
}

fn check_long_entries(size: Size) {
  for zeros in [18, 9, 30] {
    check_as_quick(
      "one entry of 10^{zeros}",
      [:determinant, :polynomial],
      with_entries(size, [(0, 0, "1" + "0".repeat(zeros))]),
      Matrix.of_ints(full(size)),
    )
  }

  corner = (0, 0, "1000000000000000000")
  one = with_entries(1000, [corner])
  of_one = characteristic_polynomial(one).value
  for n in [determinant(one).value, of_one[0]] {
    check_long("the determinant with one long entry", n, -1, 4058, "357107688")
  }

  check_equal("the coefficient of x^999", of_one[999], -1_000_000_000_000_006_260)

  three = with_entries(1000, [corner, (500, 333, "-1" + "0".repeat(30)), (999, 1, "1000000000")])
  check_long("the determinant with three", determinant(three).value, -1, 4089, "524555408")
}

fn identity(size: Size) -> Matrix { Matrix.of_ints(permutation(List.filled_by(size, at => at))) }

// For 1,500 dense rows, the grid is 45 by 45.
fn check_sparse(dense_size: Size) {
  side = (dense_size * 4 / 3).isqrt() + 1
  size = side * side
  twin = Matrix.of_ints(full(size))
  check_as_quick("a grid", [:polynomial], Matrix.of_ints(grid([side, side])), twin)
  check_as_quick("the identity", [:polynomial], identity(size), twin)

  var rng = random.new(1), order = List.filled_by(size, at => at)
  for _ in 0..5 {
    rng.shuffle(edit order)
    check_as_quick("a permutation", [:polynomial], Matrix.of_ints(permutation(order)), twin)
  }

  square = Matrix.of_ints(grid([30, 30]))
  of_grid = characteristic_polynomial(square).value
  for n in [determinant(square).value, of_grid[0]] {
    if n.text().size != 463 or not n.text().starts_with("334135158") {
      panic("the grid's determinant is {n}")
    }
  }

  check_equal("the grid's coefficient of x^899", of_grid[899], -3600)

  of_identity = characteristic_polynomial(identity(2000)).value
  for degree, n in [1, -2000, 1_999_000] {
    check_equal("the identity's coefficient of x^{degree}", of_identity[degree], n)
  }
}

fn with_repeats(size: Size, count: Size) -> Rows {
  var rows = full(size)
  for at in 0..count { rows[size - count + at] = rows[at] }
  rows
}

fn check_repeated_rows(size: Size) {
  for count in [17, 100] {
    check_as_quick(
      "{count} repeated rows",
      [:is_singular, :determinant, :polynomial],
      Matrix.of_ints(with_repeats(size, count)),
      Matrix.of_ints(with_repeats(size, 16)),
    )
  }

  var rows = with_repeats(1000, 17)
  singular = Matrix.of_ints(rows)
  of_singular = characteristic_polynomial(singular).value
  if not is_singular(singular).value { panic("a matrix with repeated rows isn't called singular") }
  check_equal("the determinant with repeated rows", determinant(singular).value, 0)
  for n in of_singular[..17] { check_equal("a low coefficient, with repeated rows,", n, 0) }
  check_long("the coefficient of x^17", of_singular[17], -1, 3975, "820943993")

  for at in 1000 - 17..1000 { rows[at][at] += 268_435_399 }
  nearly = Matrix.of_ints(rows)
  if is_singular(nearly).value {
    panic("rows that are only equal modulo a prime are called singular")
  }

  check_long(
    "the determinant with nearly repeated rows",
    determinant(nearly).value,
    -1,
    4116,
    "578478756",
  )
}

fn times(factor: Int, size: Size) -> Matrix {
  Matrix.of_ints(full(size).map(row => row.map(n => n * factor)))
}

fn check_shared_factor(size: Size) {
  for factor in [100, 2] {
    check_as_quick("a factor of {factor}", [:inverse], times(factor, size / 3), times(1, size / 3))
  }

  (plain, in_cents) = (inverse(times(1, 200)).value, inverse(times(100, 200)).value)
  check_long("the inverse's denominator", plain.denominator, 1, 738, "870621314")
  if in_cents.numerators != plain.numerators
      or "{in_cents.denominator}" != "{plain.denominator}00" {
    panic("the inverse in cents isn't a hundredth of the other")
  }
}

fn main() {
  size = twins.size_from_arguments()
  check_order(size)
  check_long_entries(size)
  check_sparse(size)
  check_repeated_rows(size)
  check_shared_factor(size)
}
