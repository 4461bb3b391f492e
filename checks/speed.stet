// Checks particular matrices that have to be about as quick as their twins, and their answers. The
// argument is the number of rows for the dense ones that are timed.

import primelanes { Integer, Matrix, characteristic_polynomial, determinant }
import ./twins { check_as_quick, full, rod }

fn check_equal(name: Str, found: Integer, expected: Int) {
  if found != Integer.of(expected) { panic("{name} is {found}") }
}

fn check_long(name: Str, found: Integer, sign: Int, digits: Size, ending: Str) {
  text = found.text()
  if found.is_negative != (sign < 0)
      or text.trim_prefix("-").size != digits
      or not text.ends_with(ending) {
    panic("{name} is {found}")
  }
}

fn with_zero_columns(size: Size, columns: [Size]) -> Matrix {
  var rows = full(size)
  for edit row in rows {
    for column in columns { row[column] = 0 }
  }

  Matrix.of_ints(rows)
}

fn check_order(size: Size) {
  odd_rod = Matrix.of_ints(rod(2001))
  check_as_quick("a rod", [:determinant, :polynomial], odd_rod, Matrix.of_ints(rod(2000)))
  check_as_quick(
    "zeros in columns 0 and 16",
    [:polynomial],
    with_zero_columns(size, [0, 16]),
    with_zero_columns(size, [0, 17]),
  )

  of_rod = characteristic_polynomial(odd_rod).value
  check_equal("the rod's determinant", determinant(odd_rod).value, 2000)
  check_equal("the rod's constant", of_rod[0], -2000)
  check_equal("the rod's coefficient of x^2000", of_rod[2000], -4000)

  with_zeros = characteristic_polynomial(with_zero_columns(1000, [0, 16])).value
  for n in with_zeros[..2] { check_equal("a low coefficient, with zero columns,", n, 0) }
  check_long("the coefficient of x^2, with zero columns,", with_zeros[2], 1, 4035, "155052190")
}

// Each entry is a row, a column and the text of a number.
fn with_entries(size: Size, entries: [(Int, Int, Str)]) -> Matrix {
  var rows = full(size).map(row => row.map(Integer.of))
  for (row, column, text) in entries {
    rows[row][column] = Integer.parse(text) else panic("these are all digits")
  }

  Matrix.of(rows)
}

fn check_long_entries(size: Size) {
  for zeros in [18, 9, 30] {
    check_as_quick(
      "one entry of 10^{zeros}",
      [:determinant, :polynomial],
      with_entries(size, [(0, 0, "1" + "0".repeat(zeros))]),
      Matrix.of_ints(full(size)),
    )
  }

  corner = (0, 0, "1000000000000000000")
  one = with_entries(1000, [corner])
  of_one = characteristic_polynomial(one).value
  for n in [determinant(one).value, of_one[0]] {
    check_long("the determinant with one long entry", n, -1, 4058, "357107688")
  }

  check_equal("the coefficient of x^999", of_one[999], -1_000_000_000_000_006_260)

  three = with_entries(1000, [corner, (500, 333, "-1" + "0".repeat(30)), (999, 1, "1000000000")])
  check_long("the determinant with three", determinant(three).value, -1, 4089, "524555408")
}

fn main() {
  size = twins.size_from_arguments()
  check_order(size)
  check_long_entries(size)
}
