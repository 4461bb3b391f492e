// Checks the built package on special matrices whose answers are known.

import primelanes { Integer, Matrix, characteristic_polynomial, determinant, inverse, is_singular }
import ./twins {
  full, full_times, grid, identity, rod, with_copied_rows, with_entries, with_zero_columns,
}

fn check_equal(name: Str, found: Integer, expected: Int) {
  if found != Integer.of(expected) { panic("{name} is {found}") }
}

fn check_long(name: Str, found: Integer, sign: Int, digits: Size, ending: Str) {
  text = found.text()
  if found.is_negative != (sign < 0)
      or text.trim_prefix("-").size != digits
      or not text.ends_with(ending) {
    panic("{name} is {found}")
  }
}

fn check_rod() {
  odd_rod = Matrix.of_ints(rod(2001))
  of_rod = characteristic_polynomial(odd_rod).value
  check_equal("the rod's determinant", determinant(odd_rod).value, 2000)
  check_equal("the rod's constant", of_rod[0], -2000)
  check_equal("the rod's coefficient of x^2000", of_rod[2000], -4000)
}

fn check_zero_columns() {
  with_zeros = characteristic_polynomial(with_zero_columns(1000, [0, 16])).value
  for n in with_zeros[..2] { check_equal("a low coefficient, with zero columns,", n, 0) }
  check_long("the coefficient of x^2, with zero columns,", with_zeros[2], 1, 4035, "155052190")
}

fn check_a_few_long_entries() {
  corner: twins.Entry = (0, 0, "1000000000000000000")
  one = with_entries(full(1000), [corner])
  of_one = characteristic_polynomial(one).value
  for n in [determinant(one).value, of_one[0]] {
    check_long("the determinant with one long entry", n, -1, 4058, "357107688")
  }

  check_equal("the coefficient of x^999", of_one[999], -1_000_000_000_000_006_260)

  three =
    with_entries(full(1000), [corner, (500, 333, "-1" + "0".repeat(30)), (999, 1, "1000000000")])
  check_long("the determinant with three", determinant(three).value, -1, 4089, "524555408")
}

fn check_grid() {
  square = Matrix.of_ints(grid([30, 30]))
  of_grid = characteristic_polynomial(square).value
  for n in [determinant(square).value, of_grid[0]] {
    if n.text().size != 463 or not n.text().starts_with("334135158") {
      panic("the grid's determinant is {n}")
    }
  }

  check_equal("the grid's coefficient of x^899", of_grid[899], -3600)
}

fn check_identity() {
  of_identity = characteristic_polynomial(Matrix.of_ints(identity(2000))).value
  for degree, n in [1, -2000, 1_999_000] {
    check_equal("the identity's coefficient of x^{degree}", of_identity[degree], n)
  }
}

fn check_copied_rows() {
  var rows = with_copied_rows(1000, 17)
  singular = Matrix.of_ints(rows)
  of_singular = characteristic_polynomial(singular).value
  if not is_singular(singular).value { panic("a matrix with repeated rows isn't called singular") }
  check_equal("the determinant with repeated rows", determinant(singular).value, 0)
  for n in of_singular[..17] { check_equal("a low coefficient, with repeated rows,", n, 0) }
  check_long("the coefficient of x^17", of_singular[17], -1, 3975, "820943993")

  for at in 1000 - 17..1000 { rows[at][at] += 268_435_399 }
  nearly = Matrix.of_ints(rows)
  if is_singular(nearly).value {
    panic("rows that are only equal modulo a prime are called singular")
  }

  check_long(
    "the determinant with nearly repeated rows",
    determinant(nearly).value,
    -1,
    4116,
    "578478756",
  )
}

fn check_inverse_in_cents() {
  (plain, in_cents) = (inverse(full_times(1, 200)).value, inverse(full_times(100, 200)).value)
  check_long("the inverse's denominator", plain.denominator, 1, 738, "870621314")
  if in_cents.numerators != plain.numerators
      or "{in_cents.denominator}" != "{plain.denominator}00" {
    panic("the inverse in cents isn't a hundredth of the other")
  }
}

fn main() {
  check_rod()
  check_zero_columns()
  check_a_few_long_entries()
  check_grid()
  check_identity()
  check_copied_rows()
  check_inverse_in_cents()
}
