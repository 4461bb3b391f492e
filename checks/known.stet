// Checks the built package on special matrices whose answers are known. R(n) is `full(n)`.

import big
import primelanes {
  Answer, Integer, Matrix, characteristic_polynomial, determinant, inverse, is_singular,
}
import ../support/numbers { from_integer, to_integer }
import ../support/roots { with_roots }
import ./twins {
  full, full_times, grid, identity, rod, with_copied_rows, with_entries, with_zero_columns,
}

fn check_equal(name: Str, found: Integer, expected: Int) {
  if found != Integer.of(expected) { panic("{name} is {found}") }
}

fn check_long(name: Str, found: Integer, sign: Int, digits: Size, ending: Str) {
  text = found.text()
  if found.is_negative != (sign < 0)
      or text.trim_prefix("-").size != digits
      or not text.ends_with(ending) {
    panic("{name} is {found}")
  }
}

fn check_roots(name: Str, found: [Integer], roots: [Int]) {
  if found != with_roots(roots.map(big.Integer.from_int)).map(to_integer) {
    panic("{name} is {found}")
  }
}

// Returns the answer's value, if it took just this many primes.
fn from_primes<T: Copy>(count: Size, name: Str, take answer: Answer<T>) -> T {
  if answer.primes_needed != count { panic("{name} took {answer.primes_needed} primes") }
  take answer.value
}

fn check_rod() {
  odd_rod = Matrix.of_ints(rod(2001))
  of_rod = characteristic_polynomial(odd_rod).value
  check_equal("the rod's determinant", determinant(odd_rod).value, 2000)
  check_equal("the rod's constant", of_rod[0], -2000)
  check_equal("the rod's coefficient of x^2000", of_rod[2000], -4000)
}

fn check_zero_columns() {
  with_zeros = characteristic_polynomial(with_zero_columns(1000, [0, 16])).value
  for n in with_zeros[..2] { check_equal("a low coefficient, with zero columns,", n, 0) }
  check_long("the coefficient of x^2, with zero columns,", with_zeros[2], 1, 4035, "155052190")
}

fn check_a_few_long_entries() {
  corner: twins.Entry = (0, 0, "1000000000000000000")
  one = with_entries(full(1000), [corner])
  of_one = characteristic_polynomial(one).value
  for n in [determinant(one).value, of_one[0]] {
    check_long("the determinant with one long entry", n, -1, 4058, "357107688")
  }

  check_equal("the coefficient of x^999", of_one[999], -1_000_000_000_000_006_260)

  three =
    with_entries(full(1000), [corner, (500, 333, "-1" + "0".repeat(30)), (999, 1, "1000000000")])
  check_long("the determinant with three", determinant(three).value, -1, 4089, "524555408")
}

fn check_grid() {
  square = Matrix.of_ints(grid([30, 30]))
  of_grid = characteristic_polynomial(square).value
  for n in [determinant(square).value, of_grid[0]] {
    if n.text().size != 463 or not n.text().starts_with("334135158") {
      panic("the grid's determinant is {n}")
    }
  }

  check_equal("the grid's coefficient of x^899", of_grid[899], -3600)
}

fn check_identity() {
  of_identity = characteristic_polynomial(Matrix.of_ints(identity(2000))).value
  for degree, n in [1, -2000, 1_999_000] {
    check_equal("the identity's coefficient of x^{degree}", of_identity[degree], n)
  }
}

fn check_copied_rows() {
  var rows = with_copied_rows(1000, 17)
  singular = Matrix.of_ints(rows)
  of_singular = characteristic_polynomial(singular).value
  if not is_singular(singular).value { panic("a matrix with repeated rows isn't called singular") }
  check_equal("the determinant with repeated rows", determinant(singular).value, 0)
  for n in of_singular[..17] { check_equal("a low coefficient, with repeated rows,", n, 0) }
  check_long("the coefficient of x^17", of_singular[17], -1, 3975, "820943993")

  for at in 1000 - 17..1000 { rows[at][at] += 268_435_399 }
  nearly = Matrix.of_ints(rows)
  if is_singular(nearly).value {
    panic("rows that are only equal modulo a prime are called singular")
  }

  check_long(
    "the determinant with nearly repeated rows",
    determinant(nearly).value,
    -1,
    4116,
    "578478756",
  )
}

fn check_inverse_in_cents() {
  (plain, in_cents) = (inverse(full_times(1, 200)).value, inverse(full_times(100, 200)).value)
  check_long("the inverse's denominator", plain.denominator, 1, 738, "870621314")
  if in_cents.numerators != plain.numerators
      or "{in_cents.denominator}" != "{plain.denominator}00" {
    panic("the inverse in cents isn't a hundredth of the other")
  }
}

// This is [[B, C], [B, C]], where B is R(100) and C is twice the identity less B. Taking out its
// repeated rows leaves twice the identity, which is split again.
fn check_a_part_that_is_split_again() {
  b = full(100)
  matrix = Matrix.of_ints(List.filled_by(200, i => List.filled_by(200, j => {
    entry = b[i % 100][j % 100]
    if j < 100 { entry } else { 2 * Int(i % 100 == j % 100) - entry }
  })))

  name = "the polynomial of [[B, C], [B, C]]"
  found = from_primes(93, name, characteristic_polynomial(matrix))
  check_roots(name, found, List.filled(100, 0) + List.filled(100, 2))
}

// Half of the copies are only equal to their rows modulo the prime that proposes sums.
fn check_true_and_false_copies() {
  var rows = with_copied_rows(300, 40)
  for at in 280..300 { rows[at][at] += 16_777_213 }

  (name, matrix) = ("a matrix with true and false copies", Matrix.of_ints(rows))
  check_equal("the determinant of {name}", from_primes(151, name, determinant(matrix)), 0)
  found = from_primes(151, name, characteristic_polynomial(matrix))
  for n in found[..20] { check_equal("a low coefficient of {name}", n, 0) }
  check_long("the coefficient of x^20 of {name}", found[20], -1, 1123, "755498753")
}

// One eigenvalue has too many vectors for any block, and the matrix has no parts.
fn check_ones_around_twos() {
  name = "a matrix of ones with twos on its diagonal"
  matrix = Matrix.of_ints(List.filled_by(300, i => List.filled_by(300, j => 1 + Int(i == j))))
  check_equal("the determinant of {name}", from_primes(45, name, determinant(matrix)), 301)
  found = from_primes(45, name, characteristic_polynomial(matrix))
  check_roots("the polynomial of {name}", found, List.filled(299, 1) + [301])
}

// That's one more than the moments ever leave out of 200 rows.
fn check_too_many_long_entries() {
  var rows = full(200)
  for at in 0..26 { rows[at][at] = 1_000_000_000_000_000_000 }

  (name, matrix) = ("a matrix with 26 long entries", Matrix.of_ints(rows))
  found = from_primes(137, name, determinant(matrix))
  check_long("the determinant of {name}", found, 1, 1106, "494040285")
  if characteristic_polynomial(matrix).value[0] != found {
    panic("the constant of {name} is wrong")
  }
}

fn check_the_first_prime_as_a_factor() {
  (name, p) = ("the first prime times R(200)", big.Integer.from_int(268_435_399))
  (matrix, rest) = (full_times(268_435_399, 200), full_times(1, 200))
  found = from_primes(293, name, determinant(matrix))
  if from_integer(found) != p.pow(200).mul(from_integer(determinant(rest).value)) {
    panic("the determinant of {name} is {found}")
  }

  if from_primes(8, name, is_singular(matrix)) { panic("{name} is called singular") }

  of_matrix = from_primes(93, name, inverse(matrix))
  of_rest = from_primes(93, "R(200)", inverse(rest))
  if of_matrix.numerators != of_rest.numerators
      or from_integer(of_matrix.denominator) != p.mul(from_integer(of_rest.denominator)) {
    panic("the inverse of {name} is wrong")
  }
}

fn check_where_a_factor_stops_costing_primes() {
  for (factor, size, count) in [(1, 31, 13), (100, 31, 21), (1, 32, 14), (100, 32, 14)] {
    _ = from_primes(count, "{factor} times R({size})", inverse(full_times(factor, size)))
  }
}

// It has enough rows for a factor to be looked for.
fn check_all_zeros() {
  (name, matrix) = ("a matrix of zeros", full_times(0, 200))
  check_equal("the determinant of {name}", from_primes(0, name, determinant(matrix)), 0)
  if not from_primes(0, name, is_singular(matrix)) { panic("{name} isn't called singular") }
  found = from_primes(1, name, characteristic_polynomial(matrix))
  check_roots("the polynomial of {name}", found, List.filled(200, 0))

  _ = inverse(matrix) catch primelanes.Singular(_) { return }
  panic("{name} was inverted")
}

fn main() {
  check_rod()
  check_zero_columns()
  check_a_few_long_entries()
  check_grid()
  check_identity()
  check_copied_rows()
  check_inverse_in_cents()
  check_a_part_that_is_split_again()
  check_true_and_false_copies()
  check_ones_around_twos()
  check_too_many_long_entries()
  check_the_first_prime_as_a_factor()
  check_where_a_factor_stops_costing_primes()
  check_all_zeros()
}
