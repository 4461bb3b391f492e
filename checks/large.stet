// Checks the built package, on real vectors and threads, at sizes that are too slow for a test:
// each of the eliminations at a size where it's chosen, and answers that need several windows of
// primes. The expected answers come from std's big integers.

import big
import primelanes { Integer, Matrix }
import random
import ../support/numbers { parsed, to_integer }
import ../support/roots { with_roots }

fn check(name: Str, found: [Integer], expected: [big.Integer]) {
  if found.map(n => n.text()) != expected.map(n => n.decimal()) { panic("{name} is wrong") }
}

// The polynomial's constant term also gives the determinant.
fn check_both(name: Str, matrix: Matrix, coefficients: [big.Integer]) {
  determinant = coefficients[0].mul_int(if matrix.size() % 2 == 0 { 1 } else { -1 })
  check("the determinant of {name}", [primelanes.determinant(matrix).value], [determinant])
  check(
    "the polynomial of {name}",
    primelanes.characteristic_polynomial(matrix).value,
    coefficients,
  )
}

// A dense matrix that's similar to a triangular one with this diagonal.
fn with_eigenvalues(eigenvalues: [Int], edit rng: random.Rng) -> List<List<Int>> {
  size = eigenvalues.size
  var rows = List.filled_by(size, i => List.filled_by(size, j => {
    if i < j { rng.below(7) - 3 } else if i == j { eigenvalues[i] } else { 0 }
  }))

  // Each row operation is undone on the columns.
  for _ in 0..4 * size * Int(size > 1) {
    from = rng.below(size)
    to = (from + 1 + rng.below(size - 1)) % size
    for j in 0..size { rows[to][j] += rows[from][j] }
    for edit row in rows { row[from] -= row[to] }
  }

  rows
}

// Multiplying a matrix by the scale multiplies its eigenvalues too.
fn check_scaled(name: Str, rows: List<List<Int>>, eigenvalues: [Int], scale: big.Integer) {
  matrix = Matrix.of(rows.map(row => row.map(n => to_integer(scale.mul_int(n)))))
  check_both("{name} times {scale}", matrix, with_roots(eigenvalues.map(n => scale.mul_int(n))))
}

fn random_eigenvalues(size: Size, edit rng: random.Rng) -> List<Int> {
  List.filled_by(size, _ => (1 + rng.below(50)) * (1 - 2 * rng.below(2)))
}

fn power_of_three(exponent: Int) -> big.Integer { big.Integer.from_int(3).pow(exponent) }

fn check_many_rows() {
  var rng = random.new(1), eigenvalues = random_eigenvalues(301, edit rng)
  check_scaled("301 rows", with_eigenvalues(eigenvalues, edit rng), eigenvalues, power_of_three(0))

  eigenvalues[150] = 0
  rows = with_eigenvalues(eigenvalues, edit rng)
  check_scaled("301 singular rows", rows, eigenvalues, power_of_three(0))
}

// A multiple of the first prime sets its lane aside, and then needs a general elimination.
fn check_sizes_and_scales() {
  var rng = random.new(2)
  scales = [0, 8, 20, 100].map(power_of_three) + [big.Integer.from_int(268_435_399)]
  for size in List.filled_by(34, at => at + 1) + [63, 64, 131] {
    eigenvalues = random_eigenvalues(size, edit rng)
    rows = with_eigenvalues(eigenvalues, edit rng)
    for scale in scales { check_scaled("{size} rows", rows, eigenvalues, scale) }
  }
}

// A shuffled triangular matrix. With no entries off its diagonal, its eigenvalues have too many
// vectors for any but the general eliminations.
fn check_sparse() {
  var rng = random.new(3), order = List.filled_by(403, at => at)
  rng.shuffle(edit order)
  for in_a_row in [0, 6] {
    eigenvalues =
      order.map(_ => if in_a_row == 0 { 1 + rng.below(3) } else { rng.below(999) - 1000 })
    var rows = List.filled(order.size, List.filled(order.size, 0))
    for i, row in order {
      for _ in 0..in_a_row { rows[row][order[rng.below(i + 1)]] = rng.below(19) - 9 }
      rows[row][row] = eigenvalues[i]
    }

    check_scaled("a sparse matrix", rows, eigenvalues, power_of_three(0))
  }
}

fn check_huge_entries() {
  entries = [3, -5, -7, -11].map(n => big.Integer.from_int(n).pow(20_001))
  [a, b, c, d] = entries else panic("there are four entries")
  matrix = Matrix.of([entries[..2].map(to_integer), entries[2..].map(to_integer)])
  check_both("entries of up to 20,000 digits", matrix, [
    a.mul(d).sub(b.mul(c)),
    a.add(d).neg(),
    big.Integer.from_int(1),
  ])
}

// Each entry is short enough to be an answer, but their product isn't.
fn check_out_of_primes() {
  entry = parsed("7".repeat(30_000_000))
  matrix = Matrix.of([[entry, Integer.of(0)], [Integer.of(0), entry]])
  var refusals = 0
  _ = primelanes.determinant(matrix) catch _ { refusals += 1 }
  _ = primelanes.characteristic_polynomial(matrix) catch _ { refusals += 1 }
  if refusals != 2 { panic("an answer of 60 million digits wasn't refused") }
}

fn main() {
  check_many_rows()
  check_sizes_and_scales()
  check_sparse()
  check_huge_entries()
  check_out_of_primes()
}
