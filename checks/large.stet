// Checks the built package, on real vectors and threads, at sizes that are too slow for a test:
// rows so long that their sums are folded, and answers that need several windows of primes. The
// expected answers come from std's big integers.

import big
import primelanes { Integer, Matrix }
import random

fn check(name: Str, found: [Integer], expected: [big.Integer]) {
  if found.map(n => n.text()) != expected.map(n => n.decimal()) { panic("{name} is wrong") }
}

// The polynomial's constant term also gives the determinant.
fn check_both(name: Str, matrix: Matrix, coefficients: [big.Integer]) {
  determinant = coefficients[0].mul_int(if matrix.size() % 2 == 0 { 1 } else { -1 })
  check("the determinant of {name}", [primelanes.determinant(matrix).value], [determinant])
  check(
    "the polynomial of {name}",
    primelanes.characteristic_polynomial(matrix).value,
    coefficients,
  )
}

// A dense matrix that's similar to a triangular one with this diagonal.
fn with_eigenvalues(eigenvalues: [Int], edit rng: random.Rng) -> Matrix {
  size = eigenvalues.size
  var rows = List.filled_by(size, i => List.filled_by(size, j => {
    if i < j { rng.below(7) - 3 } else if i == j { eigenvalues[i] } else { 0 }
  }))

  // Each row operation is undone on the columns.
  for _ in 0..4 * size {
    from = rng.below(size)
    to = (from + 1 + rng.below(size - 1)) % size
    for j in 0..size { rows[to][j] += rows[from][j] }
    for edit row in rows { row[from] -= row[to] }
  }

  Matrix.of_ints(rows)
}

fn with_roots(roots: [Int]) -> List<big.Integer> {
  var coefficients: List<big.Integer> = [big.Integer.from_int(1)]
  for root in roots {
    coefficients.insert(0, big.Integer.from_int(0))
    for k in 0..coefficients.size - 1 {
      coefficients[k] = coefficients[k].sub(coefficients[k + 1].mul_int(root))
    }
  }

  coefficients
}

fn check_many_rows() {
  var rng = random.new(1)
  var eigenvalues = List.filled_by(301, _ => (1 + rng.below(50)) * (1 - 2 * rng.below(2)))
  check_both("301 rows", with_eigenvalues(eigenvalues, edit rng), with_roots(eigenvalues))

  eigenvalues[150] = 0
  check_both("301 singular rows", with_eigenvalues(eigenvalues, edit rng), with_roots(eigenvalues))
}

fn check_huge_entries() {
  entries = [3, -5, -7, -11].map(n => big.Integer.from_int(n).pow(20_001))
  [a, b, c, d] = entries else panic("there are four entries")
  parsed = entries.map(n => Integer.parse(n.decimal()) else panic("std's text wasn't read"))
  check_both("entries of up to 20,000 digits", Matrix.of([copy parsed[..2], copy parsed[2..]]), [
    a.mul(d).sub(b.mul(c)),
    a.add(d).neg(),
    big.Integer.from_int(1),
  ])
}

fn main() {
  check_many_rows()
  check_huge_entries()
}
