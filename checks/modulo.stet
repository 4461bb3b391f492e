// Exact plain answers would take too long for a large matrix, so this compares the package's with a
// plain elimination modulo a prime that the package never uses.

import primelanes { Integer, Matrix }
import random
import ../support/numbers { remainder }

const prime = (1 << 31) - 1

fn remainders(row: [Integer]) -> List<Int> { row.map(n => remainder(n, prime)) }

fn inverse(n: Int) -> Int {
  var found = 1
  for bit in reverse 0..31 {
    found = found * found % prime
    if ((prime - 2) >> bit) & 1 == 1 { found = found * n % prime }
  }

  found
}

fn plain_determinant(take rows: List<List<Int>>) -> Int {
  var product = 1
  for step in 0..rows.size {
    offset = rows[step..].find_where(row => row[step] != 0) else return 0
    rows.swap(step, step + offset)
    pivot_row = copy rows[step]
    product =
      product * (if offset == 0 { pivot_row[step] } else { prime - pivot_row[step] }) % prime
    scale = prime - inverse(pivot_row[step])
    for edit row in rows[step + 1..] {
      multiplier = row[step] * scale % prime
      for j in step..row.size { row[j] = (row[j] + multiplier * pivot_row[j]) % prime }
    }
  }

  product
}

// A wrong polynomial agrees with the right one at hardly any points, so one is enough to try.
pub fn check(name: Str, matrix: Matrix, edit rng: random.Rng) {
  rows = matrix.rows.map(row => remainders(row))
  if remainder(primelanes.determinant(matrix).value, prime) != plain_determinant(rows) {
    panic("the determinant of {name} is wrong")
  }

  x = rng.below(prime)
  var value = 0
  for coefficient in reverse primelanes.characteristic_polynomial(matrix).value {
    value = (value * x + remainder(coefficient, prime)) % prime
  }

  shifted = List.filled_by(rows.size, i => {
    List.filled_by(rows.size, j => (x * Int(i == j) + prime - rows[i][j]) % prime)
  })

  if value != plain_determinant(shifted) { panic("the polynomial of {name} is wrong") }
}

pub fn check_inverse(name: Str, matrix: Matrix) {
  solution = primelanes.inverse(matrix).value
  numerators = solution.numerators.map(row => remainders(row))
  denominator = remainder(solution.denominator, prime)
  for i, row in matrix.rows {
    var product = List.filled(row.size, 0)
    for k, entry in remainders(row) {
      for j, edit sum in product { sum = (sum + entry * numerators[k][j]) % prime }
    }

    if product != List.filled_by(row.size, j => denominator * Int(i == j)) {
      panic("the inverse of {name} is wrong")
    }
  }
}
