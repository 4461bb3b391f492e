// Checks every elimination under the smallest primes, where the floats' quotients are largest and
// there's least room for a residue. Only an answer that takes hours would reach them, so they're
// given directly, and compared with the exact answer that the first primes give.

import primelanes { Integer, Matrix }
import random
import ../src/batch { Finished }
import ../src/estimate { Estimate }
import ../src/lanes { width }
import ../src/methods
import ../src/plan
import ../src/primes { Prime }
import ../src/right_side { RightSide }
import ../support/numbers { remainder }

fn agree(finished: Finished, chosen: [Prime], exact: [Integer]) -> Bool {
  every at, prime in chosen {
    finished.remainders[at / width].map(of_batch => Int(of_batch[at % width]))
      == exact.map(n => remainder(n, prime))
  }
}

fn check(name: Str, matrix: Matrix, last: [Prime]) {
  proved require primes.are_prime(last)

  if not agree(methods.determinant(matrix, last), last, [primelanes.determinant(matrix).value]) {
    panic("the determinant of {name} is wrong")
  }

  coefficients = primelanes.characteristic_polynomial(matrix).value
  if not agree(methods.characteristic_polynomial(matrix, last), last, coefficients) {
    panic("the polynomial of {name} is wrong")
  }

  check_solution(name, matrix, last)
}

// If B is A, the numerators are the determinant times the identity.
fn check_solution(name: Str, matrix: Matrix, last: [Prime]) {
  proved require primes.are_prime(last)

  (size, determinant) = (matrix.size(), primelanes.determinant(matrix).value)
  exact = List.filled_by(size * size, at => {
    if at / size == at % size { determinant } else { Integer.of(0) }
  })

  finished = methods.solution(matrix, RightSide.of(matrix.rows, size), last)
  if not agree(finished, last, exact + [determinant]) { panic("the solution of {name} is wrong") }
}

// About one entry in `spacing` isn't zero, and each of those is nearly `2^bits` from it.
fn random_matrix(size: Size, bits: Size, spacing: Size, edit rng: random.Rng) -> Matrix {
  Matrix.of_ints(List.filled_by(size, i => List.filled_by(size, j => {
    entry = ((1 << bits) - 1 - rng.below(4)) * (1 - 2 * rng.below(2))
    if i == j or rng.below(spacing) == 0 { entry } else { 0 }
  })))
}

fn main() {
  all = primes.enough_for(Estimate.power_of_two(193_632_362)).primes
  last = all[all.size - 100..]
  var rng = random.new(1)
  for size in [1, 5, 24, 31, 50] {
    for bits in [3, 21, 26, 62] {
      check("{size} rows of {bits} bits", random_matrix(size, bits, 1, edit rng), last)
    }
  }

  for spacing in [1, 40] {
    matrix = random_matrix(250, 10, spacing, edit rng)
    if plan.cheapest_for(matrix, last.size, :determinant) is none { panic("this is for moments") }
    check("250 rows with a spacing of {spacing}", matrix, last)

    var rows = copy matrix.rows
    for _ in 0..3 {
      rows[rng.below(250)][rng.below(250)] = Integer.of(Int.min_value())
    }

    check("the same with long entries", Matrix.of(rows), last)
  }

  // A star's leaves give one eigenvalue too many vectors for the moments, so it takes chains.
  star = Matrix.of_ints(List.filled_by(250, i => {
    List.filled_by(250, j => 100 * if i == j { 7 } else { Int(min(i, j) == 0) * (i - 2 * j) })
  }))

  check("a star with a factor in its entries", star, last)
}
