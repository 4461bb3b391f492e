// Checks the built package on random matrices, whose residues fill their whole range, as those of
// the matrices in large.stet don't.

import primelanes { Matrix }
import random
import ./modulo { check }
import ../support/numbers { random_integer }

// Each of these makes the longest sums of a different elimination.
fn check_long_sums() {
  var rng = random.new(1)
  for (size, digits) in [(400, 25), (500, 3), (300, 1), (200, 18), (60, 300), (12, 3000)] {
    rows = List.filled_by(size, _ => List.filled_by(size, _ => random_integer(digits, edit rng)))
    check("{size} rows of {digits} digits", Matrix.of(rows), edit rng)
  }
}

// Whatever limit an elimination puts on its entries, some of these are just inside it.
fn check_largest_entries() {
  var rng = random.new(2)
  for (size, repeats) in [(2, 4), (23, 4), (24, 8), (25, 1), (32, 1), (96, 1)] {
    for largest in List.filled_by(63, bits => Int.max_value() >> bits) + [99_999_999] {
      for _ in 0..repeats {
        rows =
          List.filled_by(size, _ => List.filled_by(size, _ => largest * (1 - 2 * rng.below(2))))
        check("{size} rows of {largest} with random signs", Matrix.of_ints(rows), edit rng)
      }
    }
  }
}

// The same for the moments that are found in floats.
fn check_largest_sparse_entries() {
  var rng = random.new(3)
  size = 160
  for bits in 1..=28 {
    var rows = List.filled(size, List.filled(size, 0))
    for i, edit row in rows {
      for column in [i, (i + 1) % size, rng.below(size), rng.below(size)] {
        row[column] = ((1 << bits) - 1) * (1 - 2 * rng.below(2))
      }
    }

    check("a sparse matrix with entries of {bits} bits", Matrix.of_ints(rows), edit rng)
  }
}

// Modulo the odd primes these are multiples of the identity, whose moments can't be eliminated. A
// lone one falls back by itself, and two in one batch hand the whole matrix to the next method.
fn check_handovers() {
  var rng = random.new(4)
  size = 250
  for odd_ones in [[268_435_367, 1], [268_435_399, 268_435_243], [268_435_361, 268_435_291]] {
    matrix = Matrix.of_ints(List.filled_by(size, i => List.filled_by(size, j => {
      (rng.below(19) - 9) * odd_ones[0] * odd_ones[1] + 2 * Int(i == j)
    })))

    name = "a matrix that's diagonal modulo {odd_ones}"
    check(name, matrix, edit rng)
    if primelanes.characteristic_polynomial(matrix).primes_set_aside != odd_ones.count(n => n > 1) {
      panic("the primes that were set aside for {name} are miscounted")
    }
  }
}

fn main() {
  check_handovers()
  check_long_sums()
  check_largest_entries()
  check_largest_sparse_entries()
}
