// Checks `is_singular` in the built package, at sizes that are too slow for a test.

import primelanes { Answer, Integer, Matrix }
import random
import ../support/numbers { parsed }

const first_primes = [
  268_435_399, 268_435_367, 268_435_361, 268_435_337, 268_435_331, 268_435_313, 268_435_291,
  268_435_273,
]

fn check_quick_no(name: Str, matrix: Matrix) {
  answer = primelanes.is_singular(matrix)
  if answer.value or answer.primes_needed != 8 { panic("{name} gave {answer}") }
}

// The first eight primes all give zero for these, so they need just what the determinant does.
fn check_to_the_bound(name: Str, matrix: Matrix, is_singular: Bool) {
  Answer { value, primes_needed, primes_set_aside } = primelanes.determinant(matrix)
  if (value == Integer.of(0)) != is_singular { panic("the determinant of {name} is wrong") }

  answer = primelanes.is_singular(matrix)
  if answer != Answer { value: is_singular, primes_needed, primes_set_aside } {
    panic("{name} gave {answer}")
  }
}

fn check_many_rows() {
  matrix = Matrix.of_ints(List.filled_by(1000, i => List.filled_by(1000, j => min(i, j) + 1)))
  check_quick_no("min(i, j)", matrix)

  whole = primelanes.determinant(matrix)
  if whole.value != Integer.of(1) or whole.primes_needed != 472 {
    panic("the determinant of min(i, j) gave {whole}")
  }
}

fn check_long_entries() {
  long = parsed("1" + "0".repeat(3000))
  matrix = Matrix.of(List.filled_by(100, i => {
    List.filled_by(100, j => if i == j { long } else { Integer.of(1) })
  }))

  check_quick_no("a diagonal of 10^3000", matrix)
  needed = primelanes.determinant(matrix).primes_needed
  if needed != 35_595 {
    panic("the determinant of a diagonal of 10^3000 took {needed} primes")
  }
}

// These sizes reach each elimination for a dense matrix. A diagonal that outweighs the rest of
// its row makes sure that a matrix isn't singular.
fn check_each_elimination() {
  var rng = random.new(1)
  for size in [12, 24, 25, 33, 64, 255, 256, 301, 530] {
    var rows = List.filled_by(size, i => List.filled_by(size, j => {
      if i == j { 1_000_000 } else { rng.below(1999) - 999 }
    }))

    check_quick_no("{size} rows", Matrix.of_ints(rows))

    var scaled = copy rows
    for at, prime in first_primes { scaled[at + 2] = rows[at + 2].map(n => n * prime) }
    check_to_the_bound("{size} rows with the primes as factors", Matrix.of_ints(scaled), false)

    rows[size / 2] = List.filled_by(size, j => 3 * rows[0][j] - rows[size - 1][j])
    check_to_the_bound("{size} dependent rows", Matrix.of_ints(rows), true)
  }
}

// Only one prime doesn't divide the determinant, and its lane is set aside by the first pivot. The
// rows are shuffled below that, so the tiles have no pivots, and the cores' shares have to swap.
fn check_lone_lane() {
  var rng = random.new(2)
  for size in [100, 301] {
    for lone in 0..first_primes.size {
      var rows = List.filled_by(size, i => List.filled_by(size, j => {
        if i == j { 999 } else if i < j and i >= 2 { rng.below(1999) - 999 } else { 0 }
      }))

      (rows[0][0], rows[0][1], rows[1][0], rows[1][1]) = (first_primes[lone], 1, 1, 0)
      for at, prime in first_primes {
        if at != lone { rows[size - 1 - at][size - 1 - at] = prime }
      }

      rng.shuffle(edit rows[2..])
      check_quick_no("{size} rows that only lane {lone} can tell", Matrix.of_ints(rows))
    }
  }
}

// These are sparse enough for one batch to work on their moments.
fn check_sparse() {
  var rng = random.new(3)
  size = 600
  var rows = List.filled(size, List.filled(size, 0))
  for i, edit row in rows {
    for column in [(i + 1) % size, rng.below(size), rng.below(size)] { row[column] = -1 }
    row[i] = 4 + rng.below(3)
  }

  check_quick_no("a sparse matrix", Matrix.of_ints(rows))
  rows[7] = rows[size - 1]
  check_to_the_bound("a sparse matrix with equal rows", Matrix.of_ints(rows), true)

  doubled = List.filled_by(size, i => List.filled_by(size, j => 2 * Int(i == j)))
  check_quick_no("twice the identity, whose moments can't be eliminated", Matrix.of_ints(doubled))
}

// The determinants of these matrices are refused, since their bounds have 60 million digits.
fn check_out_of_primes() {
  (long, zero) = (parsed("7".repeat(30_000_000)), Integer.of(0))
  check_quick_no("a diagonal of 30 million digits", Matrix.of([[long, zero], [zero, long]]))

  singular = Matrix.of([[long, long], [long, long]])
  answer = primelanes.is_singular(singular) catch primelanes.OutOfPrimes(_) { return }
  panic("eight zeros were taken for {answer}")
}

fn main() {
  check_many_rows()
  check_long_entries()
  check_each_elimination()
  check_lone_lane()
  check_sparse()
  check_out_of_primes()
}
