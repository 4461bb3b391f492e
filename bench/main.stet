// Times each answer on random matrices, from many small entries to a few huge ones.

import primelanes { Matrix }
import random
import ../support/numbers { random_integer }

fn random_matrix(size: Size, digits: Size) -> Matrix {
  var rng = random.new(1)
  Matrix.of(List.filled_by(size, _ => List.filled_by(size, _ => random_integer(digits, edit rng))))
}

// Prints the best time of the calls that fit in half a second. `run` returns the primes it needed.
fn report(
  name: Str,
  size: Size,
  digits: Size,
  run: fn(
    Matrix,
  ) -> Size fails primelanes.OutOfPrimes | primelanes.Singular | primelanes.WrongRowCount,
) {
  matrix = random_matrix(size, digits)
  began = Clock.monotonic()
  var best = 24h, primes: Size = 0
  while Clock.monotonic() - began < 500ms {
    start = Clock.monotonic()
    primes = run(matrix)
    best = min(best, Clock.monotonic() - start)
  }

  Console.print("{name}, {size} x {size}, entries of {digits} digits: {primes} primes in {best}")
}

fn main() {
  for (size, digits) in [(10, 3), (50, 3), (200, 3), (500, 3), (1000, 3), (50, 300), (10, 10_000)] {
    report("determinant", size, digits, matrix => primelanes.determinant(matrix).primes_needed)
  }

  for (size, digits) in [(10, 3), (50, 3), (200, 3), (500, 3), (50, 300), (10, 10_000)] {
    report("polynomial", size, digits, matrix => {
      primelanes.characteristic_polynomial(matrix).primes_needed
    })
  }

  for (size, digits) in [(10, 3), (50, 3), (200, 3), (500, 3), (50, 300), (10, 10_000)] {
    var rng = random.new(2)
    column = List.filled_by(size, _ => random_integer(digits, edit rng))
    report(
      "one column",
      size,
      digits,
      matrix => primelanes.solve_column(matrix, column).primes_needed,
    )
    report("inverse", size, digits, matrix => primelanes.inverse(matrix).primes_needed)
  }

  for (size, digits) in [(10, 3), (50, 3), (500, 3), (2000, 3), (50, 300), (150, 3000)] {
    report("determinant", size, digits, matrix => primelanes.determinant(matrix).primes_needed)
    report("is singular", size, digits, matrix => primelanes.is_singular(matrix).primes_needed)
  }
}
