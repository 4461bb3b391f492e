// Exact determinants and characteristic polynomials of integer matrices.
//
// Each lane of a vector does the same elimination modulo a different small prime, and the answer is
// rebuilt from the remainders. So no number grows large until the very end.

pub module

import ./src/batch { Finished }
import ./src/bound as bounds
import ./src/estimate { Estimate }
import ./src/integer
import ./src/matrix as matrices
import ./src/meaning
import ./src/methods
import ./src/primes { Prime }
import ./src/rebuild

// An integer of any size. Make one with `Integer.of` or `Integer.parse`.
pub type Integer = integer.Integer

// A square matrix. Make one with `Matrix.of_ints` or `Matrix.of`.
pub type Matrix = matrices.Matrix

pub type NotSquare = matrices.NotSquare
pub type OutOfPrimes = primes.OutOfPrimes

// `primes_needed` is the fewest primes whose product exceeds twice the bound on the answer.
// `primes_set_aside` counts those of them that hit a zero pivot, and were finished separately.
pub data Answer<T> { value: T, primes_needed: Size, primes_set_aside: Size }

// Returns the exact determinant. That of a matrix with no rows is 1.
pub fn determinant(matrix: Matrix) -> Answer<Integer> fails OutOfPrimes {
  claim if succeeds { rebuild.from_remainders returned _ }
  claim before rebuild.from_remainders(chosen, _, _) {
    primes.product_of(chosen.primes) > 2 * meaning.determinant(matrix).abs()
  }

  var found = solve(matrix, bounds.of_determinant(matrix), 1, methods.determinant)
  Answer {
    value: found.value.swap_remove(0),
    primes_needed: found.primes_needed,
    primes_set_aside: found.primes_set_aside,
  }
}

// Returns the exact coefficients of det(xI - A). That of x^k is at position k, so there's one more
// than the matrix has rows, and the last is 1.
pub fn characteristic_polynomial(matrix: Matrix) -> Answer<List<Integer>> fails OutOfPrimes {
  claim if succeeds { rebuild.from_remainders returned _ }
  claim before rebuild.from_remainders(chosen, _, _) {
    every degree: Int {
      primes.product_of(chosen.primes) > 2 * meaning.coefficient(matrix, degree).abs()
    }
  }

  solve(
    matrix,
    bounds.of_coefficients(matrix),
    matrix.size() + 1,
    methods.characteristic_polynomial,
  )
}

// Returns the `count` numbers whose remainders `eliminate` finds, if none exceeds the bound.
fn solve(
  matrix: Matrix,
  bound: Estimate,
  count: Size,
  eliminate: fn(Matrix, [Prime]) -> Finished,
) -> Answer<List<Integer>> fails OutOfPrimes {
  chosen = primes.enough_for(bound)
  Finished { remainders, set_aside, .. } = eliminate(matrix, chosen.primes)
  Answer {
    value: rebuild.from_remainders(chosen, remainders, count),
    primes_needed: chosen.primes.size,
    primes_set_aside: set_aside,
  }
}
