// Which eliminations find a determinant, and which find a polynomial. methods.stet says when each
// is tried.

import ./batch { Finished }
import ./block_krylov
import ./chains
import ./gauss
import ./hessenberg
import ./interpolation
import ./krylov
import ./lanczos
import ./lanes { Moduli }
import ./matrix { Matrix }
import ./moments { Moments }
import ./packed { Packed }
import ./parts { Split }
import ./pivots { Outcome }
import ./plan { Goal }
import ./primes { Prime, are_prime }
import ./scrambling { with_rows_shuffled }
import ./tiled

// An elimination that can't finish every matrix returns none for those that it can't.
pub trait Eliminations {
  goal(self) -> Goal

  // These are for one batch of primes.
  of_moments(self, moments: Moments, moduli: Moduli) -> Outcome?
  in_tiles(self, entries: Packed, moduli: Moduli) -> Outcome?
  general(self, entries: Packed, moduli: Moduli) -> Outcome

  // The quickest for a matrix whose moments aren't worth finding.
  without_moments(self, matrix: Matrix, primes: [Prime]) -> Finished?
    proved require are_prime(primes)

  split(self, matrix: Matrix) -> Split

  // A matrix with the same answer, whose moments are likelier to finish, if there is one.
  rearranged(self, matrix: Matrix) -> Matrix?

  last_resort(self, matrix: Matrix, primes: [Prime]) -> Finished
    proved require are_prime(primes)
}

pub data ForDeterminant {}

pub ForDeterminant is Eliminations {
  fn goal(self) -> Goal { :determinant }

  fn of_moments(self, moments: Moments, moduli: Moduli) -> Outcome? {
    lanczos.determinant(moments, moduli)
  }

  fn in_tiles(self, entries: Packed, moduli: Moduli) -> Outcome? {
    tiled.determinant(entries, moduli)
  }

  fn general(self, entries: Packed, moduli: Moduli) -> Outcome {
    gauss.determinant(entries, moduli)
  }

  // This always finishes, so such a matrix is never split.
  fn without_moments(self, matrix: Matrix, primes: [Prime]) -> Finished? {
    claim result is some(finished) and finished.covers(primes)

    @last_resort(matrix, primes)
  }

  fn split(self, matrix: Matrix) -> Split { parts.for_determinant(matrix) }

  fn rearranged(self, matrix: Matrix) -> Matrix? { with_rows_shuffled(matrix) }

  fn last_resort(self, matrix: Matrix, primes: [Prime]) -> Finished {
    claim result.covers(primes)

    entries = Packed.of(matrix)
    if attempt_in_tiles(self, entries, primes) is some(finished) { return finished }
    batch.finish_on_all_cores(primes, moduli => @general(entries, moduli))
  }
}

pub data ForPolynomial {}

pub ForPolynomial is Eliminations {
  fn goal(self) -> Goal { :polynomial }

  fn of_moments(self, moments: Moments, moduli: Moduli) -> Outcome? {
    interpolation.characteristic_polynomial(moments, moduli)
  }

  fn in_tiles(self, entries: Packed, moduli: Moduli) -> Outcome? {
    block_krylov.characteristic_polynomial(entries, moduli)
  }

  fn general(self, entries: Packed, moduli: Moduli) -> Outcome {
    hessenberg.eliminate(entries, moduli)
  }

  fn without_moments(self, matrix: Matrix, primes: [Prime]) -> Finished? {
    claim if result is some(finished) { finished.covers(primes) }

    if krylov.Columns.of(matrix) is some(columns) {
      return batch.finish_in_turn(primes, moduli => {
        if krylov.polynomial(columns, moduli) is some(outcome) { return outcome }
        @general(Packed.of(matrix), moduli)
      })
    }

    // A sparse matrix is left for its parts, or for the chains.
    if chains.suits(matrix) { none } else { attempt_in_tiles(self, Packed.of(matrix), primes) }
  }

  fn split(self, matrix: Matrix) -> Split { parts.for_polynomial(matrix) }

  // Shuffling its rows would change the polynomial.
  fn rearranged(self, _matrix: Matrix) -> Matrix? { none }

  fn last_resort(self, matrix: Matrix, primes: [Prime]) -> Finished {
    claim result.covers(primes)

    if chains.suits(matrix) {
      sparse = chains.Sparse.of(matrix)
      return batch.finish_on_all_cores(
        primes,
        moduli => chains.characteristic_polynomial(sparse, moduli),
      )
    }

    entries = Packed.of(matrix)
    batch.finish_on_all_cores(primes, moduli => @general(entries, moduli))
  }
}

// With fewer rows, setting up the tiles takes longer than they save.
pub const least_tiled_rows = 32

// Returns none if the tiles don't suit the matrix.
fn attempt_in_tiles(eliminations: any Eliminations, entries: Packed, primes: [Prime]) -> Finished? {
  proved require are_prime(primes)
  claim if result is some(finished) { finished.covers(primes) }

  if entries.size < least_tiled_rows { return none }
  batch.attempt_on_all_cores(
    primes,
    moduli => eliminations.in_tiles(entries, moduli),
    moduli => eliminations.general(entries, moduli),
  )
}
