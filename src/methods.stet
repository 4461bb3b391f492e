// Chooses the elimination that suits a matrix, and runs it on every batch of primes. The faster
// ones can't finish every matrix, and what they leave goes to Gauss's or Hessenberg's, which can.

import ./batch { Finished }
import ./block_krylov
import ./chains
import ./determinant as gaussian
import ./hessenberg
import ./interpolation
import ./krylov
import ./lanczos
import ./lanes { Moduli }
import ./matrix { Matrix }
import ./meaning
import ./moments { Moments }
import ./packed { Packed }
import ./pivots { Outcome }
import ./plan
import ./primes { Prime, are_prime }
import ./right_side { RightSide }
import ./small
import ./tiled

// With fewer rows, setting up the tiles takes longer than they save.
const least_tiled_rows = 32

// With fewer rows, one core in tiles is quicker than several that share Gauss's elimination.
const least_shared_rows = 256

pub fn determinant(matrix: Matrix, primes: [Prime]) -> Finished {
  proved require are_prime(primes)
  claim result.covers(primes)
  claim if small.suits(matrix) {
    batch.are_right(result.sources, [meaning.determinant(matrix)])
  }

  if small.Entries.of(matrix) is some(entries) { return batch.finish_determinant(primes, entries) }

  by_moments = from_moments(matrix, primes, :determinant, lanczos.determinant, gaussian.eliminate)
  if by_moments is some(finished) { return finished }
  from_entries(matrix, primes, tiled.determinant, gaussian.eliminate)
}

// The same for so few primes that the cores have to share each batch, or be idle.
pub fn determinant_for_few(matrix: Matrix, primes: [Prime]) -> Finished {
  proved require are_prime(primes)
  claim result.covers(primes)
  claim if small.suits(matrix) {
    batch.are_right(result.sources, [meaning.determinant(matrix)])
  }

  if matrix.size() < least_shared_rows { return determinant(matrix, primes) }

  by_moments = from_moments(matrix, primes, :determinant, lanczos.determinant, gaussian.eliminate)
  if by_moments is some(finished) { return finished }

  entries = Packed.of(matrix)
  batch.finish_in_turn(primes, moduli => gaussian.eliminate_on_all_cores(entries, moduli))
}

pub fn characteristic_polynomial(matrix: Matrix, primes: [Prime]) -> Finished {
  proved require are_prime(primes)
  claim result.covers(primes)

  if krylov.Columns.of(matrix) is some(columns) {
    return batch.finish_in_turn(primes, moduli => {
      if krylov.polynomial(columns, moduli) is some(outcome) { return outcome }
      hessenberg.eliminate(Packed.of(matrix), moduli)
    })
  }

  by_moments = from_moments(
    matrix, primes, :polynomial, interpolation.characteristic_polynomial, hessenberg.eliminate,
  )
  if by_moments is some(finished) { return finished }

  if matrix.size() >= least_tiled_rows and chains.suits(matrix) {
    entries = chains.Sparse.of(matrix)
    return batch.finish_on_all_cores(
      primes,
      moduli => chains.characteristic_polynomial(entries, moduli),
    )
  }

  from_entries(matrix, primes, block_krylov.characteristic_polynomial, hessenberg.eliminate)
}

// The numerators of Cramer's rule, row after row, and then the determinant.
pub fn solution(matrix: Matrix, side: RightSide, primes: [Prime]) -> Finished {
  require side.rows.size == matrix.size()
  proved require are_prime(primes)
  claim result.covers(primes)

  (entries, columns) = (Packed.of(matrix), Packed.of_side(side))
  batch.finish_on_all_cores(primes, moduli => gaussian.solve(entries, columns, moduli))
}

// Returns none if the moments aren't worth finding, or don't suit the matrix.
fn from_moments(
  matrix: Matrix,
  primes: [Prime],
  goal: plan.Goal,
  eliminate: pure fn(Moments, Moduli) -> Outcome?,
  general: pure fn(Packed, Moduli) -> Outcome,
) -> Finished? {
  proved require are_prime(primes)
  claim if result is some(finished) { finished.covers(primes) }

  found = try plan.moments_for(matrix, primes.size, goal)
  batch.attempt_on_all_cores(
    primes,
    moduli => eliminate(found, moduli),
    moduli => general(Packed.of(matrix), moduli),
  )
}

fn from_entries(
  matrix: Matrix,
  primes: [Prime],
  in_tiles: pure fn(Packed, Moduli) -> Outcome?,
  general: pure fn(Packed, Moduli) -> Outcome,
) -> Finished {
  proved require are_prime(primes)
  claim result.covers(primes)

  entries = Packed.of(matrix)
  if matrix.size() >= least_tiled_rows {
    by_tiles = batch.attempt_on_all_cores(
      primes,
      moduli => in_tiles(entries, moduli),
      moduli => general(entries, moduli),
    )

    if by_tiles is some(finished) { return finished }
  }

  batch.finish_on_all_cores(primes, moduli => general(entries, moduli))
}
