// Chooses the elimination that suits a matrix, and runs it on every batch of primes.

import ./batch { Finished }
import ./determinant as gaussian
import ./hessenberg
import ./krylov
import ./matrix { Matrix }
import ./packed { Packed }
import ./primes { Prime }
import ./small
import ./plan
import ./lanczos
import ./interpolation
import ./tiled
import ./block_krylov

// With fewer rows, setting up the tiles for a polynomial takes longer than they save.
const least_tiled_rows = 32

pub fn determinant(matrix: Matrix, primes: [Prime]) -> Finished {
  if small.Entries.of(matrix) is some(entries) {
    return batch.finish_in_turn(primes, moduli => small.determinant(entries, moduli))
  }

  if plan.moments_for(matrix, primes.size, :determinant) is some(found) {
    return batch.finish_on_all_cores(primes, moduli => {
      lanczos.determinant(found, moduli) else gaussian.eliminate(Packed.of(matrix), moduli)
    })
  }

  entries = Packed.of(matrix)
  batch.finish_on_all_cores(primes, moduli => {
    tiled.determinant(entries, moduli) else gaussian.eliminate(entries, moduli)
  })
}

pub fn characteristic_polynomial(matrix: Matrix, primes: [Prime]) -> Finished {
  if krylov.Columns.of(matrix) is some(columns) {
    return batch.finish_in_turn(primes, moduli => {
      if krylov.polynomial(columns, moduli) is some(outcome) { return outcome }
      hessenberg.eliminate(Packed.of(matrix), moduli)
    })
  }

  if plan.moments_for(matrix, primes.size, :polynomial) is some(found) {
    return batch.finish_on_all_cores(primes, moduli => {
      if interpolation.characteristic_polynomial(found, moduli) is some(outcome) { return outcome }
      hessenberg.eliminate(Packed.of(matrix), moduli)
    })
  }

  entries = Packed.of(matrix)
  batch.finish_on_all_cores(primes, moduli => {
    if matrix.size() >= least_tiled_rows
        and block_krylov.characteristic_polynomial(entries, moduli) is some(outcome) {
      return outcome
    }

    hessenberg.eliminate(entries, moduli)
  })
}
