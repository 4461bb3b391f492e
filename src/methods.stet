// Chooses the elimination that suits a matrix, and runs it on every batch of primes.

import ./batch { Finished }
import ./determinant as gaussian
import ./hessenberg
import ./krylov
import ./matrix as matrices { Matrix }
import ./primes { Prime }
import ./reducer { Reducer }
import ./small

pub fn determinant(matrix: Matrix, primes: [Prime]) -> Finished {
  if small.Entries.of(matrix) is some(entries) {
    return batch.finish_in_turn(primes, moduli => small.determinant(entries, moduli))
  }

  longest = matrices.longest_entry(matrix)
  batch.finish_on_all_cores(
    primes,
    moduli => gaussian.eliminate(matrix, Reducer.new(moduli, longest)),
  )
}

pub fn characteristic_polynomial(matrix: Matrix, primes: [Prime]) -> Finished {
  if krylov.Columns.of(matrix) is some(columns) {
    return batch.finish_in_turn(primes, moduli => {
      if krylov.polynomial(columns, moduli) is some(outcome) { return outcome }
      hessenberg.eliminate(matrix, Reducer.new(moduli, matrices.longest_entry(matrix)))
    })
  }

  longest = matrices.longest_entry(matrix)
  batch.finish_on_all_cores(primes, moduli => {
    hessenberg.eliminate(matrix, Reducer.new(moduli, longest))
  })
}
