// Chooses the elimination that suits a matrix, and runs it on every batch of primes. The faster
// ones can't finish every matrix. What they leave is split into parts if it can be, and otherwise
// goes to Gauss's, Hessenberg's or the chains, which finish any.

import parallel
import ./batch { Finished }
import ./block_krylov
import ./chains
import ./determinant as gaussian
import ./extended
import ./factored { Factored }
import ./hessenberg
import ./interpolation
import ./krylov
import ./lanczos
import ./lanes { Moduli }
import ./matrix { Matrix }
import ./meaning
import ./packed { Packed }
import ./parts
import ./pivots { Outcome }
import ./plan { Goal, Plan }
import ./polynomial
import ./primes { Prime, are_prime }
import ./reducer
import ./right_side { RightSide }
import ./small
import ./tiled

// With fewer rows, setting up the tiles takes longer than they save.
const least_tiled_rows = 32

// With fewer rows, one core in tiles is quicker than several that share Gauss's elimination.
const least_shared_rows = 256

// With fewer rows, looking for a matrix's parts takes longer than they save.
const least_split_rows = 64

// Only the moments gain from shorter entries. With fewer rows or a smaller factor, they gain less
// than it takes to divide the entries.
const least_factored_rows = 200
const least_factor = 16

pub fn determinant(matrix: Matrix, primes: [Prime]) -> Finished {
  proved require are_prime(primes)
  claim result.covers(primes)
  claim if small.suits(matrix) {
    batch.are_right(result.sources, [meaning.determinant(matrix)])
  }

  if small.Entries.of(matrix) is some(entries) { return batch.finish_determinant(primes, entries) }
  if from_rest(matrix, primes, :determinant) is some(finished) { return finished }

  if plan.cheapest_for(matrix, primes.size, :determinant) is some(chosen) {
    found = from_moments(matrix, primes, chosen, :determinant)
      else from_parts(matrix, primes, :determinant)
      else from_wider_moments(with_rows_shuffled(matrix), primes, chosen, :determinant)
    if found is some(finished) { return finished }
  }

  entries = Packed.of(matrix)
  in_tiles(entries, primes, :determinant)
    else batch.finish_on_all_cores(primes, moduli => gaussian.eliminate(entries, moduli))
}

// The same for so few primes that the cores have to share each batch, or be idle.
pub fn determinant_for_few(matrix: Matrix, primes: [Prime]) -> Finished {
  proved require are_prime(primes)
  claim result.covers(primes)
  claim if small.suits(matrix) {
    batch.are_right(result.sources, [meaning.determinant(matrix)])
  }

  if matrix.size() < least_shared_rows { return determinant(matrix, primes) }

  if plan.cheapest_for(matrix, primes.size, :determinant) is some(chosen)
      and from_moments(matrix, primes, chosen, :determinant) is some(finished) {
    return finished
  }

  entries = Packed.of(matrix)
  batch.finish_in_turn(primes, moduli => gaussian.eliminate_on_all_cores(entries, moduli))
}

pub fn characteristic_polynomial(matrix: Matrix, primes: [Prime]) -> Finished {
  proved require are_prime(primes)
  claim result.covers(primes)

  if krylov.Columns.of(matrix) is some(columns) {
    return batch.finish_in_turn(primes, moduli => {
      if krylov.polynomial(columns, moduli) is some(outcome) { return outcome }
      hessenberg.eliminate(Packed.of(matrix), moduli)
    })
  }

  if from_rest(matrix, primes, :polynomial) is some(finished) { return finished }

  found = match plan.cheapest_for(matrix, primes.size, :polynomial) {
    some(chosen) => from_moments(matrix, primes, chosen, :polynomial)
      else from_parts(matrix, primes, :polynomial)
      else from_wider_moments(matrix, primes, chosen, :polynomial)
    none if chains.suits(matrix) => from_parts(matrix, primes, :polynomial)
    none =>
      in_tiles(Packed.of(matrix), primes, :polynomial) else from_parts(matrix, primes, :polynomial)
  }

  if found is some(finished) { return finished }

  if chains.suits(matrix) {
    sparse = chains.Sparse.of(matrix)
    return batch.finish_on_all_cores(
      primes,
      moduli => chains.characteristic_polynomial(sparse, moduli),
    )
  }

  entries = Packed.of(matrix)
  batch.finish_on_all_cores(primes, moduli => hessenberg.eliminate(entries, moduli))
}

// The numerators of Cramer's rule, row after row, and then the determinant.
pub fn solution(matrix: Matrix, side: RightSide, primes: [Prime]) -> Finished {
  require side.rows.size == matrix.size()
  proved require are_prime(primes)
  claim result.covers(primes)

  (entries, columns) = (Packed.of(matrix), Packed.of_side(side))
  batch.finish_on_all_cores(primes, moduli => gaussian.solve(entries, columns, moduli))
}

// Returns none if the moments don't suit the matrix.
fn from_moments(matrix: Matrix, primes: [Prime], chosen: Plan, goal: Goal) -> Finished? {
  proved require are_prime(primes)
  claim if result is some(finished) { finished.covers(primes) }

  found = chosen.moments(matrix)
  batch.attempt_on_all_cores(
    primes,
    moduli => match goal {
      :determinant => lanczos.determinant(found, moduli)
      :polynomial => interpolation.characteristic_polynomial(found, moduli)
    },
    moduli => eliminate(Packed.of(matrix), moduli, goal),
  )
}

// Tries ever wider blocks than the one that failed, for as long as they're worth it.
fn from_wider_moments(matrix: Matrix, primes: [Prime], failed: Plan, goal: Goal) -> Finished? {
  proved require are_prime(primes)
  claim if result is some(finished) { finished.covers(primes) }

  var block = failed.shape.block
  while plan.cheapest_for(matrix, primes.size, goal, wider_than: block) is some(wider) {
    if from_moments(matrix, primes, wider, goal) is some(finished) { return finished }
    block = wider.shape.block
  }

  none
}

// An even number of swaps keeps the determinant, but scatters the eigenvalues that aren't 0.
fn with_rows_shuffled(matrix: Matrix) -> Matrix {
  size = matrix.size()
  var order = List.filled_by(size, row => row)
  for row in 1 + (size + 1) % 2..size { order.swap(row, extended.scrambled(row) % row) }
  Matrix.filled_by(size, (i, j) => matrix.rows[order[i]][j])
}

// Returns none if the tiles don't suit the matrix.
fn in_tiles(entries: Packed, primes: [Prime], goal: Goal) -> Finished? {
  proved require are_prime(primes)
  claim if result is some(finished) { finished.covers(primes) }

  if entries.size < least_tiled_rows { return none }
  batch.attempt_on_all_cores(
    primes,
    moduli => match goal {
      :determinant => tiled.determinant(entries, moduli)
      :polynomial => block_krylov.characteristic_polynomial(entries, moduli)
    },
    moduli => eliminate(entries, moduli, goal),
  )
}

// Returns none if the matrix can't be split.
fn from_parts(matrix: Matrix, primes: [Prime], goal: Goal) -> Finished? {
  proved require are_prime(primes)
  claim if result is some(finished) { finished.covers(primes) }

  if matrix.size() < least_split_rows { return none }
  split = match goal {
    :determinant => try parts.for_determinant(matrix)
    :polynomial => try parts.for_polynomial(matrix)
  }

  // A determinant is a polynomial with only a constant.
  finished = parallel.map(split, part => finish(part, primes, goal))
  batch.combined(primes, finished, polynomial.product_of_all)
}

// Takes a factor out of every entry, and puts it back in the lanes. Returns none if there's none
// that's worth it.
fn from_rest(matrix: Matrix, primes: [Prime], goal: Goal) -> Finished? {
  proved require are_prime(primes)
  claim if result is some(finished) { finished.covers(primes) }

  if matrix.size() < least_factored_rows { return none }
  Factored { factor, rest } = try factored.of(matrix, least_factor)
  packed_factor = Packed.of_row([factor])
  batch.combined(primes, [finish(rest, primes, goal)], (moduli, of_rest) => {
    polynomial.scaled(
      moduli,
      of_rest[0],
      reducer.residues(packed_factor, moduli)[0][0],
      rest.size(),
    )
  })
}

fn finish(matrix: Matrix, primes: [Prime], goal: Goal) -> Finished {
  proved require are_prime(primes)
  claim result.covers(primes)

  match goal {
    :determinant => determinant(matrix, primes)
    :polynomial => characteristic_polynomial(matrix, primes)
  }
}

// These finish any matrix.
fn eliminate(entries: Packed, moduli: Moduli, goal: Goal) -> Outcome {
  claim result.moduli == moduli

  match goal {
    :determinant => gaussian.eliminate(entries, moduli)
    :polynomial => hessenberg.eliminate(entries, moduli)
  }
}
