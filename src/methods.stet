// Chooses the elimination that suits a matrix, and runs it on every batch of primes. The faster
// ones can't finish every matrix. What they leave is split into parts if it can be, and otherwise
// goes to Gauss's, Hessenberg's or the chains, which finish any.

import ./batch { Finished }
import ./block_krylov
import ./chains
import ./factored
import ./gauss
import ./hessenberg
import ./interpolation
import ./krylov
import ./lanczos
import ./lanes { Moduli }
import ./matrix { Matrix }
import ./meaning
import ./packed { Packed }
import ./parts { Progress }
import ./pivots { Outcome }
import ./plan { Goal, Plan }
import ./primes { Prime, are_prime }
import ./right_side { RightSide }
import ./scrambling { with_rows_shuffled }
import ./small
import ./tiled

// With fewer rows, setting up the tiles takes longer than they save.
const least_tiled_rows = 32

// With fewer rows, one core in tiles is quicker than several that share Gauss's elimination.
const least_shared_rows = 256

// With fewer rows, looking for a matrix's parts takes longer than they save.
const least_split_rows = 64

pub fn determinant(matrix: Matrix, primes: [Prime]) -> Finished {
  proved require are_prime(primes)
  claim result.covers(primes)
  claim if small.suits(matrix) {
    batch.are_right(result.sources, [meaning.determinant(matrix)])
  }

  if small.Entries.of(matrix) is some(entries) { return batch.finish_determinant(primes, entries) }
  finish(matrix, primes, :determinant)
}

// The same for so few primes that the cores have to share each batch, or be idle.
pub fn determinant_for_few(matrix: Matrix, primes: [Prime]) -> Finished {
  proved require are_prime(primes)
  claim result.covers(primes)
  claim if small.suits(matrix) {
    batch.are_right(result.sources, [meaning.determinant(matrix)])
  }

  if matrix.size() < least_shared_rows { return determinant(matrix, primes) }

  if plan.cheapest_for(matrix, primes.size, :determinant) is some(chosen)
      and from_moments(matrix, primes, chosen, :determinant) is some(finished) {
    return finished
  }

  entries = Packed.of(matrix)
  batch.finish_in_turn(primes, moduli => gauss.determinant(entries, moduli, cores: :all))
}

pub fn characteristic_polynomial(matrix: Matrix, primes: [Prime]) -> Finished {
  proved require are_prime(primes)
  claim result.covers(primes)

  finish(matrix, primes, :polynomial)
}

// The numerators of Cramer's rule, row after row, and then the determinant.
pub fn solution(matrix: Matrix, side: RightSide, primes: [Prime]) -> Finished {
  require side.rows.size == matrix.size()
  proved require are_prime(primes)
  claim result.covers(primes)

  (entries, columns) = (Packed.of(matrix), Packed.of_side(side))
  batch.finish_on_all_cores(primes, moduli => gauss.solve(entries, columns, moduli))
}

// Takes any factor that's worth it out of the entries, and puts it back in the lanes.
fn finish(matrix: Matrix, primes: [Prime], goal: Goal) -> Finished {
  proved require are_prime(primes)
  claim result.covers(primes)

  if not primes.is_empty() and factored.for_moments(matrix) is some(shared) {
    return shared.put_back(primes, part_by_part(shared.rest, primes, goal))
  }

  part_by_part(matrix, primes, goal)
}

fn part_by_part(matrix: Matrix, primes: [Prime], goal: Goal) -> Finished {
  proved require are_prime(primes)
  claim result.covers(primes)

  parts.product(matrix, primes, part => finish_or_split(part, primes, goal))
}

fn finish_or_split(matrix: Matrix, primes: [Prime], goal: Goal) -> Progress {
  proved require are_prime(primes)
  claim if result is :finished(finished) { finished.covers(primes) }

  match goal {
    :determinant => determinant_or_parts(matrix, primes)
    :polynomial => polynomial_or_parts(matrix, primes)
  }
}

fn determinant_or_parts(matrix: Matrix, primes: [Prime]) -> Progress {
  proved require are_prime(primes)
  claim if result is :finished(finished) { finished.covers(primes) }

  if plan.cheapest_for(matrix, primes.size, :determinant) is some(chosen) {
    if from_moments(matrix, primes, chosen, :determinant) is some(found) { return :finished(found) }
    nullity = match take parts.for_determinant(matrix) {
      :parts(pieces) => return :split(pieces)
      :whole(count) => count
    }

    least_block = max(chosen.shape.block + 1, nullity)
    by_wider = from_wider_moments(with_rows_shuffled(matrix), primes, least_block, :determinant)
    if by_wider is some(found) { return :finished(found) }
  }

  entries = Packed.of(matrix)
  if in_tiles(entries, primes, :determinant) is some(found) { return :finished(found) }
  :finished(batch.finish_on_all_cores(primes, moduli => gauss.determinant(entries, moduli)))
}

fn polynomial_or_parts(matrix: Matrix, primes: [Prime]) -> Progress {
  proved require are_prime(primes)
  claim if result is :finished(finished) { finished.covers(primes) }

  if krylov.Columns.of(matrix) is some(columns) {
    return :finished(batch.finish_in_turn(primes, moduli => {
      if krylov.polynomial(columns, moduli) is some(outcome) { return outcome }
      hessenberg.eliminate(Packed.of(matrix), moduli)
    }))
  }

  first_plan = plan.cheapest_for(matrix, primes.size, :polynomial)
  at_first = match first_plan {
    some(chosen) => from_moments(matrix, primes, chosen, :polynomial)
    none if chains.suits(matrix) => none
    none => in_tiles(Packed.of(matrix), primes, :polynomial)
  }

  if at_first is some(found) { return :finished(found) }
  if matrix.size() < least_split_rows { return :finished(any_polynomial(matrix, primes)) }

  nullity = match take parts.for_polynomial(matrix) {
    :parts(pieces) => return :split(pieces)
    :whole(count) => count
  }

  if first_plan is some(chosen) {
    by_wider = from_wider_moments(matrix, primes, max(chosen.shape.block + 1, nullity), :polynomial)
    if by_wider is some(found) { return :finished(found) }
  }

  :finished(any_polynomial(matrix, primes))
}

fn any_polynomial(matrix: Matrix, primes: [Prime]) -> Finished {
  proved require are_prime(primes)
  claim result.covers(primes)

  if chains.suits(matrix) {
    sparse = chains.Sparse.of(matrix)
    return batch.finish_on_all_cores(
      primes,
      moduli => chains.characteristic_polynomial(sparse, moduli),
    )
  }

  entries = Packed.of(matrix)
  batch.finish_on_all_cores(primes, moduli => hessenberg.eliminate(entries, moduli))
}

// Returns none if the moments don't suit the matrix.
fn from_moments(matrix: Matrix, primes: [Prime], chosen: Plan, goal: Goal) -> Finished? {
  proved require are_prime(primes)
  claim if result is some(finished) { finished.covers(primes) }

  found = chosen.moments(matrix)
  batch.attempt_on_all_cores(
    primes,
    moduli => match goal {
      :determinant => lanczos.determinant(found, moduli)
      :polynomial => interpolation.characteristic_polynomial(found, moduli)
    },
    moduli => eliminate(Packed.of(matrix), moduli, goal),
  )
}

// Tries ever wider blocks, for as long as they're worth it.
fn from_wider_moments(matrix: Matrix, primes: [Prime], least_block: Size, goal: Goal) -> Finished? {
  proved require are_prime(primes)
  claim if result is some(finished) { finished.covers(primes) }

  var least = least_block
  while plan.cheapest_for(matrix, primes.size, goal, least_block: least) is some(wider) {
    if from_moments(matrix, primes, wider, goal) is some(finished) { return finished }
    least = wider.shape.block + 1
  }

  none
}

// Returns none if the tiles don't suit the matrix.
fn in_tiles(entries: Packed, primes: [Prime], goal: Goal) -> Finished? {
  proved require are_prime(primes)
  claim if result is some(finished) { finished.covers(primes) }

  if entries.size < least_tiled_rows { return none }
  batch.attempt_on_all_cores(
    primes,
    moduli => match goal {
      :determinant => tiled.determinant(entries, moduli)
      :polynomial => block_krylov.characteristic_polynomial(entries, moduli)
    },
    moduli => eliminate(entries, moduli, goal),
  )
}

// These finish any matrix.
fn eliminate(entries: Packed, moduli: Moduli, goal: Goal) -> Outcome {
  claim result.moduli == moduli

  match goal {
    :determinant => gauss.determinant(entries, moduli)
    :polynomial => hessenberg.eliminate(entries, moduli)
  }
}
