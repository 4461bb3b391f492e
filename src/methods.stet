// Finds an answer's remainders, for every batch of primes. The quicker eliminations can't finish
// every matrix, so `try_in_order` goes on to slower ones. It's the same for a determinant and a
// polynomial, and eliminations.stet has what differs between them.

import ./batch { Finished }
import ./eliminations { Eliminations, ForDeterminant, ForPolynomial }
import ./factored
import ./gauss
import ./matrix { Matrix }
import ./meaning
import ./packed { Packed }
import ./parts { Progress }
import ./plan { Plan }
import ./primes { Prime, are_prime }
import ./right_side { RightSide }
import ./small

// With fewer rows, one core in tiles is quicker than several that share Gauss's elimination.
const least_shared_rows = 256

// With fewer rows, looking for a matrix's parts takes longer than they save.
const least_split_rows = 64

pub fn determinant(matrix: Matrix, primes: [Prime]) -> Finished {
  proved require are_prime(primes)
  claim result.covers(primes)
  claim if small.suits(matrix) {
    batch.are_right(result.sources, [meaning.determinant(matrix)])
  }

  if small.Entries.of(matrix) is some(entries) { return batch.finish_determinant(primes, entries) }
  without_factor(ForDeterminant {}, matrix, primes)
}

// The same for so few primes that the cores have to share each batch, or be idle.
pub fn determinant_for_few(matrix: Matrix, primes: [Prime]) -> Finished {
  proved require are_prime(primes)
  claim result.covers(primes)
  claim if small.suits(matrix) {
    batch.are_right(result.sources, [meaning.determinant(matrix)])
  }

  if matrix.size() < least_shared_rows { return determinant(matrix, primes) }

  if plan.cheapest_for(matrix, primes.size, :determinant) is some(chosen)
      and from_moments(ForDeterminant {}, matrix, primes, chosen) is some(finished) {
    return finished
  }

  entries = Packed.of(matrix)
  batch.finish_in_turn(primes, moduli => gauss.determinant(entries, moduli, cores: :all))
}

pub fn characteristic_polynomial(matrix: Matrix, primes: [Prime]) -> Finished {
  proved require are_prime(primes)
  claim result.covers(primes)

  without_factor(ForPolynomial {}, matrix, primes)
}

// The numerators of Cramer's rule, row after row, and then the determinant.
pub fn solution(matrix: Matrix, side: RightSide, primes: [Prime]) -> Finished {
  require side.rows.size == matrix.size()
  proved require are_prime(primes)
  claim result.covers(primes)

  (entries, columns) = (Packed.of(matrix), Packed.of_side(side))
  batch.finish_on_all_cores(primes, moduli => gauss.solve(entries, columns, moduli))
}

// Takes any factor that's worth it out of the entries, and puts it back in the lanes.
fn without_factor(eliminations: any Eliminations, matrix: Matrix, primes: [Prime]) -> Finished {
  proved require are_prime(primes)
  claim result.covers(primes)

  if not primes.is_empty() and factored.for_moments(matrix) is some(shared) {
    return shared.put_back(primes, part_by_part(eliminations, shared.rest, primes))
  }

  part_by_part(eliminations, matrix, primes)
}

// The whole matrix is the first part, and usually the only one.
fn part_by_part(eliminations: any Eliminations, matrix: Matrix, primes: [Prime]) -> Finished {
  proved require are_prime(primes)
  claim result.covers(primes)

  parts.product(matrix, primes, (part, its_primes) => try_in_order(eliminations, part, its_primes))
}

fn try_in_order(eliminations: any Eliminations, matrix: Matrix, primes: [Prime]) -> Progress {
  proved require are_prime(primes)
  claim if result is :finished(finished) { finished.covers(primes) }

  // 1. Try the quickest elimination, which is that of the moments if they're worth finding.
  first_plan = plan.cheapest_for(matrix, primes.size, eliminations.goal())
  by_quickest = match first_plan {
    some(chosen) => from_moments(eliminations, matrix, primes, chosen)
    none => eliminations.without_moments(matrix, primes)
  }

  if by_quickest is some(finished) { return :finished(finished) }

  // 2. Split the matrix, and start again on each part.
  split = if matrix.size() < least_split_rows { :whole(0) } else { eliminations.split(matrix) }
  nullity = match take split {
    :parts(pieces) => return :split(pieces)
    :whole(count) => count
  }

  // 3. Widen the moments' block. It needs at least as many vectors as the eigenvalue 0 has.
  if first_plan is some(failed) {
    least_block = max(failed.shape.block + 1, nullity)
    by_wider = match eliminations.rearranged(matrix) {
      some(rearranged) => from_wider_moments(eliminations, rearranged, primes, least_block)
      none => from_wider_moments(eliminations, matrix, primes, least_block)
    }

    if by_wider is some(finished) { return :finished(finished) }
  }

  // 4. Eliminate the matrix itself, in a way that finishes any.
  :finished(eliminations.last_resort(matrix, primes))
}

// Returns none if the moments don't suit the matrix.
fn from_moments(
  eliminations: any Eliminations,
  matrix: Matrix,
  primes: [Prime],
  chosen: Plan,
) -> Finished? {
  proved require are_prime(primes)
  claim if result is some(finished) { finished.covers(primes) }

  found = chosen.moments(matrix)
  batch.attempt_on_all_cores(
    primes,
    moduli => eliminations.of_moments(found, moduli),
    moduli => eliminations.general(Packed.of(matrix), moduli),
  )
}

// Tries ever wider blocks, for as long as they're worth it.
fn from_wider_moments(
  eliminations: any Eliminations,
  matrix: Matrix,
  primes: [Prime],
  least_block: Size,
) -> Finished? {
  proved require are_prime(primes)
  claim if result is some(finished) { finished.covers(primes) }

  var least = least_block
  while plan.cheapest_for(matrix, primes.size, eliminations.goal(), least) is some(wider) {
    if from_moments(eliminations, matrix, primes, wider) is some(finished) { return finished }
    least = wider.shape.block + 1
  }

  none
}
