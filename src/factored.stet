// Takes out the factor that all of a matrix's entries share, where that's worth doing.

import parallel
import ./batch { Finished }
import ./bound as bounds
import ./common_factor
import ./integer { Integer }
import ./matrix { Matrix }
import ./natural { Natural }
import ./packed { Packed }
import ./polynomial
import ./primes { Prime, are_prime }
import ./reducer
import ./right_side { RightSide }

// A matrix as a number times another matrix, whose entries share no factor.
pub data Factored { factor: Integer, rest: Matrix }

pub spec fn is_multiple(matrix: Matrix, factor: Int, rest: Matrix) -> Bool {
  factor > 0 and rest.rows.size == matrix.rows.size and every i in 0..matrix.rows.size {
    common_factor.are_quotients(rest.rows[i], matrix.rows[i], factor)
  }
}

// With fewer rows, a factor costs a solution little, and looking for one isn't worth it. A user can
// tell, since this changes the count of primes.
pub const least_rows_for_solving = 32

// A factor would be in the determinant once for each row, only to be cancelled. So any is worth
// taking out, unless that would get a system solved that's too large for the primes.
pub fn for_solving(matrix: Matrix, side: RightSide) -> Factored? {
  require side.rows.size == matrix.size()
  claim if result is some(found) {
    is_multiple(matrix, found.factor.value(), found.rest)
      and matrix.size() >= least_rows_for_solving
  }

  if matrix.size() < least_rows_for_solving { return none }
  if not primes.is_well_within(bounds.of_solution(matrix, side)) { return none }
  of(matrix, 2)
}

// With fewer rows or a smaller factor, the moments gain less than it takes to divide the entries.
pub const least_rows_for_moments = 200
pub const least_factor_for_moments = 16

// A determinant or a polynomial has the factor in it, and so needs as many primes either way. Only
// the moments gain from shorter entries.
pub fn for_moments(matrix: Matrix) -> Factored? {
  if matrix.size() < least_rows_for_moments { none } else { of(matrix, least_factor_for_moments) }
}

// Takes the determinant or the polynomial of the rest to that of the whole matrix, in the lanes.
pub fn Factored.put_back(self, primes: [Prime], take of_rest: Finished) -> Finished {
  proved require are_prime(primes), of_rest.covers(primes)
  claim result.covers(primes)

  (factor, size) = (Packed.of_row([@factor]), @rest.size())
  batch.combined(primes, [of_rest], (moduli, remainders) => {
    polynomial.scaled(moduli, remainders[0], reducer.residues(factor, moduli)[0][0], size)
  })
}

// Returns none if the entries share no factor as large as `least`, or are all zero.
fn of(matrix: Matrix, least: u32) -> Factored? {
  claim if result is some(found) { is_multiple(matrix, found.factor.value(), found.rest) }

  common = common_factor.of(matrix.rows, try shortest_entry(matrix))
  if common.is_less_than(Natural.of(least)) { return none }

  factor = integer.with_sign(false, common)
  rows = parallel.map(matrix.rows, row => common_factor.quotients(row, factor))
  rest = Matrix.of(rows) catch _ { panic("the quotients are as square as the matrix") }
  Factored { factor, rest }
}

// Of those that aren't zero. Starting from it saves finding what two long entries share.
fn shortest_entry(matrix: Matrix) -> Integer? {
  claim if result is some(entry) { entry.value() != 0 }

  var shortest: Integer? = none
  for row in matrix.rows {
    for entry in row {
      if entry.capped == 0 { continue }
      if entry.long is none { return entry }
      if shortest is some(n) and n.limb_count() <= entry.limb_count() { continue }
      shortest = entry
    }
  }

  shortest
}
