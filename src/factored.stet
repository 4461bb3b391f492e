// A matrix as a number times another matrix, whose entries share no factor.

import parallel
import ./common_factor
import ./integer { Integer }
import ./matrix { Matrix }
import ./natural { Natural }

pub data Factored { factor: Integer, rest: Matrix }

pub spec fn is_multiple(matrix: Matrix, factor: Int, rest: Matrix) -> Bool {
  factor > 0 and rest.rows.size == matrix.rows.size and every i in 0..matrix.rows.size {
    common_factor.are_quotients(rest.rows[i], matrix.rows[i], factor)
  }
}

// Returns none if the entries share no factor as large as `least`, or are all zero.
pub fn of(matrix: Matrix, least: u32) -> Factored? {
  claim if result is some(found) { is_multiple(matrix, found.factor.value(), found.rest) }

  common = common_factor.of(matrix.rows, try shortest_entry(matrix))
  if common.is_less_than(Natural.of(least)) { return none }

  factor = integer.with_sign(false, common)
  rows = parallel.map(matrix.rows, row => common_factor.quotients(row, factor))
  rest = Matrix.of(rows) catch _ { panic("the quotients are as square as the matrix") }
  Factored { factor, rest }
}

// Of those that aren't zero. Starting from it saves finding what two long entries share.
fn shortest_entry(matrix: Matrix) -> Integer? {
  claim if result is some(entry) { entry.value() != 0 }

  var shortest: Integer? = none
  for row in matrix.rows {
    for entry in row {
      if entry.capped == 0 { continue }
      if entry.long is none { return entry }
      if shortest is some(n) and n.limb_count() <= entry.limb_count() { continue }
      shortest = entry
    }
  }

  shortest
}
