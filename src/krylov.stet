// The characteristic polynomial of a small matrix, by Krylov's method.
//
// For the first unit vector v, it finds A v, A^2 v and so on up to A^n v, and eliminates to find
// the combination of them that's zero. If the first n are independent, that's the polynomial. The
// lanes share A's entries, which are small enough that its products are exact in floats.

import ./integer { Integer }
import ./lanes { Floats, Moduli, Wide, rounder, width }
import ./matrix { Matrix }
import ./pivots { Outcome, Pivots }
import ./primes as all_primes
import ./small { Grid, most_rows }

const entry_limit = 1 << 21

// Half of any prime, and 1 more for a quotient that was rounded badly.
const largest_remainder = all_primes.prime_limit / 2 + 1

// Zeros follow the matrix's own entries.
type Column = [F64; most_rows]

pub type Columns { columns: List<Column> } where 1 <= columns.size <= most_rows

spec fn norm(row: [Integer]) -> Int { row.sum(entry => entry.value().abs()) }

pub fn Columns.of(matrix: Matrix) -> Columns? {
  // A row times a vector of remainders is never too large for a float to hold exactly.
  claim if result is not none {
    every row in matrix.rows { norm(row) * largest_remainder <= lanes.largest_exact }
  }

  if not 1 <= matrix.size() <= most_rows { return none }

  var columns = List<Column>.filled(matrix.size(), [0.0; most_rows])
  for i, row in matrix.rows {
    for j, entry in row {
      invariant norm(row[..j]) <= j * entry_limit

      if not -entry_limit < entry.capped < entry_limit { return none }
      columns[j][i] = F64(entry.capped)
    }
  }

  Columns { columns }
}

// The remainders are those of the coefficients of det(xI - A), lowest first. Returns none if the
// first n - 1 vectors aren't independent in any live lane.
pub simd fn polynomial(matrix: Columns, moduli: Moduli) -> Outcome? {
  claim if result is some(outcome) { outcome.moduli == moduli }

  // Column k is for A^(k + 1) v. Only the first row has an entry of v itself, so it needs no
  // elimination, and is kept out of the grid.
  size = matrix.columns.size
  var cells = List<Wide>.filled(size * size, [0; width])
  match size.ceil_div(4) {
    1 => find_vectors<4>(matrix.columns, moduli, edit cells)
    2 => find_vectors<8>(matrix.columns, moduli, edit cells)
    3 => find_vectors<12>(matrix.columns, moduli, edit cells)
    4 => find_vectors<16>(matrix.columns, moduli, edit cells)
    5 => find_vectors<20>(matrix.columns, moduli, edit cells)
    else => find_vectors<24>(matrix.columns, moduli, edit cells)
  }

  // The prover can't follow a float's rounding this closely, so this is checked as it runs.
  if not moduli.finds_loose(cells) { panic("a float's remainder is within its prime of zero") }

  first_row = cells.split_off((size - 1) * size)
  var grid = Grid { size: size - 1, columns: size, cells }, pivots = Pivots.new()
  degree = grid.eliminate(moduli, edit pivots).steps + 1
  if degree < size - 1 { return none }

  // Starting from a plain 1, and not its form, makes every coefficient an ordinary remainder.
  var coefficients = List<Wide>.filled(degree + 1, [1; width])
  invert_pivots(grid, moduli, edit coefficients[1..degree])
  for row in reverse 0..degree - 1 {
    known = moduli.loose_dot(grid.cells[row * size..][row + 1..degree], coefficients[row + 2..])
    coefficients[row + 1] = moduli.times(known, moduli.minus(coefficients[row + 1]))
  }

  known = moduli.loose_dot(first_row[..degree], coefficients[1..])
  coefficients[0] = moduli.times(known, moduli.minus(lanes.widen(moduli.radix)))
  if degree < size { include_last_root(matrix, moduli, edit coefficients) }

  var remainders = List.filled(size + 1, lanes.zero)
  for at, coefficient in coefficients { remainders[at] = moduli.tighten(coefficient) }
  Outcome.new(moduli, pivots, remainders)
}

// The vectors of a singular matrix often fall one short, and give all the roots but one. That's
// what the others lack of the trace.
simd fn include_last_root(matrix: Columns, moduli: Moduli, edit coefficients: List<Wide>) {
  proved require moduli.are_loose(coefficients)
  claim moduli.are_loose(coefficients)

  var diagonal = 0.0
  for at, column in matrix.columns { diagonal += column[at] }
  sum = diagonal.to_int(-most_rows * entry_limit, most_rows * entry_limit)
    else panic("the entries are small")

  var root = copy coefficients[coefficients.size - 2]
  for k in 0..width { root[k] = root[k] +% moduli.primes[k] +% u64.wrap(sum) }
  negated_root = moduli.minus(moduli.times(root, lanes.widen(moduli.radix)))

  coefficients.insert(0, [0; width])
  for at in 0..coefficients.size - 1 {
    coefficients[at] =
      moduli.combine(lanes.widen(moduli.one), coefficients[at], negated_root, coefficients[at + 1])
  }
}

// Fills `cells` with a row for each of the matrix's, but with the first of them last. `rows` is the
// size rounded up, so that all the sums can stay in registers.
simd fn find_vectors<rows>(columns: [Column], moduli: Moduli, edit cells: [Wide]) {
  require 1 <= columns.size <= rows <= most_rows, cells.size == columns.size * columns.size

  size = columns.size
  var primes: Floats = [0.0; width], reciprocals: Floats = [0.0; width]
  for k in 0..width { primes[k] = F64(i32.wrap(moduli.primes[k])) }
  for k in 0..width { reciprocals[k] = 1.0 / primes[k] }

  var vector: [Floats; rows] = [[0.0; width]; rows]
  for i in 0..size { vector[i] = [columns[0][i]; width] }
  for power in 0..size {
    cells[(size - 1) * size + power] = loose(vector[0], primes)
    for i in 1..size { cells[(i - 1) * size + power] = loose(vector[i], primes) }
    if power + 1 == size { break }

    var sums: [Floats; rows] = [[0.0; width]; rows]
    for j in 0..size {
      factors = copy vector[j]
      for i in 0..rows { lanes.add_multiple(edit sums[i], columns[j][i], factors) }
    }

    for i in 0..rows { vector[i] = nearest_remainders(sums[i], primes, reciprocals) }
  }
}

// The remainders are at most half of the primes, and 1 more if the quotients were rounded badly.
inline fn nearest_remainders(sums: Floats, primes: Floats, reciprocals: Floats) -> Floats {
  var remainders: Floats = [0.0; width]
  for k in 0..width {
    negated_quotient = rounder - sums[k].mul_add(reciprocals[k], rounder)
    remainders[k] = negated_quotient.mul_add(primes[k], sums[k])
  }

  remainders
}

inline fn loose(remainders: Floats, primes: Floats) -> Wide {
  var wide: Wide = [0; width]
  for k in 0..width {
    wide[k] = (remainders[k] + (primes[k] + rounder)).bits() & 0xffff_ffff
  }

  wide
}

// Montgomery's trick: the inverse of the pivots' product gives that of each.
inline fn invert_pivots(grid: Grid, moduli: Moduli, edit inverses: [Wide]) {
  proved require moduli.are_loose(grid.cells), moduli.are_loose(inverses)
  claim moduli.are_loose(inverses)

  var product = lanes.widen(moduli.one)
  for row, edit before in inverses {
    before = product
    product = moduli.times(product, grid.cells[row * grid.columns + row])
  }

  var rest = lanes.widen(moduli.invert(moduli.tighten(product)))
  for row in reverse 0..inverses.size {
    inverses[row] = moduli.times(inverses[row], rest)
    rest = moduli.times(rest, grid.cells[row * grid.columns + row])
  }
}
