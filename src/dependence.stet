// Finds the rows of a matrix that are sums of whole multiples of others.
//
// An elimination modulo one small prime proposes each sum, and it only counts if it's exact in the
// integers. So a bad proposal, or a sum that's missed, can cost time but never change an answer.

import parallel
import ./integer { Integer }
import ./matrix { Matrix }
import ./natural { Natural, base }

// With 24 bits, a sum has room for a product from each of 65,536 rows.
const prime = (1 << 24) - 3

pub type Factor = Int where -prime < it < prime
pub data Term { at: Size, factor: Factor }

// The row is the sum of each term's factor times the row that it's at. None of those is such a sum.
pub data Sum { row: Size, terms: List<Term> }

// `nullity` counts the rows that are sums of others modulo the prime. The list leaves out any that
// would need fractions or long factors.
pub data Dependence { nullity: Size, sums: List<Sum> }

pub fn of_rows(matrix: Matrix) -> Dependence {
  Elimination { basis, dependent } = eliminate(matrix)
  found = parallel.map(dependent, reduced => {
    sum = Sum { row: reduced.row, terms: terms_of(basis, reduced.multiples) }
    if is_exact(matrix, sum) { some(sum) } else { none }
  })

  Dependence { nullity: dependent.size, sums: found.filter_map(sum => sum) }
}

fn is_exact(matrix: Matrix, sum: Sum) -> Bool {
  for column, entry in matrix.rows[sum.row] {
    if total(sum.terms, at => matrix.rows[at][column]) != entry { return false }
  }

  true
}

// Adds up each term's factor times the number that it's at.
pub inline fn total(terms: [Term], number_at: fn(Size) -> Integer) -> Integer {
  var short = 0, above = Natural.of_limbs([]), below = Natural.of_limbs([])
  for term in terms {
    n = number_at(term.at)
    if n.capped.abs() < base and short.abs() < 1 << 62 {
      short += n.capped * term.factor
    } else {
      edit side = if n.is_negative == (term.factor < 0) { above } else { below }
      side = side.plus(n.magnitude().times_word(u32(term.factor.abs())))
    }
  }

  if above.is_zero() and below.is_zero() { return Integer.of(short) }

  edit side = if short < 0 { below } else { above }
  side = side.plus(Natural.of(u64(short.abs())))
  if above.is_less_than(below) {
    integer.with_sign(true, below.minus(above))
  } else {
    integer.with_sign(false, above.minus(below))
  }
}

// A row, with a multiple of each pivot's row so far taken away. Its entries aren't yet below the
// prime.
type Reduced { row: Size, entries: List<u64>, multiples: List<u32> = [] }

// What was left of a row, from its first entry that isn't zero, and the inverse of that entry.
type Pivot { row: Size, column: Size, entries: List<u32>, inverse: u32, multiples: List<u32> }

type Elimination { basis: List<Pivot> = [], dependent: List<Reduced> = [] }

// The cores share this many rows at a time.
const rows_at_once = 32

// The shortest rows come first, since the longer are likelier to be whole multiples of them.
fn eliminate(matrix: Matrix) -> Elimination {
  lengths = parallel.map(matrix.rows, row => row.sum(entry => Int(entry.capped.abs())))
  order = List.filled_by(matrix.size(), row => row).sorted_by(row => lengths[row])

  var state = Elimination {}
  for rows in order.chunks(rows_at_once) {
    for reduced in take parallel.map(rows, row => {
      reduce(state.basis, Reduced { row, entries: matrix.rows[row].map(remainder) })
    }) {
      state.add(reduce(state.basis, reduced))
    }
  }

  state
}

fn remainder(n: Integer) -> u64 {
  var left = 0
  for at in reverse 0..n.limb_count() { left = (left * base + n.limb(at)) % prime }
  u64(if n.is_negative { prime - left } else { left })
}

// Goes on from the first pivot that the row hasn't had.
simd fn reduce(basis: [Pivot], take reduced: Reduced) -> Reduced {
  for pivot in basis[reduced.multiples.size..] {
    multiple = u32(reduced.entries[pivot.column] % prime * pivot.inverse % prime)
    reduced.multiples.push(multiple)
    take_away(edit reduced.entries[pivot.column..], multiple, pivot.entries)
  }

  reduced
}

inline fn take_away(edit sums: [u64], multiple: u32, terms: [u32]) {
  require sums.size == terms.size

  if multiple == 0 { return }
  negated = u32(prime - multiple)
  for at, edit sum in sums { sum = sum +% u64(negated) * u64(terms[at]) }
}

fn Elimination.add(edit self, take reduced: Reduced) {
  column = reduced.entries.find_where(entry => entry % prime != 0) else {
    @dependent.push(Reduced { ..reduced, entries: [] })
    return
  }

  entries = reduced.entries[column..].map(entry => u32(entry % prime))
  inverse = inverse_of(entries[0])
  @basis.push(Pivot { row: reduced.row, column, entries, inverse, multiples: reduced.multiples })
}

// By Fermat's little theorem.
fn inverse_of(n: u32) -> u32 {
  var power: u64 = 1
  for bit in reverse 0..24 {
    power = power * power % prime
    if ((prime - 2) >> bit) & 1 == 1 { power = power * n % prime }
  }

  u32(power)
}

// Takes multiples of what was left of the pivots' rows to factors of those rows themselves.
simd fn terms_of(basis: [Pivot], multiples: [u32]) -> List<Term> {
  var left = multiples.map(multiple => u64(multiple)), terms = List<Term>()
  for at, pivot in reverse basis[..left.size] {
    factor = Int(left[at] % prime)
    if factor == 0 { continue }

    terms.push(Term {
      at: pivot.row,
      factor: if factor > prime / 2 { factor - prime } else { factor },
    })

    take_away(edit left[..at], u32(factor), pivot.multiples)
  }

  terms
}
