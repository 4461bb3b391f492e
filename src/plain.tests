// The plain versions that the tests compare against. They use std's big integers, and none of the
// package's arithmetic.

import big
import ./estimate { Estimate }
import ./matrix { Matrix }
import ./natural { Natural, base }
import ./primes { Prime }
import ./right_side { RightSide }
import ../support/numbers { to_integers }

pub type Rows = List<List<big.Integer>>

pub fn number(n: Int) -> big.Integer { big.Integer.from_int(n) }

pub fn rows_of(rows: List<List<Int>>) -> Rows { rows.map(row => row.map(number)) }

pub fn to_matrix(rows: Rows) -> Matrix { Matrix.of(to_integers(rows)) }

pub fn to_side(rows: Rows) -> RightSide { RightSide.of(to_integers(rows), rows.size) }

pub fn from_natural(n: Natural) -> big.Nat {
  var total = number(0)
  for limb in reverse n.limbs { total = total.mul_int(base).add_int(limb) }
  total.magnitude
}

pub fn from_estimate(n: Estimate) -> big.Integer { number(n.mantissa).shl(n.exponent) }

pub fn remainder(n: big.Integer, prime: Int) -> u32 {
  division = n.div_rem_floor(number(prime)) else panic("divided by zero")
  u32(division.remainder.to_int() else panic("a remainder is larger than its divisor"))
}

// The largest number that these primes can rebuild.
pub fn half_of_product(primes: [Prime]) -> big.Integer {
  var total = number(1)
  for prime in primes { total = total.mul_int(prime) }
  total.shr(1)
}

// Bareiss's elimination, in which every division is exact.
pub fn determinant(rows: Rows) -> big.Integer {
  var a = copy rows, previous = number(1), sign = 1
  for k in 0..a.size {
    offset = a[k..].find_where(row => not row[k].is_zero()) else return number(0)
    if offset > 0 {
      a.swap(k, k + offset)
      sign = -sign
    }

    for i in k + 1..a.size {
      for j in k + 1..a.size {
        a[i][j] = exact_quotient(a[i][j].mul(a[k][k]).sub(a[i][k].mul(a[k][j])), previous)
      }
    }

    previous = a[k][k]
  }

  previous.mul_int(sign)
}

// Cramer's rule: these over the determinant solve the system. A singular matrix has them too.
pub fn numerators(rows: Rows, side: Rows) -> Rows {
  List.filled_by(rows.size, unknown => List.filled_by(side[unknown].size, column => {
    var replaced = copy rows
    for i, edit row in replaced { row[unknown] = side[i][column] }
    determinant(replaced)
  }))
}

// The coefficients of det(xI - A), lowest first, by the method of Faddeev and LeVerrier. It has no
// pivots, so it shares no cases with an elimination.
pub fn characteristic_polynomial(rows: Rows) -> List<big.Integer> {
  size = rows.size
  var coefficients = List.filled(size + 1, number(1))
  var power = List.filled(size, List.filled(size, number(0)))
  for k in 1..=size {
    for i in 0..size { power[i][i] = power[i][i].add(coefficients[size - k + 1]) }
    power = product(rows, power)

    var trace_sum = number(0)
    for i in 0..size { trace_sum = trace_sum.add(power[i][i]) }
    coefficients[size - k] = exact_quotient(trace_sum, number(-k))
  }

  coefficients
}

pub fn product(a: Rows, b: Rows) -> Rows {
  a.map(row => List.filled_by(b[0].size, j => {
    var total = number(0)
    for k, entry in row { total = total.add(entry.mul(b[k][j])) }
    total
  }))
}

fn exact_quotient(n: big.Integer, divisor: big.Integer) -> big.Integer {
  division = n.div_rem_truncated(divisor) else panic("divided by zero")
  expect division.remainder.is_zero()
  division.quotient
}

test "the plain versions agree with answers that were worked out by hand" {
  rows = rows_of([[0, 2, 1], [3, -1, 4], [5, 0, 2]])
  expect determinant(rows) == number(33)
  expect characteristic_polynomial(rows) == [-33, -13, -1, 1].map(number)
  expect numerators(rows, rows_of([[1], [2], [3]])) == rows_of([[17], [13], [7]])
  expect determinant(rows_of([[1, 2], [2, 4]])) == number(0)
  expect determinant([]) == number(1)
}
