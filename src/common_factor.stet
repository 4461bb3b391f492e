// Finds the greatest factor that some integers share, and divides them by it.

import parallel
import ./division { Divisor }
import ./euclid { greatest_common_divisor }
import ./integer { Integer }
import ./modular { Whole, divides }
import ./natural { Natural }

pub spec fn divides_all(factor: Int, rows: [List<Integer>]) -> Bool {
  every i in 0..rows.size {
    every j in 0..rows[i].size { divides(factor, rows[i][j].value()) }
  }
}

spec fn has_common_divisors(factor: Int, rows: [List<Integer>], number: Int) -> Bool {
  factor > 0 and every k: Whole {
    divides(k.value, factor) == (divides(k.value, number) and divides_all(k.value, rows))
  }
}

pub spec fn is_common_factor(factor: Int, rows: [List<Integer>], number: Int) -> Bool {
  has_common_divisors(factor, rows, number)
    and divides(factor, number)
    and divides_all(factor, rows)
}

pub spec fn are_quotients(found: [Integer], row: [Integer], factor: Int) -> Bool {
  found.size == row.size and every j in 0..row.size { found[j].value() * factor == row[j].value() }
}

// Returns the greatest factor of both `number` and all the numbers in the rows. Usually the first
// few leave little or nothing in common, and the rest are quick.
pub fn of(rows: [List<Integer>], number: Integer) -> Natural {
  proved require number.value() != 0
  claim is_common_factor(result.value(), rows, number.value())

  var common = number.magnitude()
  for i, row in rows {
    invariant has_common_divisors(common.value(), rows[..i], number.value())

    if common.limbs == [1] { return common }
    if row.size < least_shared_row or not divides_row(common, row) {
      common = common_to_row(row, common)
    }
  }

  common
}

// With fewer numbers, a row isn't worth sharing among the cores.
pub const least_shared_row = 32

fn divides_row(factor: Natural, row: [Integer]) -> Bool {
  proved require factor.value() > 0
  claim if result {
    every j in 0..row.size { divides(factor.value(), row[j].value()) }
  }

  if factor.limbs is [limb] and row.all(n => n.long is none) {
    return row.all(n => n.capped % i32(limb) == 0)
  }

  divisor = divisor_for(row, factor)
  not parallel.map(row, n => goes_into(divisor, n)).has(false)
}

fn goes_into(divisor: Divisor, n: Integer) -> Bool {
  claim if result { divides(divisor.value.value(), n.value()) }

  divisor.divide(n.magnitude()).remainder.is_zero()
}

fn divisor_for(row: [Integer], take factor: Natural) -> Divisor {
  proved require factor.value() > 0
  claim result.value == old factor

  Divisor.new(factor, row.size, row.map(n => n.limb_count()).max() else 0)
}

fn common_to_row(row: [Integer], take common: Natural) -> Natural {
  proved require common.value() > 0
  claim result.value() > 0 and every k: Whole {
    divides(k.value, result.value())
      == (divides(k.value, (old common).value())
        and every j in 0..row.size { divides(k.value, row[j].value()) })
  }

  for at, n in row {
    invariant common.value() > 0 and every k: Whole {
      divides(k.value, common.value())
        == (divides(k.value, (old common).value())
          and every j in 0..at { divides(k.value, row[j].value()) })
    }

    if common.limbs == [1] { return common }
    common = greatest_common_divisor(common, n.magnitude())
  }

  common
}

// Divides each number by a factor of them all.
pub fn quotients(row: [Integer], factor: Integer) -> List<Integer> {
  proved require factor.value() != 0
  proved require every j in 0..row.size { divides(factor.value().abs(), row[j].value()) }
  claim are_quotients(result, row, factor.value())

  divisor = divisor_for(row, factor.magnitude())
  row.map(n => quotient(n, factor, divisor))
}

fn quotient(n: Integer, factor: Integer, divisor: Divisor) -> Integer {
  proved require divisor.value.value() == factor.value().abs()
  proved require divides(factor.value().abs(), n.value())
  claim result.value() * factor.value() == n.value()

  if n.long is none and factor.long is none { return Integer.of(n.capped / factor.capped) }

  divided = divisor.divide(n.magnitude())
  proof leaves_no_remainder(divided, n.value(), factor.value().abs())
  integer.with_sign(n.is_negative != factor.is_negative, divided.quotient)
}

proof fn leaves_no_remainder(divided: division.Division, n: Int, factor: Int) {
  require divided.is_of(n.abs(), factor), divides(factor, n)
  claim divided.remainder.value() == 0
}
