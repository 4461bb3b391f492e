// Fractions in their lowest terms, alone or over a common denominator.

part proofs/fractions

import parallel
import ./division { Divisor }
import ./euclid { greatest_common_divisor }
import ./integer { Integer }
import ./modular { Whole, divides }
import ./natural { Natural }

// The denominator is positive, and no factor above 1 divides both it and the numerator.
pub type Fraction { pub readonly numerator: Integer, pub readonly denominator: Integer }
  claim is_in_lowest_terms([[@numerator]], @denominator.value())

pub Fraction is Equal

pub Fraction is Shown {
  fn text(self) -> Text {
    if @denominator == Integer.of(1) { "{@numerator}" } else { "{@numerator}/{@denominator}" }
  }
}

// Rows of numerators over one denominator. It's positive, and no factor above 1 divides both it and
// all of them.
pub type Solution {
  pub readonly numerators: List<List<Integer>>,
  pub readonly denominator: Integer,
}
  claim is_in_lowest_terms(@numerators, @denominator.value())

pub Solution is Equal

// The same for a single column, as a plain list.
pub type ColumnSolution {
  pub readonly numerators: List<Integer>,
  pub readonly denominator: Integer,
}
  claim is_in_lowest_terms([@numerators], @denominator.value())

pub ColumnSolution is Equal

pub spec fn is_in_lowest_terms(rows: [List<Integer>], denominator: Int) -> Bool {
  denominator > 0 and every k: Whole {
    if divides(k.value, denominator) and divides_all(k.value, rows) { k.value == 1 }
  }
}

pub spec fn divides_all(factor: Int, rows: [List<Integer>]) -> Bool {
  every i in 0..rows.size {
    every j in 0..rows[i].size { divides(factor, rows[i][j].value()) }
  }
}

pub spec fn Fraction.equals(self, numerator: Integer, denominator: Integer) -> Bool {
  @numerator.value() * denominator.value() == numerator.value() * @denominator.value()
}

// Whether each entry equals the one in its place in these rows, over this denominator.
pub spec fn Solution.equals(self, rows: [List<Integer>], denominator: Int) -> Bool {
  @numerators.size == rows.size and every i in 0..rows.size {
    @numerators[i].size == rows[i].size and every j in 0..rows[i].size {
      @numerators[i][j].value() * denominator == rows[i][j].value() * @denominator.value()
    }
  }
}

// Returns one entry in its own lowest terms. Rows and columns are counted from 0.
pub fn Solution.entry(self, row: Int, column: Int) -> Fraction {
  require 0 <= row < @numerators.size, 0 <= column < @numerators[row].size
  claim result.equals(@numerators[row][column], @denominator)

  fraction_of(@numerators[row][column], @denominator)
}

// Returns one entry in its own lowest terms. Rows are counted from 0.
pub fn ColumnSolution.entry(self, row: Int) -> Fraction {
  require 0 <= row < @numerators.size
  claim result.equals(@numerators[row], @denominator)

  fraction_of(@numerators[row], @denominator)
}

fn fraction_of(numerator: Integer, denominator: Integer) -> Fraction {
  proved require denominator.value() > 0
  claim result.equals(numerator, denominator)

  factor = integer.with_sign(false, common_factor([[numerator]], denominator))
  (above, below) = (quotients([numerator], factor)[0], quotients([denominator], factor)[0])
  proof leaves_lowest_terms(
    [[numerator]],
    denominator.value(),
    factor.value(),
    [[above]],
    below.value(),
  )
  Fraction { numerator: above, denominator: below }
}

// Cancels all that the numerators and the denominator have in common, and the denominator's sign.
pub fn in_lowest_terms(rows: [List<Integer>], denominator: Integer) -> Solution {
  require denominator != Integer.of(0)
  claim result.equals(rows, denominator.value())

  factor = integer.with_sign(denominator.is_negative, common_factor(rows, denominator))
  numerators = parallel.map(rows, row => quotients(row, factor))
  least = quotients([denominator], factor)[0]
  proof leaves_lowest_terms(rows, denominator.value(), factor.value(), numerators, least.value())
  Solution { numerators, denominator: least }
}

// Divides each entry by a positive number.
pub fn Solution.over(self, factor: Integer) -> Solution {
  proved require factor.value() > 0
  claim result.equals(@numerators, @denominator.value() * factor.value())

  denominator = integer.with_sign(false, @denominator.magnitude().times(factor.magnitude()))
  in_lowest_terms(@numerators, denominator)
}

// Usually the first few numerators leave little or nothing in common, and the rest are quick.
pub fn common_factor(rows: [List<Integer>], denominator: Integer) -> Natural {
  proved require denominator.value() != 0
  claim is_common_factor(result.value(), rows, denominator.value())

  var common = denominator.magnitude()
  for i, row in rows {
    invariant has_common_divisors(common.value(), rows[..i], denominator.value())

    if common.limbs == [1] { return common }
    if row.size < least_shared_row or not divides_row(common, row) {
      common = common_to_row(row, common)
    }
  }

  common
}

// With fewer numbers, a row isn't worth sharing among the cores.
const least_shared_row = 32

fn divides_row(factor: Natural, row: [Integer]) -> Bool {
  proved require factor.value() > 0
  claim if result {
    every j in 0..row.size { divides(factor.value(), row[j].value()) }
  }

  if factor.limbs is [limb] and row.all(n => n.long is none) {
    return row.all(n => n.capped % i32(limb) == 0)
  }

  divisor = divisor_for(row, factor)
  not parallel.map(row, n => goes_into(divisor, n)).has(false)
}

fn goes_into(divisor: Divisor, n: Integer) -> Bool {
  claim if result { divides(divisor.value.value(), n.value()) }

  divisor.divide(n.magnitude()).remainder.is_zero()
}

fn divisor_for(row: [Integer], take factor: Natural) -> Divisor {
  proved require factor.value() > 0
  claim result.value == old factor

  Divisor.new(factor, row.size, row.map(n => n.limb_count()).max() else 0)
}

fn common_to_row(row: [Integer], take common: Natural) -> Natural {
  proved require common.value() > 0
  claim result.value() > 0 and every k: Whole {
    divides(k.value, result.value())
      == (divides(k.value, (old common).value())
        and every j in 0..row.size { divides(k.value, row[j].value()) })
  }

  for at, n in row {
    invariant common.value() > 0 and every k: Whole {
      divides(k.value, common.value())
        == (divides(k.value, (old common).value())
          and every j in 0..at { divides(k.value, row[j].value()) })
    }

    if common.limbs == [1] { return common }
    common = greatest_common_divisor(common, n.magnitude())
  }

  common
}

pub fn quotients(row: [Integer], factor: Integer) -> List<Integer> {
  proved require factor.value() != 0
  proved require every j in 0..row.size { divides(factor.value().abs(), row[j].value()) }
  claim are_quotients(result, row, factor.value())

  divisor = divisor_for(row, factor.magnitude())
  row.map(n => quotient(n, factor, divisor))
}

fn quotient(n: Integer, factor: Integer, divisor: Divisor) -> Integer {
  proved require divisor.value.value() == factor.value().abs()
  proved require divides(factor.value().abs(), n.value())
  claim result.value() * factor.value() == n.value()

  if n.long is none and factor.long is none { return Integer.of(n.capped / factor.capped) }

  divided = divisor.divide(n.magnitude())
  proof leaves_no_remainder(divided, n.value(), factor.value().abs())
  integer.with_sign(n.is_negative != factor.is_negative, divided.quotient)
}

pub spec fn ColumnSolution.is_column_of(self, solution: Solution) -> Bool {
  @denominator == solution.denominator and solution.numerators == @numerators.map(n => [n])
}

pub fn only_column(solution: Solution) -> ColumnSolution {
  require solution.numerators.all(row => row.size == 1)
  claim result.is_column_of(solution)

  ColumnSolution {
    numerators: solution.numerators.map(row => row[0]),
    denominator: solution.denominator,
  }
}
