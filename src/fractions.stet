// Fractions in their lowest terms, alone or over a common denominator.

import parallel
import ./division
import ./euclid { greatest_common_divisor }
import ./integer { Integer }
import ./natural { Natural }

// The denominator is positive, and no factor above 1 divides both it and the numerator.
pub type Fraction { pub readonly numerator: Integer, pub readonly denominator: Integer }

pub Fraction is Equal

pub Fraction is Shown {
  fn text(self) -> Text {
    if @denominator == Integer.of(1) { "{@numerator}" } else { "{@numerator}/{@denominator}" }
  }
}

// Rows of numerators over one denominator. It's positive, and no factor above 1 divides both it and
// all of them.
pub type Solution {
  pub readonly numerators: List<List<Integer>>,
  pub readonly denominator: Integer,
}

pub Solution is Equal

// The same for a single column, as a plain list.
pub type ColumnSolution {
  pub readonly numerators: List<Integer>,
  pub readonly denominator: Integer,
}

pub ColumnSolution is Equal

// Returns one entry in its own lowest terms. Rows and columns are counted from 0.
pub fn Solution.entry(self, row: Int, column: Int) -> Fraction {
  require 0 <= row < @numerators.size, 0 <= column < @numerators[row].size

  fraction_of(@numerators[row][column], @denominator)
}

// Returns one entry in its own lowest terms. Rows are counted from 0.
pub fn ColumnSolution.entry(self, row: Int) -> Fraction {
  require 0 <= row < @numerators.size

  fraction_of(@numerators[row], @denominator)
}

fn fraction_of(numerator: Integer, denominator: Integer) -> Fraction {
  common = greatest_common_divisor(denominator.magnitude(), numerator.magnitude())
  factor = integer.with_sign(false, common)
  Fraction { numerator: quotient(numerator, factor), denominator: quotient(denominator, factor) }
}

// Cancels all that the numerators and the denominator have in common, and the denominator's sign.
pub fn in_lowest_terms(rows: [List<Integer>], denominator: Integer) -> Solution {
  require denominator != Integer.of(0)

  factor = integer.with_sign(denominator.is_negative, common_factor(rows, denominator))
  Solution {
    numerators: parallel.map(rows, row => row.map(n => quotient(n, factor))),
    denominator: quotient(denominator, factor),
  }
}

// Usually the first few numerators leave little or nothing in common, and the rest are quick.
fn common_factor(rows: [List<Integer>], denominator: Integer) -> Natural {
  var common = denominator.magnitude()
  for row in rows {
    for n in row {
      if common.limbs == [1] { return common }
      common = greatest_common_divisor(common, n.magnitude())
    }
  }

  common
}

fn quotient(n: Integer, factor: Integer) -> Integer {
  magnitude = division.divide(n.magnitude(), factor.magnitude()).quotient
  integer.with_sign(n.is_negative != factor.is_negative, magnitude)
}

pub fn only_column(solution: Solution) -> ColumnSolution {
  require solution.numerators.all(row => row.size == 1)

  ColumnSolution {
    numerators: solution.numerators.map(row => row[0]),
    denominator: solution.denominator,
  }
}
