// Fractions in their lowest terms, alone or over a common denominator.

part proofs/fractions

import parallel
import ./common_factor { are_quotients, divides_all, is_common_factor, quotients }
import ./integer { Integer }
import ./modular { Whole, divides }

// The denominator is positive, and no factor above 1 divides both it and the numerator.
pub type Fraction { pub readonly numerator: Integer, pub readonly denominator: Integer }
  claim is_in_lowest_terms([[@numerator]], @denominator.value())

pub Fraction is Equal

pub Fraction is Shown {
  fn text(self) -> Text {
    if @denominator == Integer.of(1) { "{@numerator}" } else { "{@numerator}/{@denominator}" }
  }
}

// Rows of numerators over one denominator. It's positive, and no factor above 1 divides both it and
// all of them.
pub type Solution {
  pub readonly numerators: List<List<Integer>>,
  pub readonly denominator: Integer,
}
  claim is_in_lowest_terms(@numerators, @denominator.value())

pub Solution is Equal

// The same for a single column, as a plain list.
pub type ColumnSolution {
  pub readonly numerators: List<Integer>,
  pub readonly denominator: Integer,
}
  claim is_in_lowest_terms([@numerators], @denominator.value())

pub ColumnSolution is Equal

pub spec fn is_in_lowest_terms(rows: [List<Integer>], denominator: Int) -> Bool {
  denominator > 0 and every k: Whole {
    if divides(k.value, denominator) and divides_all(k.value, rows) { k.value == 1 }
  }
}

pub spec fn Fraction.equals(self, numerator: Integer, denominator: Integer) -> Bool {
  @numerator.value() * denominator.value() == numerator.value() * @denominator.value()
}

// Whether each entry equals the one in its place in these rows, over this denominator.
pub spec fn Solution.equals(self, rows: [List<Integer>], denominator: Int) -> Bool {
  @numerators.size == rows.size and every i in 0..rows.size {
    @numerators[i].size == rows[i].size and every j in 0..rows[i].size {
      @numerators[i][j].value() * denominator == rows[i][j].value() * @denominator.value()
    }
  }
}

// Returns one entry in its own lowest terms. Rows and columns are counted from 0.
pub fn Solution.entry(self, row: Int, column: Int) -> Fraction {
  require 0 <= row < @numerators.size, 0 <= column < @numerators[row].size
  claim result.equals(@numerators[row][column], @denominator)

  fraction_of(@numerators[row][column], @denominator)
}

// Returns one entry in its own lowest terms. Rows are counted from 0.
pub fn ColumnSolution.entry(self, row: Int) -> Fraction {
  require 0 <= row < @numerators.size
  claim result.equals(@numerators[row], @denominator)

  fraction_of(@numerators[row], @denominator)
}

fn fraction_of(numerator: Integer, denominator: Integer) -> Fraction {
  proved require denominator.value() > 0
  claim result.equals(numerator, denominator)

  factor = integer.with_sign(false, common_factor.of([[numerator]], denominator))
  (above, below) = (quotients([numerator], factor)[0], quotients([denominator], factor)[0])
  proof leaves_lowest_terms(
    [[numerator]],
    denominator.value(),
    factor.value(),
    [[above]],
    below.value(),
  )
  Fraction { numerator: above, denominator: below }
}

// Cancels all that the numerators and the denominator have in common, and the denominator's sign.
pub fn in_lowest_terms(rows: [List<Integer>], denominator: Integer) -> Solution {
  require denominator != Integer.of(0)
  claim result.equals(rows, denominator.value())

  factor = integer.with_sign(denominator.is_negative, common_factor.of(rows, denominator))
  numerators = parallel.map(rows, row => quotients(row, factor))
  least = quotients([denominator], factor)[0]
  proof leaves_lowest_terms(rows, denominator.value(), factor.value(), numerators, least.value())
  Solution { numerators, denominator: least }
}

// Divides each entry by a positive number. It isn't a method, since other programs could call that.
pub fn divided(solution: Solution, factor: Integer) -> Solution {
  proved require factor.value() > 0
  claim result.equals(solution.numerators, solution.denominator.value() * factor.value())

  denominator = integer.with_sign(false, solution.denominator.magnitude().times(factor.magnitude()))
  in_lowest_terms(solution.numerators, denominator)
}

pub spec fn ColumnSolution.is_column_of(self, solution: Solution) -> Bool {
  @denominator == solution.denominator and solution.numerators == @numerators.map(n => [n])
}

pub fn only_column(solution: Solution) -> ColumnSolution {
  require solution.numerators.all(row => row.size == 1)
  claim result.is_column_of(solution)

  ColumnSolution {
    numerators: solution.numerators.map(row => row[0]),
    denominator: solution.denominator,
  }
}
