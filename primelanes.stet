// Exact determinants, characteristic polynomials, solutions and inverses for integer matrices, and
// whether one is singular.
//
// Each lane of a vector does the same elimination modulo a different small prime, and the answer is
// rebuilt from the remainders. So no number grows large until the very end.

pub module

import ./src/batch { Finished, are_right }
import ./src/bound as bounds
import ./src/factored { Factored, is_multiple }
import ./src/fractions
import ./src/group
import ./src/integer
import ./src/lanes { width }
import ./src/matrix as matrices
import ./src/meaning { Table }
import ./src/methods
import ./src/modular { Whole, congruent }
import ./src/primes { Chosen, Prime, is_just_enough, product_of }
import ./src/proofs/chinese
import ./src/proofs/cramer
import ./src/proofs/scaling
import ./src/rebuild
import ./src/right_side { RightSide }

// An integer of any size. Make one with `Integer.of` or `Integer.parse`.
pub type Integer = integer.Integer

// A square matrix. Make one with `Matrix.of_ints` or `Matrix.of`.
pub type Matrix = matrices.Matrix

// `numerators` over the least positive `denominator` that will do. `entry` gives any one of them as
// a Fraction in its own lowest terms.
pub type Solution = fractions.Solution
pub type ColumnSolution = fractions.ColumnSolution
pub type Fraction = fractions.Fraction

pub type NotSquare = matrices.NotSquare
pub type OutOfPrimes = primes.OutOfPrimes
pub type WrongRowCount = right_side.WrongRowCount
pub type UnequalRows = right_side.UnequalRows

// The matrix's determinant is 0.
pub data Singular {}

pub Singular is Shown {
  fn text(self) -> Text { "the matrix is singular: its determinant is 0" }
}

// `primes_needed` is the fewest primes whose product exceeds twice the bound on the answer, or the
// first eight if they showed that a matrix isn't singular. A solution's bound may leave out a
// factor that all of A's entries share. `primes_set_aside` counts those of them that hit a zero
// pivot where another lane didn't, and were finished separately.
pub data Answer<T> { value: T, primes_needed: Size, primes_set_aside: Size }

// Returns the exact determinant. That of a matrix with no rows is 1.
pub fn determinant(matrix: Matrix) -> Answer<Integer> fails OutOfPrimes {
  claim if succeeds { rebuild.from_remainders returned _ }
  claim before rebuild.from_remainders(chosen, _, _) {
    product_of(chosen.primes) > 2 * meaning.determinant(matrix).abs()
  }

  // Every prime is finished and counted, and if those lanes are right, so is the answer.
  claim if succeeds {
    any methods.determinant(given, used) returned finished {
      given == matrix
        and is_just_enough(used, bounds.of_determinant(matrix).value())
        and reports(result.primes_needed, result.primes_set_aside, used, finished)
        and (not are_right(finished.sources, [meaning.determinant(matrix)])
          or result.value.value() == meaning.determinant(matrix))
    }
  }

  // The elimination for up to 24 rows of up to 8 digits is proved too.
  claim if succeeds and is_small(matrix) { result.value.value() == meaning.determinant(matrix) }

  chosen = primes.enough_for(bounds.of_determinant(matrix))
  finished = methods.determinant(matrix, chosen.primes)
  var found = rebuilt(
    chosen,
    finished,
    1,
    proof_only(meaning.Numbers { values: [meaning.determinant(matrix)] }),
  )
  Answer {
    value: found.value.swap_remove(0),
    primes_needed: found.primes_needed,
    primes_set_aside: found.primes_set_aside,
  }
}

// Returns whether the determinant is 0, without rebuilding it. A no nearly always takes at most
// eight primes. A yes takes all of the determinant's.
pub fn is_singular(matrix: Matrix) -> Answer<Bool> fails OutOfPrimes {
  spec exact = meaning.determinant(matrix)
  spec limit = bounds.of_determinant(matrix).value()

  // Either one batch says no, or every prime up to the bound is finished. Each is counted, and if
  // those lanes are right, so is the answer.
  claim if succeeds {
    (not result.value and any methods.determinant_for_few(given, used) returned finished {
      given == matrix and used.size == 8 and rests_on(result, exact, used, finished)
    })
      or any methods.determinant(given, used) returned finished {
        given == matrix
          and is_just_enough(used, limit)
          and product_of(used) > 2 * exact.abs()
          and rests_on(result, exact, used, finished)
      }
  }

  claim if succeeds and is_small(matrix) { result.value == (exact == 0) }

  // It goes past eight primes only if the first eight all gave zero.
  claim if succeeds and result.primes_needed > 8 {
    any methods.determinant_for_few(given, used) returned finished {
      given == matrix and used.size == 8 and finished.is_zero(used)
    }
  }

  // It asks for the same primes as the determinant does, or else takes no more than any choice
  // could.
  claim fails == (primes.enough_for(_) failed OutOfPrimes)
  claim before primes.enough_for(asked) { asked == bounds.of_determinant(matrix) }
  claim if succeeds {
    any primes.enough_for(_) returned chosen { result.primes_needed == chosen.primes.size }
      or every others: List<Prime> {
        if product_of(others) > 2 * limit { result.primes_needed <= others.size }
      }
  }

  bound = bounds.of_determinant(matrix)
  if primes.fills_a_batch(bound) {
    prove every others: List<Prime> {
      if product_of(others) > 2 * limit { others.size >= width }
    } by {
      if others.size < width { chinese.product_is_small(others, width - 1) }
    }

    first = primes.first(width)
    tried = methods.determinant_for_few(matrix, first)
    proof batch.zero_means_divisible(tried, first, matrix)
    if not tried.is_zero(first) {
      primes_set_aside = tried.count_set_aside(first)
      return Answer { value: false, primes_needed: width, primes_set_aside }
    }
  }

  // Zeros settle nothing short of the bound, since the determinant may be a multiple of the primes.
  all = primes.enough_for(bound).primes
  proof primes.product_is_large(all[..max(all.size - 1, 0)], width)
  finished = methods.determinant(matrix, all)
  prove if are_right(finished.sources, [exact]) { finished.is_zero(all) == (exact == 0) } by {
    batch.zero_means_divisible(finished, all, matrix)
    if finished.is_zero(all) { chinese.remainders_decide(all, 0, exact) }
  }

  Answer {
    value: finished.is_zero(all),
    primes_needed: all.size,
    primes_set_aside: finished.count_set_aside(all),
  }
}

// Returns the exact coefficients of det(xI - A). That of x^k is at position k, so there's one more
// than the matrix has rows, and the last is 1.
pub fn characteristic_polynomial(matrix: Matrix) -> Answer<List<Integer>> fails OutOfPrimes {
  claim if succeeds { rebuild.from_remainders returned _ }
  claim before rebuild.from_remainders(chosen, _, _) {
    every degree: Int {
      product_of(chosen.primes) > 2 * meaning.coefficient(matrix, degree).abs()
    }
  }

  // Every prime is finished and counted, and if those lanes are right, so is the answer.
  claim if succeeds {
    any methods.characteristic_polynomial(given, used) returned finished {
      given == matrix
        and is_just_enough(used, bounds.of_coefficients(matrix).value())
        and reports(result.primes_needed, result.primes_set_aside, used, finished)
        and (not are_right(finished.sources, meaning.coefficients(matrix))
          or are_exactly(result.value, meaning.coefficients(matrix)))
    }
  }

  chosen = primes.enough_for(bounds.of_coefficients(matrix))
  finished = methods.characteristic_polynomial(matrix, chosen.primes)
  rebuilt(
    chosen,
    finished,
    matrix.size() + 1,
    proof_only(meaning.Numbers { values: meaning.coefficients(matrix) }),
  )
}

// Returns the X for which A X = B, where A is the matrix and B has these rows.
pub fn solve(matrix: Matrix, take rows: List<List<Integer>>) -> Answer<Solution>
    fails WrongRowCount | UnequalRows | Singular | OutOfPrimes {
  claim (fails WrongRowCount) == ((old rows).size != matrix.rows.size)
  claim (fails UnequalRows)
    == ((old rows).size == matrix.rows.size and not right_side.are_equally_long(old rows))
  claim (fails Singular) == (solve_without_factor(matrix, _) failed Singular)
  claim if succeeds {
    any solve_without_factor(given, side) returned answer {
      given == matrix and side.rows == old rows and answer == result
    }
  }

  solve_without_factor(matrix, RightSide.of(rows, matrix.size()))
}

// The same for rows of Ints.
pub fn solve_ints(matrix: Matrix, rows: List<List<Int>>) -> Answer<Solution>
    fails WrongRowCount | UnequalRows | Singular | OutOfPrimes {
  claim (fails WrongRowCount) == (rows.size != matrix.rows.size)
  claim (fails UnequalRows)
    == (rows.size == matrix.rows.size and not right_side.are_equally_long(rows))
  claim (fails Singular) == (solve(matrix, _) failed Singular)
  claim if succeeds {
    any solve(given, integers) returned answer {
      given == matrix
        and answer == result
        and integers.size == rows.size
        and every i in 0..rows.size { are_exactly(integers[i], rows[i]) }
    }
  }

  solve(matrix, rows.map(row => row.map(Integer.of)))
}

// The same for a single column, which is given and returned as a plain list.
pub fn solve_column(matrix: Matrix, column: [Integer]) -> Answer<ColumnSolution>
    fails WrongRowCount | Singular | OutOfPrimes {
  claim (fails WrongRowCount) == (column.size != matrix.rows.size)
  claim (fails Singular) == (solve_without_factor(matrix, _) failed Singular)
  claim if succeeds {
    any solve_without_factor(given, side) returned answer {
      given == matrix
        and side.is_column(column)
        and result.value.is_column_of(answer.value)
        and result.primes_needed == answer.primes_needed
        and result.primes_set_aside == answer.primes_set_aside
    }
  }

  found = solve_without_factor(matrix, RightSide.of_column(column, matrix.size()))
  Answer {
    value: fractions.only_column(found.value),
    primes_needed: found.primes_needed,
    primes_set_aside: found.primes_set_aside,
  }
}

// The same for a column of Ints.
pub fn solve_column_ints(matrix: Matrix, column: [Int]) -> Answer<ColumnSolution>
    fails WrongRowCount | Singular | OutOfPrimes {
  claim (fails WrongRowCount) == (column.size != matrix.rows.size)
  claim (fails Singular) == (solve_column(matrix, _) failed Singular)
  claim if succeeds {
    any solve_column(given, integers) returned answer {
      given == matrix and are_exactly(integers, column) and answer == result
    }
  }

  solve_column(matrix, column.map(Integer.of))
}

// Returns the X for which A X is the identity.
pub fn inverse(matrix: Matrix) -> Answer<Solution> fails Singular | OutOfPrimes {
  claim (fails Singular) == (solve_without_factor(matrix, _) failed Singular)
  claim if succeeds {
    any solve_without_factor(given, side) returned answer {
      given == matrix and side.is_identity(matrix.rows.size) and answer == result
    }
  }

  solve_without_factor(matrix, RightSide.identity(matrix.size()))
}

// Solves for the matrix without the factor that its entries share, if that's worth taking out, and
// then divides by it.
fn solve_without_factor(matrix: Matrix, side: RightSide) -> Answer<Solution>
    fails Singular | OutOfPrimes {
  require side.rows.size == matrix.size()
  claim (fails Singular) == (solve_as_given(_, _) failed Singular)
  claim before solve_as_given(given, of_side) {
    of_side == side
      and (given == matrix or any factor: Whole { is_multiple(matrix, factor.value, given) })
      and (meaning.determinant(given) == 0) == (meaning.determinant(matrix) == 0)
  }

  claim if is_small(matrix) and (fails Singular) { meaning.determinant(matrix) == 0 }
  claim if is_small(matrix) and succeeds { meaning.determinant(matrix) != 0 }
  claim if succeeds {
    any solve_as_given(given, _) returned answer {
      result.primes_needed == answer.primes_needed
        and result.primes_set_aside == answer.primes_set_aside
        and (not is_solution(answer.value, given, side) or is_solution(result.value, matrix, side))
    }
  }

  Factored { factor, rest } =
    factored.for_solving(matrix, side) else return solve_as_given(matrix, side)

  // This is the factor that the claim on `solve_as_given` asks for.
  spec shared = Whole { value: factor.value() }
  prove is_multiple(matrix, shared.value, rest)
  proof scaling.keeps_zero(matrix, factor.value(), rest)
  found = solve_as_given(rest, side)
  value = fractions.divided(found.value, factor)
  prove if is_solution(found.value, rest, side) { is_solution(value, matrix, side) } by {
    scaling.divides_the_solution(value, found.value, matrix, factor.value(), rest, side)
  }

  Answer { value, primes_needed: found.primes_needed, primes_set_aside: found.primes_set_aside }
}

// Solves by Cramer's rule, with whatever factor the entries have.
fn solve_as_given(matrix: Matrix, side: RightSide) -> Answer<Solution>
    fails Singular | OutOfPrimes {
  spec wanted = meaning.numbers_of_system(matrix, side)

  require side.rows.size == matrix.size()
  claim (fails Singular)
    == any determinant(given) returned found { given == matrix and found.value.value() == 0 }
  claim if is_small(matrix) and (fails Singular) { meaning.determinant(matrix) == 0 }
  claim if is_small(matrix) and succeeds { meaning.determinant(matrix) != 0 }

  // Only the determinant is rebuilt before the system is eliminated.
  claim if succeeds {
    after methods.solution(_, _, _) returned _ { rebuild.from_remainders returned _ }
  }

  claim before rebuild.from_remainders(chosen, _, _) {
    product_of(chosen.primes) > 2 * meaning.determinant(matrix).abs()
      and (methods.solution never called
        or every n in wanted { product_of(chosen.primes) > 2 * n.abs() })
  }

  // Every prime is finished and counted, and if those lanes are right, so is the answer.
  claim if succeeds {
    any methods.solution(given, of_side, used) returned finished {
      given == matrix
        and of_side == side
        and is_just_enough(used, bounds.of_solution(matrix, side).value())
        and reports(result.primes_needed, result.primes_set_aside, used, finished)
        and (not are_right(finished.sources, wanted) or is_solution(result.value, matrix, side))
    }
  }

  // This comes first so that a singular matrix is refused even if B is too large for the primes.
  denominator = determinant(matrix).value
  if denominator == Integer.of(0) { fail Singular {} }

  (size, columns) = (matrix.size(), side.column_count)
  chosen = primes.enough_for(bounds.of_solution(matrix, side))
  finished = methods.solution(matrix, side, chosen.primes)
  spec is_right = are_right(finished.sources, wanted)
  found =
    rebuilt(chosen, finished, size * columns + 1, proof_only(meaning.Numbers { values: wanted }))
  if found.value[size * columns] != denominator { panic("both eliminations find one determinant") }

  rows = in_rows(found.value, size, columns)
  value = fractions.in_lowest_terms(rows, denominator)
  prove if is_right { is_solution(value, matrix, side) } by {
    prove every i in 0..size {
      every j in 0..columns { rows[i][j].value() == meaning.numerator(matrix, side, i, j) }
    } by {
      meaning.place_of_numerator(matrix, side, i, j)
      prove found.value[i * columns + j].value() == wanted[i * columns + j]
    }

    cramer.gives_the_solution(value, rows, matrix, side)
  }

  Answer { value, primes_needed: found.primes_needed, primes_set_aside: found.primes_set_aside }
}

fn in_rows(numbers: [Integer], size: Size, columns: Size) -> List<List<Integer>> {
  require size * columns <= numbers.size
  claim result.size == size and every i in 0..size {
    result[i].size == columns and every j in 0..columns { result[i][j] == numbers[i * columns + j] }
  }

  List.filled_by(size, row => copy numbers[row * columns..][..columns])
}

// The matrix isn't singular, and this is the one right answer.
spec fn is_solution(found: Solution, matrix: Matrix, side: RightSide) -> Bool {
  meaning.determinant(matrix) != 0
    and Table.of(found.numerators, found.denominator).is_the_solution(matrix, side)
}

// These are the limits that README.md promises, so they aren't taken from the code.
spec fn is_small(matrix: Matrix) -> Bool {
  matrix.rows.size <= 24 and every row in matrix.rows {
    every entry in row { entry.value().abs() <= 99_999_999 }
  }
}

spec fn reports(needed: Int, set_aside: Int, used: [Prime], finished: Finished) -> Bool {
  finished.covers(used)
    and primes.goes_down(used)
    and needed == used.size
    and set_aside == finished.sources.count(source => source.was_set_aside)
    and set_aside <= needed
}

spec fn rests_on(answer: Answer<Bool>, exact: Int, used: [Prime], finished: Finished) -> Bool {
  reports(answer.primes_needed, answer.primes_set_aside, used, finished)
    and (not are_right(finished.sources, [exact]) or answer.value == (exact == 0))
}

spec fn are_exactly(found: [Integer], wanted: [Int]) -> Bool {
  found.size == wanted.size and every i in 0..found.size { found[i].value() == wanted[i] }
}

fn rebuilt(
  chosen: Chosen,
  take finished: Finished,
  count: Size,
  wanted: ProofOnly<meaning.Numbers>,
) -> Answer<List<Integer>> {
  spec sources = (old finished).sources
  proved require finished.covers(chosen.primes), wanted.values.size == count
  proved require every n in wanted.values { 2 * n.abs() < product_of(chosen.primes) }
  claim reports(result.primes_needed, result.primes_set_aside, chosen.primes, old finished)
  claim result.value.size == count
    and (not are_right(sources, wanted.values) or are_exactly(result.value, wanted.values))

  primes_set_aside = finished.count_set_aside(chosen.primes)
  value = rebuild.from_remainders(chosen, take finished.remainders, count)
  prove every i in 0..count {
    if are_right(sources, wanted.values) { value[i].value() == wanted.values[i] }
  } by {
    // The rebuilt number has each source's remainder, and so has the true one.
    prove every at in 0..chosen.primes.size {
      congruent(value[i].value(), wanted.values[i], chosen.primes[at])
    }

    chinese.remainders_decide(chosen.primes, value[i].value(), wanted.values[i])
  }

  Answer { value, primes_needed: chosen.primes.size, primes_set_aside }
}
