import big
import ./src/plain { number, rows_of, to_matrix }
import ./src/samples { Sample, System, first_primes }
import ./support/numbers { from_integer, from_integers, to_integer, to_integers }

fn determinant_text(rows: List<List<Int>>) -> Text {
  determinant(Matrix.of_ints(rows)).value.text()
}

test determinant_text {
  []                                 => "1"
  [[0]]                              => "0"
  [[-7]]                             => "-7"
  [[0, 1], [1, 0]]                   => "-1"
  [[1, 2, 3], [4, 5, 6], [7, 8, 9]]  => "0"
  [[0, 2, 1], [3, -1, 4], [5, 0, 2]] => "33"
  [[1 << 62, 1], [1, -(1 << 62)]]    => "-21267647932558653966460912964485513217"
}

test "a determinant equals the plain big-integer one" (sample: Sample) {
  rows = sample.rows()
  expect determinant(to_matrix(rows)).value == to_integer(plain.determinant(rows))
}

test "every kind of sample has the plain determinant" {
  rows = samples.draw(each(2, 5, 9), each(samples.Entries.all), each(samples.Shape.all), 1)
  expect determinant(to_matrix(rows)).value == to_integer(plain.determinant(rows))
}

test "a determinant that's a multiple of the first primes isn't taken for zero" {
  size = first_primes.size
  rows = rows_of(List.filled_by(size, i => {
    List.filled_by(size, j => if i + j == size - 1 { Int(first_primes[i]) } else { 0 })
  }))

  answer = determinant(to_matrix(rows))
  expect answer.value == to_integer(plain.determinant(rows)) and answer.value.is_negative
  expect answer.primes_needed == size + 1
}

test "a number that agrees with a small one for many primes isn't taken for it" {
  var product = number(1)
  for prime in first_primes { product = product.mul_int(prime) }
  entry = product.mul_int(each(1, -1)).add_int(each(1, -1))
  expect determinant(to_matrix([[entry]])).value == to_integer(entry)
}

test "the sign is right on both sides of the point where another prime is needed" {
  half = first_primes[0] / 2
  (size, needed) = each((half, 1), (half + 1, 2))
  entry = size * each(1, -1)
  expect determinant(Matrix.of_ints([[entry]]))
    == Answer { value: Integer.of(entry), primes_needed: needed, primes_set_aside: 0 }
}

test "a row of zeros needs no primes" {
  expect determinant(Matrix.of_ints([[1, 2], [0, 0]]))
    == Answer { value: Integer.of(0), primes_needed: 0, primes_set_aside: 0 }
}

test "a prime that hits a zero pivot is counted, and finished" {
  p = first_primes[0]
  expect determinant(Matrix.of_ints([[p, 2], [3, 1]]))
    == Answer { value: Integer.of(p - 6), primes_needed: 2, primes_set_aside: 1 }
}

fn singular_answer(rows: List<List<Int>>) -> (Bool, Size, Size) {
  answer = is_singular(Matrix.of_ints(rows))
  (answer.value, answer.primes_needed, answer.primes_set_aside)
}

test singular_answer {
  [[0, 2, 1], [3, -1, 4], [5, 0, 2]] => (false, 1, 0)
  [[1, 2], [2, 4]]                   => (true, 1, 0)
  [[1, 2, 3], [4, 5, 6], [7, 8, 9]]  => (true, 1, 0)
  [[1, 2, 3], [4, 5, 6], [7, 8, 10]] => (false, 1, 0)
  []                                 => (false, 1, 0)
  [[0]]                              => (true, 0, 0)
}

test "a row or a column of zeros is singular with no primes, however long the other entries are" {
  (zero, one, long) = (number(0), number(1), number(10).pow(each(60, 3000)))
  rows: plain.Rows = each([[zero, zero], [long, one]], [[zero, long], [zero, one]])
  expect is_singular(to_matrix(rows))
    == Answer { value: true, primes_needed: 0, primes_set_aside: 0 }
}

test "long entries that nearly cancel are told from those that do" {
  e = number(10).pow(20)
  nearly = is_singular(to_matrix([[e, e.add_int(1)], [e.add_int(-1), e]]))
  expect not nearly.value and nearly.primes_needed == 5

  wholly = is_singular(to_matrix([[e, e.mul_int(2)], [e.mul_int(3), e.mul_int(6)]]))
  expect wholly.value and wholly.primes_needed == 5
}

// The product of the first primes, apart from any one that's left out.
fn product_of_first(count: Size, left_out: Size? = none) -> big.Integer {
  var product = number(1)
  for at, prime in first_primes[..count] {
    if at != left_out { product = product.mul_int(prime) }
  }

  product
}

fn expect_plain_singularity(rows: plain.Rows) {
  (answer, whole) = (is_singular(to_matrix(rows)), determinant(to_matrix(rows)))
  exact = plain.determinant(rows)
  expect answer.value == exact.is_zero()

  first_give_zero = first_primes[..8].all(prime => plain.remainder(exact, prime) == 0)
  if first_give_zero or whole.primes_needed <= 8 {
    expect answer.primes_needed == whole.primes_needed
    expect answer.primes_set_aside == whole.primes_set_aside
  } else {
    expect answer.primes_needed == 8
  }
}

test "a matrix is singular just when the plain determinant is zero" (sample: Sample) {
  expect_plain_singularity(sample.rows())
}

test "every kind of sample is singular just when the plain determinant is zero" {
  expect_plain_singularity(
    samples.draw(each(2, 5, 9), each(samples.Entries.all), each(samples.Shape.all), 1)
  )
}

test "a no takes at most eight primes, and no more than the determinant, for a bound of any length" {
  expect_plain_singularity([[number(1).shl(each(190..230)).add_int(each(-(1 << 40), 0))]])

  // The determinant needs a ninth prime for this, though it's below 2^223.
  expect_plain_singularity([[number(1).shl(223).sub(number(1).shl(200))]])
}

test "a matrix isn't called singular because the first primes all divide its determinant" {
  count = each(1..=first_primes.size)
  product = product_of_first(count).mul_int(each(1, -1))
  (one, next) = (number(1), product.add_int(1))
  answer = is_singular(to_matrix(each([[product]], [[one, one], [one, next]])))
  expect not answer.value and answer.primes_needed == count + 1
}

test "a diagonal of the first eight primes isn't singular, though every lane gives zero" {
  diagonal = first_primes[..8]
  rows = List.filled_by(8, i => List.filled_by(8, j => Int(i == j) * diagonal[i]))
  expect singular_answer(rows) == (false, 9, 7)
}

test "any one lane can show that a matrix isn't singular" {
  entry = product_of_first(8, left_out: each(0..8)).shl(100)
  answer = is_singular(to_matrix([[entry]]))
  expect answer == Answer { value: false, primes_needed: 8, primes_set_aside: 7 }
}

test "a lane that's set aside is finished before it's taken for zero, or for anything else" {
  // The first pivot is zero for one prime. The others divide the determinant, or it's 0.
  at = each(0..8)
  (p, rest) = (number(first_primes[at]), product_of_first(8, left_out: at).shl(100))
  (zero, one) = (number(0), number(1))
  expect is_singular(to_matrix([[p, rest], [one, zero]]))
    == Answer { value: false, primes_needed: 8, primes_set_aside: 1 }

  singular = is_singular(to_matrix([[p, p.mul(rest)], [one, rest]]))
  expect singular.value and singular.primes_set_aside == 1
}

fn polynomial_text(rows: List<List<Int>>) -> Text {
  characteristic_polynomial(Matrix.of_ints(rows)).value.map(n => n.text()).join(" ")
}

test polynomial_text {
  []                                 => "1"
  [[5]]                              => "-5 1"
  [[0, 0], [0, 0]]                   => "0 0 1"
  [[1, 0, 0], [0, 1, 0], [0, 0, 1]]  => "-1 3 -3 1"
  [[0, 0, 0], [1, 0, 0], [0, 1, 0]]  => "0 0 0 1"
  [[1, 2, 3], [4, 5, 6], [7, 8, 9]]  => "0 -18 -15 1"
  [[0, 2, 1], [3, -1, 4], [5, 0, 2]] => "-33 -13 -1 1"
}

fn expect_plain_polynomial(rows: plain.Rows) {
  expect characteristic_polynomial(to_matrix(rows)).value
    == plain.characteristic_polynomial(rows).map(to_integer)
}

test "a characteristic polynomial equals the plain big-integer one" (sample: Sample) {
  expect_plain_polynomial(sample.rows())
}

test "every kind of sample has the plain characteristic polynomial" {
  expect_plain_polynomial(
    samples.draw(each(2, 7), each(samples.Entries.all), each(samples.Shape.all), 1)
  )
}

test "a polynomial's primes that hit a zero pivot are counted, and finished" {
  p = first_primes[0]
  expect characteristic_polynomial(Matrix.of_ints([[1, 2], [p, 3]]))
    == Answer { value: [3 - 2 * p, -4, 1].map(Integer.of), primes_needed: 2, primes_set_aside: 1 }
}

test "lanes are set aside and finished in matrices of several blocks" {
  var rows = samples.draw(21, :bytes, :general, each(1, 2))

  // Each of these rows is zero modulo one prime where it should give a pivot, but not elsewhere.
  for k, row in [0, 5, 17] {
    for column in 0..=row {
      rows[row][column] = rows[row][column].mul_int(first_primes[k])
    }
  }

  answer = determinant(to_matrix(rows))
  expect answer.value == to_integer(plain.determinant(rows))
  expect answer.primes_set_aside == 3
  expect_plain_polynomial(rows)
}

fn table_text(answer: Answer<Solution>) -> Text {
  "{answer.value.numerators} over {answer.value.denominator}"
}

fn column_text(answer: Answer<ColumnSolution>) -> Text {
  "{answer.value.numerators} over {answer.value.denominator}"
}

fn printed_entries(solution: Solution) -> List<List<Text>> {
  List.filled_by(solution.numerators.size, row => {
    List.filled_by(solution.numerators[row].size, column => solution.entry(row, column).text())
  })
}

fn example() -> Matrix { Matrix.of_ints([[0, 2, 1], [3, -1, 4], [5, 0, 2]]) }

test "a system is solved for a plain list, or for several columns" {
  column = solve_column_ints(example(), [1, 2, 3])
  expect column_text(column) == "[17, 13, 7] over 33" and column.value.entry(2).text() == "7/33"

  both = solve_ints(example(), [[1, 3], [2, 6], [3, 7]])
  expect table_text(both) == "[[17, 33], [13, 33], [7, 33]] over 33"
  expect printed_entries(both.value)[0] == ["17/33", "1"]
}

test "an inverse has a positive denominator, though the determinant is negative" {
  answer = inverse(Matrix.of_ints([[1, 2], [3, 4]]))
  expect table_text(answer) == "[[-4, 2], [3, -1]] over 2"
  expect printed_entries(answer.value) == [["-2", "1"], ["3/2", "-1/2"]]
}

test "an inverse has the least denominator, and not the determinant" {
  answer = inverse(Matrix.of_ints([[2, 0], [0, 4]]))
  expect table_text(answer) == "[[2, 0], [0, 1]] over 4"
  expect printed_entries(answer.value) == [["1/2", "0"], ["0", "1/4"]]
  expect answer.value.entry(0, 1).denominator == Integer.of(1)
  expect answer.value.entry(1, 0).denominator == Integer.of(1)

  hilbert = Matrix.of_ints([
    [420, 210, 140, 105],
    [210, 140, 105, 84],
    [140, 105, 84, 70],
    [105, 84, 70, 60],
  ])
  expect determinant(hilbert).value == Integer.of(5145)
  expect table_text(inverse(hilbert))
    == "[[4, -30, 60, -35], [-30, 300, -675, 420], [60, -675, 1620, -1050], [-35, 420, -1050, 700]]"
      + " over 105"
}

test "a factor that all the entries share, or only some, is cancelled" {
  cents = Matrix.of_ints([[100, 200], [300, 400]])
  expect table_text(inverse(cents)) == "[[-4, 2], [3, -1]] over 200"
  expect column_text(solve_column_ints(cents, [100, 100])) == "[-1, 1] over 1"
  expect table_text(inverse(Matrix.of_ints([[100, 200], [3, 4]])))
    == "[[-4, 200], [3, -100]] over 200"
}

test "a singular matrix is refused whatever B is" {
  matrix = Matrix.of_ints([[1, 2], [2, 4]])
  expect inverse(matrix) fails Singular {}
  expect solve_column_ints(matrix, [3, 6]) fails Singular {}
  expect solve_column_ints(matrix, [0, 0]) fails Singular {}
  expect solve_ints(matrix, [[], []]) fails Singular {}
  expect inverse(Matrix.of_ints([[0]])) fails Singular {}
  expect Singular {}.text() == "the matrix is singular: its determinant is 0"
}

test "B's shape is checked before the matrix is found to be singular" {
  matrix = Matrix.of_ints([[1, 2], [2, 4]])
  expect solve_column_ints(matrix, [1, 2, 3]) fails WrongRowCount { row_count: 3, matrix_size: 2 }
  expect solve_ints(matrix, []) fails WrongRowCount { row_count: 0, matrix_size: 2 }
  expect solve_ints(matrix, [[1, 2], [3]]) fails UnequalRows {
    row: 1,
    row_size: 1,
    first_row_size: 2,
  }
}

test "a prime that divides the determinant is finished and counted" {
  p = first_primes[0]
  once = solve_column_ints(Matrix.of_ints([[p + 1, 1], [1, 1]]), [1, 0])
  expect column_text(once) == "[1, -1] over {p}"
  expect once.primes_needed == 2 and once.primes_set_aside == 1

  twice = solve_column_ints(Matrix.of_ints([[p, 0, 0], [0, p, 0], [0, 0, 1]]), [1, p, 2])
  expect column_text(twice) == "[1, {p}, 536870798] over {p}"

  // The bound is about p * p * 3.2, by rows.
  expect twice.primes_needed == 3 and twice.primes_set_aside == 1
}

test "a long right-hand side needs more primes than the matrix does" {
  long = to_integer(number(10).pow(60).add_int(1))
  answer = solve_column(Matrix.of_ints([[1, 1], [1, -1]]), [long, Integer.of(1)])
  half = number(10).pow(59).mul_int(5)
  expect column_text(answer) == "[{half.add_int(1)}, {half}] over 1"
  expect answer.primes_needed == 8
}

test "a solution with only zeros, or with no entries, is over 1" {
  expect column_text(solve_column_ints(example(), [0, 0, 0])) == "[0, 0, 0] over 1"
  expect table_text(solve_ints(example(), [[], [], []])) == "[[], [], []] over 1"

  empty = Matrix.of_ints([])
  expect column_text(solve_column_ints(empty, [])) == "[] over 1"
  expect table_text(solve_ints(empty, [])) == "[] over 1"
  expect table_text(inverse(empty)) == "[] over 1"
}

test "a numerator's sign is right on both sides of the point where another prime is needed" {
  half = first_primes[0] / 2
  (size, needed) = each((half, 1), (half + 1, 2))
  entry = size * each(1, -1)
  answer = solve_column_ints(Matrix.of_ints([[1]]), [entry])
  expect column_text(answer) == "[{entry}] over 1" and answer.primes_needed == needed
}

// Checks the rules themselves, with no other solution to compare with.
fn expect_solved_or_singular(rows: plain.Rows, side: plain.Rows) {
  if plain.determinant(rows).is_zero() {
    expect solve(to_matrix(rows), to_integers(side)) fails Singular {}
    return
  }

  solution = solve(to_matrix(rows), to_integers(side)).value
  numerators = from_integers(solution.numerators)
  denominator = from_integer(solution.denominator)
  expect plain.product(rows, numerators) == side.map(row => row.map(n => n.mul(denominator)))

  var common = denominator.magnitude
  for n in numerators.flat_map(row => row) { common = common.gcd(n.magnitude) }
  expect denominator.sign() == 1 and common.to_u64() == 1
}

test "A times the numerators is the least denominator times B, or A is singular" (system: System) {
  expect_solved_or_singular(system.matrix.rows(), system.side())
}

test "every kind of sample is solved, or is singular" {
  (size, entries) = (each(2, 9), each(samples.Entries.all))
  rows = samples.draw(size, entries, each(samples.Shape.all), 1)
  expect_solved_or_singular(rows, samples.draw_side(size, 2, entries, 2))
}

test "a factor in every entry is taken out, and costs no primes" {
  factor = each(number(2), number(-100), number(first_primes[0]), number(10).pow(30))
  shape = each(samples.Shape.general, :singular)
  plain_rows = samples.draw(factored.least_rows_for_solving, :signs, shape, 1)
  rows = plain_rows.map(row => row.map(n => n.mul(factor)))
  side = samples.draw_side(rows.size, 2, :bytes, 2).map(row => row.map(n => n.mul_int(10)))
  expect_solved_or_singular(rows, side)
  if shape is :general {
    expect solve(to_matrix(rows), to_integers(side)).primes_needed
      == solve(to_matrix(plain_rows), to_integers(side)).primes_needed
  }
}

test "a matrix isn't taken for singular when whole batches of primes divide its determinant" {
  var rows = samples.draw(6, :bytes, :general, 1)
  rank_lost = each(1, 2, 3)
  for edit row in rows {
    for column in 0..rank_lost {
      for prime in first_primes { row[2 * column] = row[2 * column].mul_int(prime) }
    }
  }

  expect_solved_or_singular(rows, samples.draw_side(6, 2, :bytes, 2))
}

test "an inverse is the solution for the identity" (sample: Sample) {
  rows = sample.rows()
  if plain.determinant(rows).is_zero() { return }

  identity = List.filled_by(rows.size, i => List.filled_by(rows.size, j => Int(i == j)))
  expect inverse(to_matrix(rows)) == solve_ints(to_matrix(rows), identity)
}
