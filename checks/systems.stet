// Checks solutions and inverses from the built package, at sizes that are too slow for a test. Each
// is multiplied back in std's big integers.

import big
import primelanes { Integer, Matrix, Solution }
import random
import ../support/numbers { from_integer, from_integers, parsed, random_integer, to_integers }

type Rows = List<List<big.Integer>>

fn check(name: Str, rows: Rows, side: Rows, solution: Solution) {
  numerators = from_integers(solution.numerators)
  denominator = from_integer(solution.denominator)
  for i, row in rows {
    for j, wanted in side[i] {
      var total = big.Integer.from_int(0)
      for k, entry in row { total = total.add(entry.mul(numerators[k][j])) }
      if total != wanted.mul(denominator) { panic("the solution of {name} is wrong") }
    }
  }

  var common = denominator.magnitude
  for n in numerators.flat_map(row => row) { common = common.gcd(n.magnitude) }
  if denominator.sign() != 1 or common.to_u64() != 1 {
    panic("the denominator of {name} isn't the least")
  }
}

fn check_system(name: Str, rows: Rows, side: Rows) {
  check(name, rows, side, primelanes.solve(Matrix.of(to_integers(rows)), to_integers(side)).value)
}

fn random_rows(size: Size, column_count: Size, digits: Size, edit rng: random.Rng) -> Rows {
  List.filled_by(size, _ => List.filled_by(column_count, _ => {
    from_integer(random_integer(digits, edit rng))
  }))
}

fn check_random_systems() {
  var rng = random.new(1)
  for (size, column_count, digits, side_digits) in [
    (500, 1, 3, 3),
    (261, 18, 1, 40),
    (37, 5, 100, 2),
    (3, 2, 10_000, 20_000),
    (2, 5000, 20, 20),
  ] {
    rows = random_rows(size, size, digits, edit rng)
    side = random_rows(size, column_count, side_digits, edit rng)
    check_system("{size} rows of {digits} digits", rows, side)
  }
}

// A common factor in the matrix leaves a long one to cancel from the inverse.
fn check_inverses() {
  var rng = random.new(2)
  for (size, digits, scale) in [(200, 3, 1), (70, 1, 90)] {
    rows = random_rows(size, size, digits, edit rng).map(row => row.map(n => n.mul_int(scale)))
    identity =
      List.filled_by(size, i => List.filled_by(size, j => big.Integer.from_int(Int(i == j))))
    answer = primelanes.inverse(Matrix.of(to_integers(rows)))
    check("an inverse of {size} rows", rows, identity, answer.value)
  }
}

// Modulo one prime or another, this loses a column early, late, or in several places at once.
fn check_primes_that_divide() {
  var rng = random.new(3), rows = random_rows(100, 100, 3, edit rng)
  losses: List<(Int, List<Int>)> = [
    (268_435_399, [1]),
    (268_435_367, [99]),
    (268_435_361, [16, 50]),
    (268_435_243, [47]),
  ]
  for (prime, columns) in losses {
    for column in columns {
      for edit row in rows {
        row[column] = row[column].mul_int(prime).add(row[column - 1])
      }
    }
  }

  side = random_rows(100, 3, 3, edit rng)
  answer = primelanes.solve(Matrix.of(to_integers(rows)), to_integers(side))
  check("a matrix that's singular modulo four primes", rows, side, answer.value)
  if answer.primes_set_aside != losses.size { panic("the primes set aside are miscounted") }
}

// Both answers are known for the second differences along a line.
fn check_second_differences() {
  size = 200
  matrix = Matrix.of_ints(List.filled_by(size, i => {
    List.filled_by(size, j => if i == j { 2 } else { -Int((i - j).abs() == 1) })
  }))

  column = primelanes.solve_column_ints(matrix, List.filled(size, 1)).value
  if column.numerators != List.filled_by(size, at => Integer.of((at + 1) * (200 - at) / 2))
      or column.denominator != Integer.of(1) {
    panic("the solution for second differences is wrong")
  }

  inverse = primelanes.inverse(matrix).value
  expected = List.filled_by(size, i => {
    List.filled_by(size, j => Integer.of((min(i, j) + 1) * (200 - max(i, j))))
  })

  if inverse.numerators != expected or inverse.denominator != Integer.of(201) {
    panic("the inverse of second differences is wrong")
  }

  if inverse.entry(2, 2).text() != "198/67" or inverse.entry(66, 197).text() != "1" {
    panic("an entry of the inverse of second differences is printed wrong")
  }
}

fn refusal(matrix: Matrix, column: [Integer]) -> Str {
  _ = primelanes.solve_column(matrix, column) catch e {
    return match e {
      primelanes.WrongRowCount(_) => "rows"
      primelanes.Singular(_) => "singular"
      primelanes.OutOfPrimes(_) => "primes"
    }
  }

  "none"
}

fn check_refusals() {
  long = parsed("7".repeat(60_000_000))
  column = [long, Integer.of(1)]
  if refusal(Matrix.of_ints([[1, 2], [3, 4]]), column) != "primes" {
    panic("a solution of 60 million digits wasn't refused")
  }

  if refusal(Matrix.of_ints([[1, 2], [2, 4]]), column) != "singular" {
    panic("a long right-hand side hid that the matrix is singular")
  }

  // Without its factor, this would need only one prime.
  factor = parsed("7".repeat(2_000_000))
  multiple = Matrix.of(List.filled_by(32, i => {
    List.filled_by(32, j => if i == j { factor } else { Integer.of(0) })
  }))

  if refusal(multiple, List.filled(32, Integer.of(1))) != "primes" {
    panic("a determinant of 64 million digits wasn't refused")
  }

  var rng = random.new(4), rows = random_rows(300, 300, 3, edit rng)
  rows[299] = List.filled_by(300, j => rows[7][j].sub(rows[150][j]))
  if refusal(Matrix.of(to_integers(rows)), List.filled(300, Integer.of(0))) != "singular" {
    panic("a singular matrix of 300 rows wasn't refused")
  }
}

fn main() {
  check_random_systems()
  check_inverses()
  check_primes_that_divide()
  check_second_differences()
  check_refusals()
}
