import ./eliminations { least_tiled_rows }
import ./hessenberg
import ./integer { Integer }
import ./krylov
import ./lanes { Moduli, width }
import ./pivots { Outcome }
import ./plain { Rows, number }
import ./plan { Goal }
import ./samples { first_primes }
import ../support/roots { with_roots }

// Each matrix is `usual` modulo most primes, and `unusual` modulo those that are `odd_ones`.
fn mixed(usual: Rows, odd_ones: [Size], unusual: fn(Size, Size) -> Int) -> Matrix {
  var rows = copy usual
  for i, edit row in rows {
    for j, edit entry in row {
      for at in odd_ones { entry = entry.mul_int(first_primes[at]) }
      entry = entry.add_int(unusual(i, j))
    }
  }

  plain.to_matrix(rows)
}

// A prime that's eliminated alone has no other lanes to be lost among.
fn expect_each_as_if_alone(
  finished: Finished,
  matrix: Matrix,
  general: fn(Packed, Moduli) -> Outcome,
) {
  entries = Packed.of(matrix)
  for at, prime in first_primes {
    expect finished.remainders[at / width].map(remainder => remainder[at % width])
      == general(entries, Moduli.new([prime])).remainders.map(remainder => remainder[0])
  }
}

// In one batch, a lone prime falls back by itself, and two make every batch start again. The second
// batch has only two primes.
fn odd_ones() -> List<Size> { each([3], [0, 9], [2, 5], [8, 9]) }

test "no prime is lost or counted twice when the tiles hand over a determinant" {
  set_aside = odd_ones()
  size = least_tiled_rows
  matrix =
    mixed(samples.draw(size, :bytes, :general, 1), set_aside, (i, j) => Int(i + j == size - 1) * 3)

  finished = determinant(matrix, first_primes)
  expect_each_as_if_alone(finished, matrix, (entries, moduli) => gauss.determinant(entries, moduli))

  // When both primes of the second batch have zeros, they swap rows together.
  expect finished.count_set_aside(first_primes)
    == if set_aside == [8, 9] { 0 } else { set_aside.size }
}

test "no prime is lost or counted twice when the tiles hand over a polynomial" {
  set_aside = odd_ones()
  matrix =
    mixed(samples.draw(least_tiled_rows, :bytes, :general, 1), set_aside, (i, j) => Int(i == j))

  finished = characteristic_polynomial(matrix, first_primes)
  expect_each_as_if_alone(finished, matrix, hessenberg.eliminate)
  expect finished.count_set_aside(first_primes)
    == if set_aside == [8, 9] { 0 } else { set_aside.size }
}

test "a prime that Krylov's method sets aside, and then can't finish, goes to Hessenberg's" {
  // The first two vectors span all the others modulo the first prime, which is 2^28 - 57.
  rows = plain.rows_of([
    [0, 0, 0, 0, 1],
    [1, 0, 0, 0, 0],
    [1 << 14, -57, 1 << 14, 0, 0],
    [1 << 14, -57, 1, (1 << 14) - 1, 0],
    [1 << 14, -57, 0, 2, (1 << 14) - 2],
  ])

  matrix = plain.to_matrix(rows)
  columns = krylov.Columns.of(matrix) else panic("the entries are small")
  expect krylov.polynomial(columns, Moduli.new(first_primes[..1])) is none

  finished = characteristic_polynomial(matrix, first_primes)
  expect_each_as_if_alone(finished, matrix, hessenberg.eliminate)
  expect finished.count_set_aside(first_primes) == 1
}

fn answer_for(goal: Goal, matrix: Matrix, primes: [Prime]) -> Finished {
  match goal {
    :determinant => determinant(matrix, primes)
    :polynomial => characteristic_polynomial(matrix, primes)
  }
}

test "no prime is lost or counted twice when a matrix is split into parts" {
  // The first two blocks have a zero pivot for one prime, and the third has for another.
  rows = List.filled_by(least_split_rows, i => List.filled_by(least_split_rows, j => {
    if i / 2 != j / 2 { return 0 }
    if i < 6 and i >= j {
      Int(first_primes[if i < 4 { 3 } else { 9 }])
    } else {
      1 + i + 2 * j * j
    }
  }))

  (matrix, goal) = (Matrix.of_ints(rows), each(Goal.all))
  finished = answer_for(goal, matrix, first_primes)
  expect_each_as_if_alone(finished, matrix, (entries, moduli) => match goal {
    :determinant => gauss.determinant(entries, moduli)
    :polynomial => hessenberg.eliminate(entries, moduli)
  })

  expect finished.count_set_aside(first_primes) == 2
}

test "a factor that's taken out is put back, even if a prime divides it" {
  (factor, goal) = (each(factored.least_factor_for_moments, -Int(first_primes[1])), each(Goal.all))
  size = factored.least_rows_for_moments

  // The roots of these blocks are 1 and -2.
  matrix = Matrix.filled_by(size, (i, j) => {
    Integer.of(if i / 2 == j / 2 { factor * [[0, 1], [2, -1]][i % 2][j % 2] } else { 0 })
  })

  var expected = with_roots(List.filled_by(size, at => number(factor * [1, -2][at % 2])))
  finished = answer_for(goal, matrix, first_primes[..2])
  if goal is :determinant { expected.truncate(1) }
  for k, prime in first_primes[..2] {
    expect finished.remainders[0].map(remainder => remainder[k])
      == expected.map(n => plain.remainder(n, prime))
  }
}
