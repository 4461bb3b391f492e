import ./src/plain { number, rows_of, to_integer, to_matrix }
import ./src/samples { Sample, first_primes }

fn determinant_text(rows: List<List<Int>>) -> Text {
  determinant(Matrix.of_ints(rows)).value.text()
}

test determinant_text {
  []                                 => "1"
  [[0]]                              => "0"
  [[-7]]                             => "-7"
  [[0, 1], [1, 0]]                   => "-1"
  [[1, 2, 3], [4, 5, 6], [7, 8, 9]]  => "0"
  [[0, 2, 1], [3, -1, 4], [5, 0, 2]] => "33"
  [[1 << 62, 1], [1, -(1 << 62)]]    => "-21267647932558653966460912964485513217"
}

test "a determinant equals the plain big-integer one" (sample: Sample) {
  rows = sample.rows()
  expect determinant(to_matrix(rows)).value == to_integer(plain.determinant(rows))
}

test "every kind of sample has the plain determinant" {
  rows = samples.draw(each(2, 5, 9), each(samples.Entries.all), each(samples.Shape.all), 1)
  expect determinant(to_matrix(rows)).value == to_integer(plain.determinant(rows))
}

test "a determinant that's a multiple of the first primes isn't taken for zero" {
  size = first_primes.size
  rows = rows_of(List.filled_by(size, i => {
    List.filled_by(size, j => if i + j == size - 1 { Int(first_primes[i]) } else { 0 })
  }))

  answer = determinant(to_matrix(rows))
  expect answer.value == to_integer(plain.determinant(rows)) and answer.value.is_negative
  expect answer.primes_needed == size + 1
}

test "a number that agrees with a small one for many primes isn't taken for it" {
  var product = number(1)
  for prime in first_primes { product = product.mul_int(prime) }
  entry = product.mul_int(each(1, -1)).add_int(each(1, -1))
  expect determinant(to_matrix([[entry]])).value == to_integer(entry)
}

test "the sign is right on both sides of the point where another prime is needed" {
  half = first_primes[0] / 2
  (size, needed) = each((half, 1), (half + 1, 2))
  entry = size * each(1, -1)
  expect determinant(Matrix.of_ints([[entry]]))
    == Answer { value: Integer.of(entry), primes_needed: needed, primes_set_aside: 0 }
}

test "a row of zeros needs no primes" {
  expect determinant(Matrix.of_ints([[1, 2], [0, 0]]))
    == Answer { value: Integer.of(0), primes_needed: 0, primes_set_aside: 0 }
}

test "a prime that hits a zero pivot is counted, and finished" {
  p = first_primes[0]
  expect determinant(Matrix.of_ints([[p, 2], [3, 1]]))
    == Answer { value: Integer.of(p - 6), primes_needed: 2, primes_set_aside: 1 }
}

fn polynomial_text(rows: List<List<Int>>) -> Text {
  characteristic_polynomial(Matrix.of_ints(rows)).value.map(n => n.text()).join(" ")
}

test polynomial_text {
  []                                 => "1"
  [[5]]                              => "-5 1"
  [[0, 0], [0, 0]]                   => "0 0 1"
  [[1, 0, 0], [0, 1, 0], [0, 0, 1]]  => "-1 3 -3 1"
  [[0, 0, 0], [1, 0, 0], [0, 1, 0]]  => "0 0 0 1"
  [[1, 2, 3], [4, 5, 6], [7, 8, 9]]  => "0 -18 -15 1"
  [[0, 2, 1], [3, -1, 4], [5, 0, 2]] => "-33 -13 -1 1"
}

fn expect_plain_polynomial(rows: plain.Rows) {
  expect characteristic_polynomial(to_matrix(rows)).value
    == plain.characteristic_polynomial(rows).map(to_integer)
}

test "a characteristic polynomial equals the plain big-integer one" (sample: Sample) {
  expect_plain_polynomial(sample.rows())
}

test "every kind of sample has the plain characteristic polynomial" {
  expect_plain_polynomial(
    samples.draw(each(2, 7), each(samples.Entries.all), each(samples.Shape.all), 1)
  )
}

test "a polynomial's primes that hit a zero pivot are counted, and finished" {
  p = first_primes[0]
  expect characteristic_polynomial(Matrix.of_ints([[1, 2], [p, 3]]))
    == Answer { value: [3 - 2 * p, -4, 1].map(Integer.of), primes_needed: 2, primes_set_aside: 1 }
}

test "lanes are set aside and finished in matrices of several blocks" {
  var rows = samples.draw(21, :bytes, :general, each(1, 2))

  // Each of these rows is zero modulo one prime where it should give a pivot, but not elsewhere.
  for k, row in [0, 5, 17] {
    for column in 0..=row {
      rows[row][column] = rows[row][column].mul_int(first_primes[k])
    }
  }

  answer = determinant(to_matrix(rows))
  expect answer.value == to_integer(plain.determinant(rows))
  expect answer.primes_set_aside == 3
  expect_plain_polynomial(rows)
}
