import big
import random
import ./gauss
import ./packed { Packed }
import ./plain { Rows, number, rows_of }
import ./samples { Sample, first_primes }
import ../support/numbers { from_integers }

fn expect_same_polynomial(parts: [Matrix], rows: Rows) {
  var total: List<big.Integer> = [number(1)]
  for part in parts {
    var sums = List.filled(total.size + part.size(), number(0))
    for i, a in plain.characteristic_polynomial(from_integers(part.rows)) {
      for j, b in total { sums[i + j] = sums[i + j].add(a.mul(b)) }
    }

    total = sums
  }

  expect total == plain.characteristic_polynomial(rows)
}

test "the parts' polynomials multiply to the matrix's" (sample: Sample) {
  rows = sample.rows()
  if for_polynomial(plain.to_matrix(rows)) is :parts(parts) {
    expect parts.all(part => part.size() < rows.size)
    expect_same_polynomial(parts, rows)
  }
}

test "a matrix is split wherever its blocks are" {
  rows = rows_of([[1, 0, 2, 0], [9, 5, 9, 0], [3, 0, 4, 0], [9, 9, 9, 0]])
  :parts(parts) = for_polynomial(plain.to_matrix(rows)) else panic("it has three blocks")
  expect parts.map(part => "{part.rows}").sorted() == ["[[0]]", "[[1, 2], [3, 4]]", "[[5]]"]
  expect for_polynomial(Matrix.of_ints([[0, 1, 0], [0, 0, 1], [1, 0, 0]])) == :whole(0)
}

test "the determinant of the parts is the matrix's" (sample: Sample) {
  rows = sample.rows()
  :parts(parts) = for_determinant(plain.to_matrix(rows)) else return
  var total = number(1)
  for part in parts {
    total = total.mul(plain.determinant(from_integers(part.rows)))
  }

  expect total == plain.determinant(rows)
}

// The last five rows are sums of the first four.
fn with_sums(entries: samples.Entries, seed: Int) -> Rows {
  var rng = random.new(seed), rows = samples.draw(9, entries, :general, seed)
  for at in 4..9 {
    (a, b, factor) = (rows[rng.below(4)], rows[rng.below(4)], rng.below(5) - 2)
    rows[at] = List.filled_by(9, j => a[j].add(b[j].mul_int(factor)))
  }

  rows
}

test "taking out sums keeps the polynomial" (entries: samples.Entries, seed: Int) {
  rows = with_sums(entries, seed)
  if for_polynomial(plain.to_matrix(rows)) is :parts(parts) { expect_same_polynomial(parts, rows) }
}

test "rows and columns that are sums are taken out, and show that the determinant is 0" {
  var made = samples.draw(9, :bytes, :general, 2)
  for at in 4..9 {
    made[at] = List.filled_by(9, j => made[at % 4][j].mul_int(at).sub(made[(at + 1) % 4][j]))
  }

  rows = each(made, List.filled_by(9, j => made.map(row => row[j])))
  :parts(parts) = for_polynomial(plain.to_matrix(rows)) else panic("it has five sums")
  expect parts.count(part => part == zero()) == 5
  expect_same_polynomial(parts, rows)
  expect for_determinant(plain.to_matrix(rows)) == :parts([zero()])
}

test "a matrix whose sums need fractions stays whole, and its nullity is given" {
  factors: List<Int> = [4, 5, 6, 7, 9, 11, 13]
  matrix = Matrix.of_ints(factors.map(a => factors.map(b => a * b)))
  expect for_polynomial(matrix) == :whole(6) and for_determinant(matrix) == :whole(6)
}

test "every piece is in the product, however often its part was split" {
  diagonal: List<Int> = [2, 3, 5, 7, 11, 13, 17]
  matrix = Matrix.filled_by(diagonal.size, (i, j) => Integer.of(Int(i == j) * diagonal[i]))
  finished = product(matrix, first_primes[..1], (part, primes) => {
    half = part.size() / 2
    if half == 0 {
      entries = Packed.of(part)
      return :finished(batch.finish_in_turn(primes, moduli => {
        gauss.determinant(entries, moduli)
      }))
    }

    :split([
      Matrix.filled_by(half, (i, j) => part.rows[i][j]),
      Matrix.filled_by(part.size() - half, (i, j) => part.rows[half + i][half + j]),
    ])
  })

  expect finished.remainders[0].map(remainder => Int(remainder[0])) == [510_510]
}
