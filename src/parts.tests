import big
import ./plain { Rows, number, rows_of }
import ./samples { Sample }

fn plain_rows(matrix: Matrix) -> Rows {
  matrix.rows.map(
    row => row.map(n => big.Integer.parse_decimal(n.text()) else panic("it's decimal"))
  )
}

fn expect_same_polynomial(parts: [Matrix], rows: Rows) {
  var product: List<big.Integer> = [number(1)]
  for part in parts {
    var sums = List.filled(product.size + part.size(), number(0))
    for i, a in plain.characteristic_polynomial(plain_rows(part)) {
      for j, b in product { sums[i + j] = sums[i + j].add(a.mul(b)) }
    }

    product = sums
  }

  expect product == plain.characteristic_polynomial(rows)
}

test "the parts' polynomials multiply to the matrix's" (sample: Sample) {
  rows = sample.rows()
  if of(plain.to_matrix(rows)) is some(parts) {
    expect parts.all(part => part.size() < rows.size)
    expect_same_polynomial(parts, rows)
  }
}

test "a matrix is split wherever its blocks are" {
  rows = rows_of([[1, 0, 2, 0], [9, 5, 9, 0], [3, 0, 4, 0], [9, 9, 9, 0]])
  parts = of(plain.to_matrix(rows)) else panic("it has three blocks")
  expect parts.map(part => "{part.rows}").sorted() == ["[[0]]", "[[1, 2], [3, 4]]", "[[5]]"]
  expect of(Matrix.of_ints([[0, 1, 0], [0, 0, 1], [1, 0, 0]])) is none
}
