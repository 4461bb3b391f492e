import ./integer { Integer }
import ./plain { number }
import ../support/numbers { from_integers }

test "shuffling the rows keeps the determinant's sign" {
  size = each(0..12)
  identity = Matrix.filled_by(size, (i, j) => Integer.of(Int(i == j)))
  shuffled = with_rows_shuffled(identity)
  expect plain.determinant(from_integers(shuffled.rows)) == number(1)
  expect size < 3 or shuffled.rows != identity.rows
}
