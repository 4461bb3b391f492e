import ./common_factor { least_shared_row }
import ./plain { number }
import ../support/numbers { to_integer }

fn cancelled(rows: List<List<Int>>, denominator: Int) -> Solution {
  in_lowest_terms(rows.map(row => row.map(Integer.of)), Integer.of(denominator))
}

fn cancelled_text(rows: List<List<Int>>, denominator: Int) -> Text {
  solution = cancelled(rows, denominator)
  "{solution.numerators} over {solution.denominator}"
}

test cancelled_text {
  [[4, 0], [0, 2]], 8    => "[[2, 0], [0, 1]] over 4"
  [[4, -2], [-3, 1]], -2 => "[[-4, 2], [3, -1]] over 2"
  [[6, 10], [15, 0]], 30 => "[[6, 10], [15, 0]] over 30"
  [[-14], [21]], -7      => "[[2], [-3]] over 1"
  [[0], [0]], -5         => "[[0], [0]] over 1"
  [[], []], -5           => "[[], []] over 1"
  [], 5                  => "[] over 1"
}

test "each entry is printed in its own lowest terms" {
  solution = cancelled([[-9, 60, 0, 8, -12, 1]], 12)
  expect List.filled_by(6, column => solution.entry(0, column).text())
    == ["-3/4", "5", "0", "2/3", "-1", "1/12"]

  expect solution.entry(0, 0) == Fraction { numerator: Integer.of(-3), denominator: Integer.of(4) }
  expect solution.entry(0, 2) == Fraction { numerator: Integer.of(0), denominator: Integer.of(1) }
}

test "a single column has the same entries as a plain list" {
  column = only_column(cancelled([[3], [-4]], -6))
  expect column.numerators == [-3, 4].map(Integer.of) and column.denominator == Integer.of(6)
  expect column.entry(0).text() == "-1/2" and column.entry(1).text() == "2/3"
}

test "a long common factor is cancelled, whatever its sign" (a: i32, b: i32, base: i32) {
  if base == 0 { return }

  factor = number(base).pow(9)
  rows: List<List<Integer>> = [[to_integer(factor.mul_int(a))], [to_integer(factor.mul_int(b))]]
  expect in_lowest_terms(rows, to_integer(factor.mul_int(360))) == cancelled([[a], [b]], 360)
}

test "long rows are cancelled, wherever the numerator is that shares least" {
  factor = number(-12_345_701).pow(each(0, 1, 9))
  (i, j) = each((0, 0), (1, least_shared_row - 1), (2, 5))
  var small = List.filled_by(3, row => List.filled_by(least_shared_row, at => 6 * (row - at)))
  small[i][j] = 4
  rows = small.map(row => row.map(n => to_integer(factor.mul_int(n))))
  solution = in_lowest_terms(rows, to_integer(factor.mul_int(360)))
  expect solution.denominator == Integer.of(180)
  expect solution.numerators == small.map(row => row.map(n => Integer.of(n / 2)))
}
