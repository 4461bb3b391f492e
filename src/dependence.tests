import random
import ./plain { number }
import ./samples
import ../support/numbers { to_integer }

fn sums_text(rows: List<List<Int>>) -> Text {
  Dependence { nullity, sums } = of_rows(Matrix.of_ints(rows))
  if nullity == 0 { return "independent" }
  sums.map(sum => "{sum.row} = {sum.terms.map(term => (term.factor, term.at))}").join(", ")
}

test sums_text {
  []                                     => "independent"
  [[1, 2], [3, 4]]                       => "independent"
  [[1, 2], [0, 0]]                       => "1 = []"
  [[-3, -6], [1, 2]]                     => "0 = [(-3, 1)]"
  [[0, 1, 2], [5, 0, 1], [5, -2, -3]]    => "2 = [(1, 1), (-2, 0)]"
  [[1, 1, 1], [1, 1, 1], [1, 1, 1]]      => "1 = [(1, 0)], 2 = [(1, 0)]"
  [[2, 4], [3, 6]]                       => ""
  [[1, 2], [1, 2 + prime]]               => ""
  [[1 << 62, -1], [-(1 << 62), 1]]       => "1 = [(-1, 0)]"
  [[1 << 62, 1], [(1 << 62) + prime, 1]] => ""
}

test "sums are found among more rows than the cores share at once" (seed: Int) {
  var rng = random.new(seed), rows = samples.draw(rows_at_once + 9, :bytes, :general, seed)
  for at in 0..5 {
    (a, b) = (rows[5 + rng.below(rows_at_once)], rows[5 + rng.below(rows_at_once)])
    rows[at] = List.filled_by(rows.size, j => a[j].mul_int(40).sub(b[j].mul_int(7)))
  }

  sums = of_rows(plain.to_matrix(rows)).sums
  expect sums.map(sum => sum.row).sorted() == [0, 1, 2, 3, 4]
}

test "a total is exact, for short and long numbers of either sign" (
  numbers: List<(Int, u8, Factor)>,
) {
  values = numbers.map(((n, shift, _)) => number(n >> (shift % 64)).pow(1 + shift / 128))
  terms = List.filled_by(numbers.size, at => Term { at, factor: numbers[at].2 })
  var expected = number(0)
  for term in terms {
    expected = expected.add(values[term.at].mul_int(term.factor))
  }

  expect total(terms, at => to_integer(values[at])) == to_integer(expected)
}

test "a total of short numbers may outgrow an Int" {
  n = (base - 1) * each(1, -1)
  terms = List.filled(6000, Term { at: 0, factor: prime - 1 })
  expect total(terms, _ => Integer.of(n)) == to_integer(number(n).mul_int(6000 * (prime - 1)))
}
