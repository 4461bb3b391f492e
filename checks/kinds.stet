// Draws matrices of each kind that has to be about as quick as its twin, and checks their answers
// too. The argument is the number of rows for the dense ones. The sparse ones have twice as many.

import primelanes { Integer, Matrix }
import random { Rng }
import ./modulo
import ./twins { Rows, check_as_quick, full, rod }

fn check(name: Str, matrix: Matrix, twin: Matrix, edit rng: Rng) {
  check_as_quick(name, [:determinant, :polynomial], matrix, twin)
  modulo.check(name, matrix, edit rng)
}

type Placing = anywhere | in_a_row | in_a_column | down_the_diagonal

fn with_long_entries(usual: Rows, count: Size, placing: Placing, edit rng: Rng) -> Matrix {
  var rows = usual.map(row => row.map(Integer.of))
  first = rng.below(rows.size - count)
  for at in 0..count {
    (row, column) = match placing {
      :anywhere => (rng.below(rows.size), rng.below(rows.size))
      :in_a_row => (first, rng.below(rows.size))
      :in_a_column => (rng.below(rows.size), first)
      :down_the_diagonal => (first + at, first + at)
    }

    text = "{rng.below(1999) - 999}" + "7".repeat(4 + rng.below(30))
    rows[row][column] = Integer.parse(text) else panic("these are all digits")
  }

  Matrix.of(rows)
}

fn check_long_entries(size: Size) {
  var rng = random.new(1)
  for (usual, most) in [(full(size), 12), (rod(2 * size), 4)] {
    for placing in Placing.all {
      count = 1 + rng.below(most)
      name = "{count} long entries {placing.name}, in {usual.size} rows"
      matrix = with_long_entries(usual, count, placing, edit rng)
      check(name, matrix, Matrix.of_ints(usual), edit rng)
    }
  }
}

fn main() { check_long_entries(twins.size_from_arguments()) }
