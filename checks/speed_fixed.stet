// Times fixed matrices that once took minutes against their twins. Their answers are checked in
// known.stet. The argument is the number of rows for the dense ones.

import primelanes { Matrix }
import random
import ./twins {
  check_as_quick, full, full_times, grid, identity, permutation, rod, with_copied_rows,
  with_entries, with_zero_columns,
}

fn time_orders(size: Size) {
  (odd_rod, even_rod) = (Matrix.of_ints(rod(2001)), Matrix.of_ints(rod(2000)))
  check_as_quick("a rod", [:determinant, :polynomial], odd_rod, even_rod)
  check_as_quick(
    "zeros in columns 0 and 16",
    [:polynomial],
    with_zero_columns(size, [0, 16]),
    with_zero_columns(size, [0, 17]),
  )
}

fn time_a_long_corner(size: Size) {
  for zeros in [18, 9, 30] {
    check_as_quick(
      "one entry of 10^{zeros}",
      [:determinant, :polynomial],
      with_entries(full(size), [(0, 0, "1" + "0".repeat(zeros))]),
      Matrix.of_ints(full(size)),
    )
  }
}

// For 1,500 dense rows, the grid is 45 by 45.
fn time_a_grid_and_permutations(dense_size: Size) {
  side = (dense_size * 4 / 3).isqrt() + 1
  size = side * side
  twin = Matrix.of_ints(full(size))
  check_as_quick("a grid", [:polynomial], Matrix.of_ints(grid([side, side])), twin)
  check_as_quick("the identity", [:polynomial], Matrix.of_ints(identity(size)), twin)

  var rng = random.new(1), order = List.filled_by(size, at => at)
  for _ in 0..5 {
    rng.shuffle(edit order)
    check_as_quick("a permutation", [:polynomial], Matrix.of_ints(permutation(order)), twin)
  }
}

fn time_copied_rows(size: Size) {
  for count in [17, 100] {
    check_as_quick(
      "{count} repeated rows",
      [:is_singular, :determinant, :polynomial],
      Matrix.of_ints(with_copied_rows(size, count)),
      Matrix.of_ints(with_copied_rows(size, 16)),
    )
  }
}

fn time_multiples(size: Size) {
  twin = Matrix.of_ints(full(size))
  for factor in [100, 2] {
    check_as_quick("a factor of {factor}", [:inverse], full_times(factor, size), twin)
  }
}

fn main() {
  size = twins.size_from_arguments()
  time_orders(size)
  time_a_long_corner(size)
  time_a_grid_and_permutations(size)
  time_copied_rows(size)
  time_multiples(size / 3)
}
