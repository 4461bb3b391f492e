// Draws matrices of each special kind at random, times them against their twins, and checks their
// answers. The argument is about how many rows they have.

import primelanes { Matrix }
import random { Rng }
import ./modulo
import ./twins { Rows, check_as_quick, full, grid, identity, rod, with_entries }

fn check(name: Str, matrix: Matrix, twin: Matrix, edit rng: Rng) {
  check_as_quick(name, [:determinant, :polynomial], matrix, twin)
  modulo.check(name, matrix, edit rng)
}

type Placing = anywhere | in_a_row | in_a_column | down_the_diagonal

fn draw_long_entries(usual: Rows, count: Size, placing: Placing, edit rng: Rng) -> Matrix {
  size = usual.size
  first = rng.below(size - count)
  with_entries(usual, List.filled_by(count, at => {
    (row, column) = match placing {
      :anywhere => (rng.below(size), rng.below(size))
      :in_a_row => (first, rng.below(size))
      :in_a_column => (rng.below(size), first)
      :down_the_diagonal => (first + at, first + at)
    }

    (row, column, "{rng.below(1999) - 999}" + "7".repeat(4 + rng.below(30)))
  }))
}

fn check_each_placing(size: Size) {
  var rng = random.new(1)
  for (usual, most) in [(full(size), 12), (rod(2 * size), 4)] {
    for placing in Placing.all {
      count = 1 + rng.below(most)
      name = "{count} long entries {placing.name}, in {usual.size} rows"
      matrix = draw_long_entries(usual, count, placing, edit rng)
      check(name, matrix, Matrix.of_ints(usual), edit rng)
    }
  }
}

type Family = box | hypercube | random_tree | binary_tree | star | copies | one_way | diagonal

// The Laplacian of a tree, with one more on its diagonal.
fn tree(size: Size, parent_of: fn(Size) -> Size) -> Rows {
  var rows = identity(size)
  for child in 1..size {
    parent = parent_of(child)
    for (from, to) in [(child, parent), (parent, child)] {
      rows[from][to] = -1
      rows[from][from] += 1
    }
  }

  rows
}

// Each of these has many vectors for one eigenvalue, and about this many rows.
fn draw_sparse(family: Family, size: Size, edit rng: Rng) -> Rows {
  piece = full(2 + rng.below(30))
  side = (size / piece.size).isqrt()
  match family {
    :box => grid([side, side, piece.size])
    :hypercube => grid(List.filled(u64(size).bit_width() - 1, 2))
    :random_tree => tree(size, child => rng.below(child))
    :binary_tree => tree(size, child => (child - 1) / 2)
    :star => tree(size, _ => 0)
    :copies => List.filled_by(size, i => List.filled_by(size, j => {
      if i / piece.size == j / piece.size { piece[i % piece.size][j % piece.size] } else { 0 }
    }))
    :one_way => List.filled_by(size, i => List.filled_by(size, j => {
      Int(i == j or (i < j and rng.below(size) < 4))
    }))
    :diagonal => List.filled_by(size, i => {
      List.filled_by(size, j => if i == j { 1 + rng.below(9) } else { 0 })
    })
  }
}

fn shuffled(rows: Rows, edit rng: Rng) -> Matrix {
  var order = List.filled_by(rows.size, at => at)
  rng.shuffle(edit order)
  Matrix.of_ints(order.map(i => order.map(j => rows[i][j])))
}

fn check_each_family(size: Size) {
  var rng = random.new(2)
  for family in Family.all {
    matrix = shuffled(draw_sparse(family, size, edit rng), edit rng)
    check("a sparse matrix, {family.name}", matrix, Matrix.of_ints(full(matrix.size())), edit rng)
  }
}

type Repeat = same | multiple | sum

// At least an eighth of the rows are made from the others, and at most a half.
fn draw_repeats(size: Size, repeat: Repeat, edit rng: Rng) -> Rows {
  var rows = full(size)
  kept = size - size / 8 - rng.below(size * 3 / 8)
  for at in kept..size {
    (a, b, factor) = (rows[rng.below(kept)], rows[rng.below(kept)], rng.below(9) - 4)
    rows[at] = List.filled_by(size, j => match repeat {
      :same => a[j]
      :multiple => factor * a[j]
      :sum => a[j] - b[j]
    })
  }

  rng.shuffle(edit rows)
  rows
}

fn check_each_repeat(size: Size) {
  var rng = random.new(3)
  twin = Matrix.of_ints(full(size))
  for repeat in Repeat.all {
    rows = draw_repeats(size, repeat, edit rng)
    columns = List.filled_by(size, j => rows.map(row => row[j]))
    check("repeated rows, {repeat.name}", Matrix.of_ints(rows), twin, edit rng)
    check("repeated columns, {repeat.name}", Matrix.of_ints(columns), twin, edit rng)
    with_long = draw_long_entries(rows, 2, :anywhere, edit rng)
    check("repeated rows and long entries, {repeat.name}", with_long, twin, edit rng)
  }
}

type Sharing = all_entries | most_rows | most_columns | differences

// If the entries' differences share a factor, the determinant has nearly as many of it.
fn draw_with_factor(size: Size, factor: Int, sharing: Sharing, edit rng: Rng) -> Matrix {
  (rows, spared) = (full(size), List.filled_by(size, _ => rng.below(8) == 0))
  Matrix.of_ints(List.filled_by(size, i => List.filled_by(size, j => match sharing {
    :most_rows if spared[i] => rows[i][j]
    :most_columns if spared[j] => rows[i][j]
    :differences => rows[i][j] * factor + 1
    else => rows[i][j] * factor
  })))
}

fn check_each_sharing(size: Size) {
  var rng = random.new(4)
  for (sharing, limit) in Sharing.all.map(sharing => (sharing, 100)) + [(:all_entries, 1 << 50)] {
    factor = limit - rng.below(limit / 2)
    name = "a factor of {factor} in {sharing.name}"
    matrix = draw_with_factor(size / 3, factor, sharing, edit rng)
    check_as_quick(name, [:inverse], matrix, Matrix.of_ints(full(size / 3)))
    modulo.check_inverse(name, matrix)
  }

  factor = 1_000_000 + rng.below(1_000_000)
  matrix = draw_with_factor(size, factor, :all_entries, edit rng)
  check("a factor of {factor}", matrix, Matrix.of_ints(full(size)), edit rng)
}

fn main() {
  size = twins.size_from_arguments()
  check_each_placing(size)
  check_each_family(size)
  check_each_repeat(size)
  check_each_sharing(size)
}
