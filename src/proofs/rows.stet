// What swapping and combining rows does to a determinant, in whole numbers.

import ../matrix { Matrix }
import ../meaning { Pencil, alternated, minor }
import ../modular { congruent }
import ./transpose

pub type Row = List<Int>

pub spec fn item(row: Row, column: Int) -> Int {
  if 0 <= column < row.size { row[column] } else { 0 }
}

// The determinant of the square that starts at column `left`, by expansion along that column.
pub spec fn det(rows: [Row], left: Int) -> Int {
  decreases (rows.size, rows.size + 1)

  if rows.size == 0 { 1 } else { terms(rows, left, rows.size) }
}

spec fn terms(rows: [Row], left: Int, count: Int) -> Int {
  require 0 <= count <= rows.size
  decreases (rows.size, count)

  if count == 0 { return 0 }
  at = count - 1
  terms(rows, left, at) + alternated(at, item(rows[at], left) * det(rows.without(at), left + 1))
}

// Whether two squares have the same remainders.
pub spec fn agree(a: [Row], b: [Row], left: Int, modulus: Int) -> Bool {
  modulus > 0 and a.size == b.size and every i in 0..a.size {
    every j in left..left + a.size { congruent(item(a[i], j), item(b[i], j), modulus) }
  }
}

pub proof fn dets_agree(a: [Row], b: [Row], left: Int, modulus: Int) {
  require agree(a, b, left, modulus)
  decreases (a.size, a.size + 1)
  claim congruent(det(a, left), det(b, left), modulus)

  terms_agree(a, b, left, modulus, a.size)
}

proof fn terms_agree(a: [Row], b: [Row], left: Int, modulus: Int, count: Int) {
  require agree(a, b, left, modulus), 0 <= count <= a.size
  decreases (a.size, count)
  claim congruent(terms(a, left, count), terms(b, left, count), modulus)

  if count == 0 { return }
  at = count - 1
  terms_agree(a, b, left, modulus, at)
  dets_agree(a.without(at), b.without(at), left + 1, modulus)
  prove congruent(item(a[at], left), item(b[at], left), modulus)
}

// Whether `mixed` is s times `a` plus t times `b`, in the columns `left..right`.
pub spec fn is_mix(mixed: Row, s: Int, a: Row, t: Int, b: Row, left: Int, right: Int) -> Bool {
  every j in left..right { item(mixed, j) == s * item(a, j) + t * item(b, j) }
}

pub proof fn is_linear(rows: [Row], left: Int, i: Int, mixed: Row, s: Int, t: Int, other: Row) {
  require 0 <= i < rows.size, is_mix(mixed, s, rows[i], t, other, left, left + rows.size)
  decreases (rows.size, rows.size + 1)
  claim det(rows.with_item_at(i, mixed), left)
    == s * det(rows, left) + t * det(rows.with_item_at(i, other), left)

  terms_are_linear(rows, left, i, mixed, s, t, other, rows.size)
}

proof fn terms_are_linear(
  rows: [Row],
  left: Int,
  i: Int,
  mixed: Row,
  s: Int,
  t: Int,
  other: Row,
  count: Int,
) {
  require 0 <= i < rows.size, is_mix(mixed, s, rows[i], t, other, left, left + rows.size)
  require 0 <= count <= rows.size
  decreases (rows.size, count)
  claim terms(rows.with_item_at(i, mixed), left, count)
    == s * terms(rows, left, count) + t * terms(rows.with_item_at(i, other), left, count)

  if count == 0 { return }
  at = count - 1
  terms_are_linear(rows, left, i, mixed, s, t, other, at)
  if at == i {
    prove rows.with_item_at(i, mixed).without(at) == rows.without(at)
    prove rows.with_item_at(i, other).without(at) == rows.without(at)
    prove item(mixed, left) == s * item(rows[i], left) + t * item(other, left)
  } else {
    moved = if at < i { i - 1 } else { i }
    prove rows.with_item_at(i, mixed).without(at) == rows.without(at).with_item_at(moved, mixed)
    prove rows.with_item_at(i, other).without(at) == rows.without(at).with_item_at(moved, other)
    is_linear(rows.without(at), left + 1, moved, mixed, s, t, other)
  }
}

pub spec fn swapped(rows: [Row], i: Int, j: Int) -> [Row] {
  require 0 <= i < rows.size, 0 <= j < rows.size

  rows.with_item_at(i, rows[j]).with_item_at(j, rows[i])
}

proof fn neighbors_swap(rows: [Row], left: Int, i: Int) {
  require 0 <= i < rows.size - 1
  decreases (rows.size, rows.size + 1)
  claim det(swapped(rows, i, i + 1), left) == -det(rows, left)

  terms_swap(rows, left, i, rows.size)
}

proof fn terms_swap(rows: [Row], left: Int, i: Int, count: Int) {
  require 0 <= i < rows.size - 1, 0 <= count <= rows.size, count != i + 1
  decreases (rows.size, count)
  claim terms(swapped(rows, i, i + 1), left, count) == -terms(rows, left, count)

  if count == 0 { return }
  (at, other) = (count - 1, swapped(rows, i, i + 1))
  if at == i + 1 {
    terms_swap(rows, left, i, i)
    prove other.without(i) == rows.without(i + 1) and other.without(i + 1) == rows.without(i)
    unfold terms(other, left, count) 2
    unfold terms(rows, left, count) 2
  } else {
    terms_swap(rows, left, i, at)
    moved = if at < i { i - 1 } else { i }
    prove other.without(at) == swapped(rows.without(at), moved, moved + 1)
    neighbors_swap(rows.without(at), left + 1, moved)
  }
}

pub proof fn swap_negates(rows: [Row], left: Int, i: Int, j: Int) {
  require 0 <= i < j < rows.size
  decreases j
  claim det(swapped(rows, i, j), left) == -det(rows, left)

  neighbors_swap(rows, left, j - 1)
  if j == i + 1 { return }
  nearer = swapped(rows, j - 1, j)
  swap_negates(nearer, left, i, j - 1)
  neighbors_swap(swapped(nearer, i, j - 1), left, j - 1)
}

// If a column is zero below its first row, only the first term is left.
pub proof fn first_term_is_all(rows: [Row], left: Int) {
  require rows.size > 0, every i in 1..rows.size { item(rows[i], left) == 0 }
  claim det(rows, left) == item(rows[0], left) * det(rows[1..], left + 1)
}

pub proof fn zero_column(rows: [Row], left: Int, modulus: Int) {
  require rows.size > 0, modulus > 0, every row in rows { congruent(item(row, left), 0, modulus) }
  claim congruent(det(rows, left), 0, modulus)

  prove every count in 0..rows.size + 1 { congruent(terms(rows, left, count), 0, modulus) }
}

// The row times the pivot, less the multiple of the pivot's row that clears its column, all times
// s.
spec fn cleared(row: Row, top: Row, left: Int, right: Int, s: Int) -> Row {
  range_list(0, right)
    .map(j => s * item(top, left) * item(row, j) - s * item(row, left) * item(top, j))
}

spec fn cleared_below(rows: [Row], left: Int, s: Int, end: Int) -> [Row] {
  range_list(0, rows.size).map(i => if 1 <= i < end {
    cleared(rows[i], rows[0], left, left + rows.size, s)
  } else {
    rows[i]
  })
}

proof fn clearing_scales(rows: [Row], left: Int, s: Int, end: Int) {
  require 1 <= end <= rows.size, left >= 0
  decreases end
  claim det(cleared_below(rows, left, s, end), left)
    == (s * item(rows[0], left)).power(end - 1) * det(rows, left)

  if end == 1 { return }

  i = end - 1
  clearing_scales(rows, left, s, i)
  (before, row) =
    (cleared_below(rows, left, s, i), cleared(rows[i], rows[0], left, left + rows.size, s))
  prove before.size == rows.size and before[i] == rows[i] and before[0] == rows[0]
  prove cleared_below(rows, left, s, end) == before.with_item_at(i, row)
  is_linear(before, left, i, row, s * item(rows[0], left), -s * item(rows[i], left), rows[0])

  // A square with the same row twice is its own negative.
  twice = before.with_item_at(i, rows[0])
  swap_negates(twice, left, 0, i)
}

// One step of an elimination that never divides.
pub proof fn condenses(rows: [Row], next: [Row], left: Int, s: Int, modulus: Int) {
  spec pivot = item(rows[0], left)

  require rows.size > 0, next.size == rows.size - 1, left >= 0, modulus > 0
  require every i in 0..next.size {
    every j in left + 1..left + rows.size {
      congruent(
        item(next[i], j),
        s * (pivot * item(rows[i + 1], j) - item(rows[i + 1], left) * item(rows[0], j)),
        modulus,
      )
    }
  }

  claim congruent(
    pivot * det(next, left + 1),
    (s * pivot).power(next.size) * det(rows, left),
    modulus,
  )

  all = cleared_below(rows, left, s, rows.size)
  clearing_scales(rows, left, s, rows.size)
  prove all.size == rows.size and all[0] == rows[0]
  prove every i in 1..rows.size {
    every j in left..left + rows.size {
      item(all[i], j) == s * (pivot * item(rows[i], j) - item(rows[i], left) * item(rows[0], j))
    }
  }

  first_term_is_all(all, left)
  dets_agree(next, all[1..], left + 1, modulus)
}

// These rows of the matrix.
pub spec fn rows_of(matrix: Matrix, picks: [Int]) -> [Row] {
  picks.map(i => range_list(0, matrix.rows.size).map(j => meaning.entry(matrix, i, j)))
}

// These rows of the pencil, as far as this column.
pub spec fn rows_in(pencil: Pencil, picks: [Int], right: Int) -> [Row] {
  picks.map(i => range_list(0, right).map(j => pencil.constant(i, j)))
}

pub proof fn det_is_minor(pencil: Pencil, picks: [Int], left: Int, right: Int) {
  require not pencil.is_characteristic, left >= 0, left + picks.size == right
  decreases (picks.size, picks.size + 1)
  claim det(rows_in(pencil, picks, right), left)
    == minor(pencil.transposed(), range_list(left, right), picks, 0)

  if picks.size > 0 { terms_are_expansion(pencil, picks, left, right, picks.size) }
}

proof fn terms_are_expansion(pencil: Pencil, picks: [Int], left: Int, right: Int, count: Int) {
  require not pencil.is_characteristic, left >= 0, left + picks.size == right
  require 0 <= count <= picks.size, picks.size > 0
  decreases (picks.size, count)
  claim terms(rows_in(pencil, picks, right), left, count)
    == meaning.expansion(pencil.transposed(), range_list(left, right), picks, 0, count)

  if count == 0 { return }
  at = count - 1
  terms_are_expansion(pencil, picks, left, right, at)
  det_is_minor(pencil, picks.without(at), left + 1, right)
  prove rows_in(pencil, picks, right).without(at) == rows_in(pencil, picks.without(at), right)
}

// This determinant is the one that the package's claims are about.
pub proof fn det_has_its_meaning(matrix: Matrix) {
  claim det(rows_of(matrix, range_list(0, matrix.rows.size)), 0) == meaning.determinant(matrix)

  all = range_list(0, matrix.rows.size)
  det_is_minor(Pencil.of(matrix), all, 0, matrix.rows.size)
  prove rows_of(matrix, all) == rows_in(Pencil.of(matrix), all, matrix.rows.size)
  transpose.keeps_minors(Pencil.of(matrix), all, all, 0)
}
