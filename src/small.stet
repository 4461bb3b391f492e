// Elimination for small matrices, in which inverting each pivot would take longer than all the
// rest. It multiplies the other rows by the pivots instead, and inverts only once, at the end.

part proofs/small

import ./integer { Integer }
import ./lanes { Lane, Lanes, LaneSet, Moduli, Wide, has_lane, is_unit, width }
import ./matrix { Matrix }
import ./meaning { alternated }
import ./modular { congruent }
import ./natural { base }
import ./pivots { Outcome, Pivots }
import ./proofs/rows { Row, item }

// A matrix of this size fills the fastest cache.
pub const most_rows = 24

// A small matrix whose entries are all below every prime, row after row.
pub type Entries { size: Size, values: List<Int>, pub readonly matrix: ProofOnly<Matrix> }
  claim every value in @values { -base < value < base }
  claim @size == @matrix.rows.size and @values.size == @size * @size
  claim has_rows(@values, @matrix, @size)

// Whether a matrix is one for this module.
pub spec fn suits(matrix: Matrix) -> Bool {
  matrix.rows.size <= most_rows and every row in matrix.rows {
    every entry in row { entry.value().abs() < base }
  }
}

pub fn Entries.of(matrix: Matrix) -> Entries? {
  claim if suits(matrix) { result is not none }
  claim if result is some(entries) { entries.matrix == matrix }

  size = matrix.size()
  if size > most_rows { return none }

  var values = List.filled(size * size, 0)
  for i, row in matrix.rows {
    if not copy_row(row, edit values[i * size..][..size]) { return none }
  }

  Entries { size, values, matrix: proof_only(matrix) }
}

// Returns false if an entry is too long.
inline fn copy_row(row: [Integer], edit values: [Int]) -> Bool {
  require values.size == row.size
  claim result == every entry in row { entry.value().abs() < base }
  claim if result {
    every j in 0..row.size { values[j] == row[j].value() }
  }

  for j, entry in row {
    if entry.capped.abs() == base { return false }
    values[j] = entry.capped
  }

  true
}

// `size` rows of `columns` loose residues.
pub data Grid { size: Size, columns: Size, cells: List<Wide> }

pub fn Grid.zero(size: Size) -> Grid {
  Grid { size, columns: size, cells: List.filled(size * size, [0; width]) }
}

pub simd fn determinant(entries: Entries, moduli: Moduli) -> Outcome {
  claim result.moduli == moduli and result.is_right([meaning.determinant(entries.matrix)])

  cells = entries.values.map(value => loose_residue(moduli, value))
  var grid = Grid { size: entries.size, columns: entries.size, cells }, pivots = Pivots.new()
  prove every k in 0..width {
    moduli.agree(k, grid.det(moduli, k), meaning.determinant(entries.matrix))
  } by {
    grid_has_determinant(grid, entries, moduli, k)
  }

  remainder = grid.determinant(moduli, edit pivots)
  Outcome.new(moduli, pivots, [remainder])
}

inline fn loose_residue(moduli: Moduli, n: Int) -> Wide {
  claim if n.abs() < base {
    every k in 0..width { result[k] == moduli.primes[k] + n }
  }

  var loose = copy moduli.primes
  for k in 0..width { loose[k] = loose[k] +% u64.wrap(n) }
  loose
}

// Both the cells and the result are ordinary remainders. The cells are used up.
pub simd fn Grid.determinant(edit self, moduli: Moduli, edit pivots: Pivots) -> Lanes {
  proved require moduli.are_loose(@cells)
  claim moduli.are_loose(@cells) and moduli.is_tight(result)
  claim every k in 0..width {
    not has_lane(pivots.live, k) or moduli.agree(k, result[k], (old self).det(moduli, k))
  }

  Progress { steps, swaps } = @eliminate(moduli, edit pivots)
  if steps < @size { return lanes.zero }

  (numerator, denominator) = @diagonal_ratio(moduli, proof_only(pivots.live))
  remainder =
    quotient(moduli, if swaps % 2 == 1 { moduli.minus(numerator) } else { numerator }, denominator)
  prove every k in 0..width {
    if has_lane(pivots.live, k) { moduli.agree(k, remainder[k], (old self).det(moduli, k)) }
  } by {
    ratio_is_determinant(
      self,
      (old self).det(moduli, k),
      moduli,
      k,
      swaps,
      moduli.shrunk(k, numerator[k]),
      moduli.shrunk(k, denominator[k]),
      remainder[k],
    )
  }

  remainder
}

// Each row has been multiplied by the pivots of all the pairs above it. Dividing that by 2^32 makes
// up for the cells not being in Montgomery's form.
inline fn Grid.diagonal_ratio(self, moduli: Moduli, live: ProofOnly<LaneSet>) -> (Wide, Wide) {
  proved require moduli.are_loose(@cells), @has_shape_of(self)
  proved require every k in 0..width { not has_lane(live, k) or @has_pivots(moduli, k, @size) }
  claim moduli.is_loose(result.0) and moduli.is_loose(result.1)
  claim every k in 0..width {
    not has_lane(live, k)
      or @has_ratio(
        moduli,
        k,
        @size,
        moduli.shrunk(k, result.0[k]),
        moduli.shrunk(k, result.1[k]),
        1,
      )
  }

  var numerator = lanes.widen(moduli.one), denominator = copy numerator, scale = copy numerator
  prove every k in 0..width {
    @has_forms(moduli, k, 0, numerator[k], denominator[k], scale[k])
  } by {
    ratio_starts(self, moduli, k)
  }

  for pair in 0..@size / 2 {
    invariant every k in 0..width {
      not has_lane(live, k)
        or @has_forms(moduli, k, 2 * pair, numerator[k], denominator[k], scale[k])
    }

    spec before = (numerator, denominator, scale)
    (first, second) = (@diagonal(2 * pair), @diagonal(2 * pair + 1))
    of_row = moduli.shrink(scale)
    (of_rows, both) = (moduli.times(of_row, of_row), moduli.times(first, second))
    numerator = moduli.times(numerator, second)
    denominator = moduli.times(denominator, of_rows)
    scale = moduli.times(scale, both)
    prove every k in 0..width {
      if has_lane(live, k) {
        @has_forms(moduli, k, 2 * pair + 2, numerator[k], denominator[k], scale[k])
      }
    } by {
      ratio_takes_pair(
        self,
        moduli,
        k,
        2 * pair,
        before.0[k],
        before.1[k],
        before.2[k],
        of_row[k],
        of_rows[k],
        both[k],
        numerator[k],
        denominator[k],
        scale[k],
      )
    }
  }

  if @size % 2 == 0 {
    prove every k in 0..width {
      if has_lane(live, k) {
        @has_ratio(
          moduli,
          k,
          @size,
          moduli.shrunk(k, numerator[k]),
          moduli.shrunk(k, denominator[k]),
          1,
        )
      }
    } by {
      ratio_ends(self, moduli, k, numerator[k], denominator[k], scale[k])
    }

    return (numerator, denominator)
  }

  of_row = moduli.shrink(scale)
  last = (moduli.times(numerator, @diagonal(@size - 1)), moduli.times(denominator, of_row))
  prove every k in 0..width {
    if has_lane(live, k) {
      @has_ratio(moduli, k, @size, moduli.shrunk(k, last.0[k]), moduli.shrunk(k, last.1[k]), 1)
    }
  } by {
    ratio_takes_last(
      self,
      moduli,
      k,
      numerator[k],
      denominator[k],
      scale[k],
      of_row[k],
      last.0[k],
      last.1[k],
    )
  }

  last
}

inline fn Grid.diagonal(self, step: Size) -> Wide { @cells[step * @columns + step] }

// Takes two forms to an ordinary remainder.
inline fn quotient(moduli: Moduli, numerator: Wide, denominator: Wide) -> Lanes {
  proved require moduli.is_within(2, numerator), moduli.is_loose(denominator)
  claim moduli.is_tight(result)
  claim every k in 0..width {
    divisor = moduli.shrunk(k, denominator[k])
    not is_unit(moduli, k, divisor)
      or moduli.agree(k, result[k] * divisor, moduli.shrunk(k, numerator[k]))
  }

  tight = moduli.tighten(denominator)
  (plain, inverse) = (moduli.shrink(numerator), moduli.invert(tight))
  found = moduli.tighten(moduli.times(plain, lanes.widen(inverse)))

  found
}

pub data Progress { steps: Size, swaps: Size }

// Leaves a triangular system on and above the diagonal, as far as the first column with no pivot.
// It takes two columns at once, which halves the reductions.
pub simd fn Grid.eliminate(edit self, moduli: Moduli, edit pivots: Pivots) -> Progress {
  require @size <= @columns, @cells.size == @size * @columns
  proved require moduli.are_loose(@cells)
  claim moduli.are_loose(@cells) and @has_shape_of(old self)
  claim if result.steps < @size {
    (old self).is_singular(moduli, pivots.live)
  } else {
    @has_reached(old self, moduli, pivots.live, @size, result.swaps)
  }

  spec first = self
  var swaps: Size = 0
  for pair in 0..@size.ceil_div(2) {
    invariant @has_reached(first, moduli, pivots.live, min(2 * pair, @size), swaps)

    (top, next) = (2 * pair, 2 * pair + 1)
    if not @take_pivot(moduli, edit pivots, top, edit swaps, proof_only(first)) {
      return Progress { steps: top, swaps }
    }

    spec before = self
    if next < @size { @apply_to_next_column(moduli, top) }
    proof step_keeps(self, before, first, moduli, pivots.live, top, swaps)
    if next == @size { continue }

    if not @take_pivot(moduli, edit pivots, next, edit swaps, proof_only(first)) {
      return Progress { steps: next, swaps }
    }

    spec halfway = self
    @apply_pair(moduli, top)
    proof step_keeps(self, halfway, first, moduli, pivots.live, next, swaps)
  }

  Progress { steps: @size, swaps }
}

// Brings a pivot to the diagonal. Returns false if there's none, in any live lane.
inline fn Grid.take_pivot(
  edit self,
  moduli: Moduli,
  edit pivots: Pivots,
  step: Size,
  edit swaps: Size,
  first: ProofOnly<Grid>,
) -> Bool {
  proved require moduli.are_loose(@cells),
    step < @size,
    @has_reached(first, moduli, pivots.live, step, swaps)
  claim moduli.are_loose(@cells) and @has_shape_of(first)
  claim if result {
    @has_reached(first, moduli, pivots.live, step, swaps) and @has_pivot(moduli, pivots.live, step)
  } else {
    first.is_singular(moduli, pivots.live)
  }

  chosen = @choose_pivot(moduli, edit pivots, step) else {
    prove every k in 0..width {
      if has_lane(pivots.live, k) { moduli.agree(k, 0, first.det(moduli, k)) }
    } by {
      zeros_make_singular(self, first.det(moduli, k), moduli, k, step, swaps)
    }

    return false
  }

  if chosen == step { return true }
  @swap_rows(step, chosen)
  prove every k in 0..width {
    if has_lane(pivots.live, k) {
      @comes_from(first.det(moduli, k), moduli, k, step, swaps + 1)
    }
  } by {
    swap_keeps_lane(self, old self, first.det(moduli, k), moduli, k, step, chosen, swaps)
  }

  swaps += 1
  true
}

inline fn Grid.choose_pivot(self, moduli: Moduli, edit pivots: Pivots, step: Size) -> Size? {
  proved require moduli.are_loose(@cells), step < @size, @has_shape_of(self)
  claim if result is some(row) { step <= row < @size }
  claim every k in 0..width {
    if has_lane(pivots.live, k) {
      has_lane(old pivots.live, k)
        and if result is some(row) {
          is_unit(moduli, k, @at(row, step)[k])
        } else {
          every row in step..@size { moduli.agree(k, @at(row, step)[k], 0) }
        }
    }
  }

  pivots.choose(step, @size, row => moduli.nonzero_lanes(@cells[row * @columns + step]))
}

inline fn Grid.swap_rows(edit self, a: Size, b: Size) {
  proved require a < b < @size, @has_shape_of(self)
  claim @is_swap_of(old self, a, b)
  claim every moduli: Moduli {
    if moduli.are_loose(old @cells) { moduli.are_loose(@cells) }
  }

  (of_a, of_b) = (a * @columns, b * @columns)
  for column in 0..@columns {
    invariant @has_shape_of(old self) and every at in 0..@cells.size {
      @cells[at]
        == (old @cells)[
          if of_a <= at < of_a + column {
            at - of_a + of_b
          } else if of_b <= at < of_b + column {
            at - of_b + of_a
          } else {
            at
          }
        ]
    }

    @cells.swap(of_a + column, of_b + column)
  }
}

inline fn Grid.apply_to_next_column(edit self, moduli: Moduli, top: Size) {
  proved require moduli.are_loose(@cells), top % 2 == 0, top + 1 < @size, @has_shape_of(self)
  claim moduli.are_loose(@cells) and @has_shape_of(old self)
  claim every k in 0..width { @follows(old self, moduli, k, top) }

  first = copy @cells[top * @columns + top]
  beside = moduli.minus(@cells[top * @columns + top + 1])
  for row in top + 1..@size {
    invariant moduli.are_loose(@cells) and @has_shape_of(old self)
    invariant every i in 0..@size {
      every j in 0..@columns {
        (top < i < row and j == top + 1) or @at(i, j) == (old self).at(i, j)
      }
    }

    invariant every i in top + 1..row {
      every k in 0..width {
        moduli.agree(k, @at(i, top + 1)[k], (old self).stepped_at(moduli, k, top, i, top + 1))
      }
    }

    at = row * @columns + top
    (below, entry) = (@cells[at], @cells[at + 1])
    prove below == (old self).at(row, top) and entry == (old self).at(row, top + 1) by {
      prove @at(row, top) == (old self).at(row, top)
        and @at(row, top + 1) == (old self).at(row, top + 1)
    }

    found = moduli.combine(first, entry, beside, below)
    prove every k in 0..width {
      moduli.agree(k, found[k], (old self).stepped_at(moduli, k, top, row, top + 1))
    } by {
      takes_a_step(
        moduli,
        k,
        found[k],
        entry[k],
        first[k],
        below[k],
        (old self).at(top, top + 1)[k],
        beside[k],
        below[k],
      )
    }

    @set(row, top + 1, found)
  }
}

inline fn Grid.set(edit self, row: Size, column: Size, cell: Wide) {
  proved require row < @size, column < @columns, @has_shape_of(self)
  claim @has_shape_of(old self)
    and @cells == (old @cells).with_item_at(row * @columns + column, cell)
  claim every i in 0..@size {
    every j in 0..@columns {
      @at(i, j) == if i == row and j == column { cell } else { (old self).at(i, j) }
    }
  }

  @cells[row * @columns + column] = cell
}

// The first pivot has already been applied to the next column, and to no other.
inline fn Grid.apply_pair(edit self, moduli: Moduli, top: Size) {
  proved require moduli.are_loose(@cells), top % 2 == 0, top + 1 < @size, @has_shape_of(self)
  claim moduli.are_loose(@cells) and @has_shape_of(old self)
  claim every k in 0..width { @follows(old self, moduli, k, top + 1) }

  @apply_to_second_row(moduli, top)
  spec middle = self
  (first, second) = (@cells[top * @columns + top], @cells[(top + 1) * @columns + top + 1])
  (both, negated_second) = (moduli.times(first, second), moduli.minus(second))
  for row in top + 2..@size {
    invariant every i in 0..@size {
      every j in 0..@columns { top + 2 <= i < row or @at(i, j) == middle.at(i, j) }
    }

    invariant every i in top + 2..row { @has_had_pair(middle, moduli, top, i) }

    @apply_pair_to_row(moduli, top, row, both, negated_second)
  }

  prove every k in 0..width { @follows(old self, moduli, k, top + 1) } by {
    pair_follows(self, middle, old self, moduli, k, top)
  }
}

inline fn Grid.apply_to_second_row(edit self, moduli: Moduli, top: Size) {
  proved require moduli.are_loose(@cells), top + 1 < @size, @has_shape_of(self)
  claim moduli.are_loose(@cells) and @has_second_row(old self, moduli, top)

  (length, start) = (@columns - top, (top + 1) * @columns + top)
  apply_one(moduli, @cells[..start][start - @columns..][..length], edit @cells[start..][..length])
}

// Both rows start at the pivot's column.
inline fn apply_one(moduli: Moduli, pivot_row: [Wide], edit row: [Wide]) {
  require 2 <= row.size, pivot_row.size == row.size
  proved require moduli.are_loose(pivot_row), moduli.are_loose(row)
  claim moduli.are_loose(row) and row[1] == (old row)[1]
  claim every j in 2..row.size { is_stepped(moduli, row[j], pivot_row, old row, j) }

  (pivot, negated) = (pivot_row[0], moduli.minus(row[0]))
  for j in 2..row.size {
    row[j] = moduli.combine(pivot, row[j], negated, pivot_row[j])
    prove every k in 0..width {
      moduli.agree(
        k,
        row[j][k],
        stepped(moduli, k, (old row)[j][k], pivot[k], (old row)[0][k], pivot_row[j][k]),
      )
    } by {
      takes_a_step(
        moduli,
        k,
        row[j][k],
        (old row)[j][k],
        pivot[k],
        (old row)[0][k],
        pivot_row[j][k],
        negated[k],
        pivot_row[j][k],
      )
    }
  }
}

inline fn Grid.apply_pair_to_row(
  edit self,
  moduli: Moduli,
  top: Size,
  row: Size,
  both: Wide,
  negated_second: Wide,
) {
  proved require moduli.are_loose(@cells), top + 1 < row < @size, @has_shape_of(self)
  proved require are_for_pair(moduli, both, negated_second, @at(top, top), @at(top + 1, top + 1))
  claim moduli.are_loose(@cells)
    and @differs_in_row(old self, row)
    and @has_had_pair(old self, moduli, top, row)

  (length, first, start) = (@columns - top, top * @columns + top, row * @columns + top)
  apply_two(
    moduli,
    @cells[..start][first..][..length],
    @cells[..start][first + @columns..][..length],
    edit @cells[start..][..length],
    both,
    negated_second,
  )
}

// The rows start at the first pivot's column. This is the hot loop.
inline fn apply_two(
  moduli: Moduli,
  first_row: [Wide],
  second_row: [Wide],
  edit row: [Wide],
  both: Wide,
  negated_second: Wide,
) {
  require 2 <= row.size, first_row.size == row.size, second_row.size == row.size
  proved require moduli.are_loose(first_row), moduli.are_loose(second_row), moduli.are_loose(row)
  proved require are_for_pair(moduli, both, negated_second, first_row[0], second_row[1])
  claim moduli.are_loose(row)
  claim every j in 2..row.size {
    is_stepped_twice(moduli, row[j], first_row, second_row, old row, j)
  }

  of_first = moduli.times(row[0], negated_second)
  of_second = moduli.minus(row[1])
  for j in 2..row.size {
    row[j] = combine_three(moduli, both, row[j], of_first, first_row[j], of_second, second_row[j])
    prove every k in 0..width {
      moduli.agree(
        k,
        row[j][k],
        stepped(
          moduli,
          k,
          stepped(moduli, k, (old row)[j][k], first_row[0][k], (old row)[0][k], first_row[j][k]),
          second_row[1][k],
          (old row)[1][k],
          second_row[j][k],
        ),
      )
    } by {
      steps_merge(
        moduli,
        k,
        row[j][k],
        (old row)[j][k],
        first_row[0][k],
        (old row)[0][k],
        first_row[j][k],
        second_row[1][k],
        (old row)[1][k],
        second_row[j][k],
        both[k],
        of_first[k],
        of_second[k],
      )
    }
  }
}

// Three products of loose residues are below 12 / 16 of the prime times 2^32.
inline fn combine_three(
  moduli: Moduli,
  a: Wide,
  b: Wide,
  c: Wide,
  d: Wide,
  e: Wide,
  f: Wide,
) -> Wide {
  proved require moduli.is_loose(a), moduli.is_loose(b), moduli.is_loose(c), moduli.is_loose(d)
  proved require moduli.is_within(2, e), moduli.is_loose(f)
  claim moduli.is_loose(result)
  claim every k in 0..width {
    moduli.agree(k, result[k], moduli.shrunk(k, a[k] * b[k] + c[k] * d[k] + e[k] * f[k]))
  }

  var sums = lanes.product(a, b)
  lanes.add_wide_product(edit sums, c, d)
  lanes.add_wide_product(edit sums, e, f)
  moduli.shrink(sums)
}
