// Elimination for small matrices, in which inverting each pivot would take longer than all the
// rest. It multiplies the other rows by the pivots instead, and inverts only once, at the end.

import ./lanes { Lanes, Moduli, Wide, width }
import ./matrix { Matrix }
import ./natural { base }
import ./pivots { Outcome, Pivots }

// A matrix of this size fills the fastest cache.
pub const most_rows = 24

// A small matrix whose entries are all below every prime, row after row.
pub type Entries { size: Size, values: List<Int> }
  claim every value in @values { -base < value < base }

pub fn Entries.of(matrix: Matrix) -> Entries? {
  size = matrix.size()
  if size > most_rows { return none }

  var values = List.filled(size * size, 0)
  for i, row in matrix.rows {
    edit of_row = values[i * size..][..row.size]
    for j, entry in row {
      if entry.capped.abs() == base { return none }
      of_row[j] = entry.capped
    }
  }

  Entries { size, values }
}

// `size` rows of `columns` loose residues.
pub data Grid { size: Size, columns: Size, cells: List<Wide> }

pub fn Grid.zero(size: Size) -> Grid {
  Grid { size, columns: size, cells: List.filled(size * size, [0; width]) }
}

pub simd fn determinant(entries: Entries, moduli: Moduli) -> Outcome {
  cells = entries.values.map(value => {
    var loose = copy moduli.primes
    for k in 0..width { loose[k] = loose[k] +% u64.wrap(value) }
    loose
  })

  var grid = Grid { size: entries.size, columns: entries.size, cells }, pivots = Pivots.new()
  remainder = grid.determinant(moduli, edit pivots)
  Outcome { remainders: [remainder], set_aside: pivots.set_aside() }
}

// Both the cells and the result are ordinary remainders. The cells are used up.
pub simd fn Grid.determinant(edit self, moduli: Moduli, edit pivots: Pivots) -> Lanes {
  proved require moduli.are_loose(@cells)
  claim moduli.are_loose(@cells) and moduli.is_tight(result)

  size = @size
  Progress { steps, swaps } = @eliminate(moduli, edit pivots)
  if steps < size { return lanes.zero }

  // Each row has been multiplied by the pivots of all the pairs above it. Dividing that by 2^32
  // makes up for the cells not being in Montgomery's form.
  var numerator = lanes.widen(moduli.one), denominator = copy numerator, scale = copy numerator
  for top in 0..size by 2 {
    first = @cells[top * size + top]
    if top + 1 == size {
      numerator = moduli.times(numerator, first)
      denominator = moduli.times(denominator, moduli.shrink(scale))
    } else {
      second = @cells[(top + 1) * size + top + 1]
      of_row = moduli.shrink(scale)
      numerator = moduli.times(numerator, second)
      denominator = moduli.times(denominator, moduli.times(of_row, of_row))
      scale = moduli.times(scale, moduli.times(first, second))
    }
  }

  if swaps % 2 == 1 { numerator = moduli.minus(numerator) }
  inverse = lanes.widen(moduli.invert(moduli.tighten(denominator)))
  moduli.tighten(moduli.times(moduli.shrink(numerator), inverse))
}

pub data Progress { steps: Size, swaps: Size }

// Leaves a triangular system on and above the diagonal, as far as the first column with no pivot.
// It takes two columns at once, which halves the reductions.
pub simd fn Grid.eliminate(edit self, moduli: Moduli, edit pivots: Pivots) -> Progress {
  proved require moduli.are_loose(@cells)
  claim moduli.are_loose(@cells)

  (size, columns) = (@size, @columns)
  var swaps: Size = 0
  for top in 0..size by 2 {
    first_swaps = @take_pivot(moduli, edit pivots, top) else return Progress { steps: top, swaps }
    swaps += first_swaps
    next = top + 1
    if next == size { break }

    first = copy @cells[top * columns + top]
    beside = moduli.minus(@cells[top * columns + next])
    for row in next..size {
      at = row * columns + top
      @cells[at + 1] = moduli.combine(first, @cells[at + 1], beside, @cells[at])
    }

    next_swaps = @take_pivot(moduli, edit pivots, next) else return Progress { steps: next, swaps }
    swaps += next_swaps
    @cells.edit_split((top + 2) * columns, (edit above, edit below) => {
      above[top * columns..].edit_split(columns, (edit first_row, edit second_row) => {
        apply_pair(moduli, first_row[top..], edit second_row[top..], edit below, columns)
      })
    })
  }

  Progress { steps: size, swaps }
}

// Brings a pivot to the diagonal, and returns the number of swaps that it took.
inline fn Grid.take_pivot(edit self, moduli: Moduli, edit pivots: Pivots, step: Size) -> Size? {
  proved require moduli.are_loose(@cells)
  claim moduli.are_loose(@cells)

  chosen =
    try pivots.choose(step, @size, row => moduli.nonzero_lanes(@cells[row * @columns + step]))
  if chosen == step { return 0 }

  for column in 0..@columns {
    @cells.swap(step * @columns + column, chosen * @columns + column)
  }

  1
}

// The two pivot rows start at the first pivot's column. That pivot has already been applied to the
// next column, and to no other.
inline fn apply_pair(
  moduli: Moduli,
  first_row: [Wide],
  edit second_row: [Wide],
  edit below: [Wide],
  columns: Size,
) {
  require 2 <= first_row.size <= columns, second_row.size == first_row.size
  proved require moduli.are_loose(first_row), moduli.are_loose(second_row), moduli.are_loose(below)
  claim moduli.are_loose(second_row) and moduli.are_loose(below)

  (first, second) = (first_row[0], copy second_row[1])
  under_first = moduli.minus(second_row[0])
  for j in 2..first_row.size {
    invariant moduli.are_loose(second_row)

    second_row[j] = moduli.combine(first, second_row[j], under_first, first_row[j])
  }

  both = moduli.times(first, second)
  negated_second = moduli.minus(second)
  for end in columns..=below.size by columns {
    invariant moduli.are_loose(below)

    edit row = below[end - first_row.size..][..first_row.size]
    of_first = moduli.times(row[0], negated_second)
    of_second = moduli.minus(row[1])
    for j in 2..first_row.size {
      invariant moduli.are_loose(row)

      // Three products of loose residues are below 12 / 16 of the prime times 2^32.
      var sums = lanes.product(both, row[j])
      lanes.add_wide_product(edit sums, of_first, first_row[j])
      lanes.add_wide_product(edit sums, of_second, second_row[j])
      row[j] = moduli.shrink(sums)
    }
  }
}
