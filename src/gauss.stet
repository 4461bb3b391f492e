// Gauss's elimination in every lane, which finishes any matrix. It gives the determinant, and in
// numerators.stet it solves a system.
//
// It takes a panel of four columns at a time, and applies all the earlier steps to it at once. So
// nearly all of the work is long sums of products, in tiles of four rows by four columns that stay
// in registers. Only the multipliers are kept from one block of panels to the next.

part numerators

import parallel
import ./lanes { Lanes, Moduli, Strip, Sums, has_at_most, products_per_fold, tile, width }
import ./packed { Packed }
import ./pivots { Outcome, Pivots }
import ./reducer { Reducer }

// The multipliers of a large matrix don't fit in the cache. Loading several panels together lets
// each be used several times when it's fetched.
const panels_per_block = 4
const block = panels_per_block * tile

// Panels don't depend on each other for the earlier steps. So cores can share a wide block, each
// taking an ordinary block's worth at a time.
const wide_block = 4 * block

// Four columns, with a strip for each row.
type Panel = List<Strip>

// Which cores work on one batch of primes. All of them do if there are no other batches to keep
// them busy. The steps are the same either way.
pub table Cores | block_size: Size {
  one           | block
  all           | wide_block
}

type Elimination {
  // For each row of the matrix, the position that swaps have brought it to, and the reverse.
  positions: List<Size>,
  order: List<Size>,
  // The block of columns that's being eliminated.
  panels: List<Panel>,
  cores: Cores,
  // `multipliers[row / tile][step][row % tile]` times the step's pivot row is added to the row.
  multipliers: List<List<Strip>>,
  pivots: Pivots,
  // The product of the pivots so far, with the sign of the swaps.
  product: Lanes,
}

spec fn are_tight(moduli: Moduli, strips: [Strip]) -> Bool {
  every at in 0..strips.size { moduli.is_tight_strip(strips[at]) }
}

spec fn all_are_tight(moduli: Moduli, lists: [List<Strip>]) -> Bool {
  every at in 0..lists.size { are_tight(moduli, lists[at]) }
}

spec fn Elimination.is_tight(self, moduli: Moduli) -> Bool {
  all_are_tight(moduli, @panels)
    and all_are_tight(moduli, @multipliers)
    and moduli.is_tight(@product)
}

pub fn determinant(matrix: Packed, moduli: Moduli, cores: Cores = :one) -> Outcome {
  claim result.moduli == moduli

  reducer = Reducer.for_matrix(matrix, moduli)
  size = matrix.size.round_up(tile)
  var state = Elimination.new(size, moduli, cores)
  for step in 0..size {
    state.prepare(matrix, reducer, step)
    if state.take_step(moduli, step) is none {
      return Outcome.new(moduli, state.pivots, [lanes.zero])
    }
  }

  Outcome.new(moduli, state.pivots, [moduli.decode(state.product)])
}

fn Elimination.new(size: Size, moduli: Moduli, cores: Cores) -> Elimination {
  claim result.is_tight(moduli)

  Elimination {
    positions: List.filled_by(size, row => row),
    order: List.filled_by(size, row => row),
    panels: [],
    cores,
    multipliers: List.filled_by(size / tile, t => List.filled((t + 1) * tile, [lanes.zero; tile])),
    pivots: Pivots.new(),
    product: moduli.one,
  }
}

// Makes sure that this step's column is loaded, and has had all the earlier steps.
fn Elimination.prepare(edit self, matrix: Packed, reducer: Reducer, step: Size) {
  proved require @is_tight(reducer.moduli)
  claim @is_tight(reducer.moduli)

  block_size = @cores.block_size
  (start, at) = (step / block_size * block_size, step % block_size / tile)
  if step == start {
    @load_block(matrix, reducer, start)
    match @cores {
      :one => apply_steps(reducer.moduli, edit @panels, @multipliers, 0, start)
      :all => apply_on_all_cores(reducer.moduli, edit @panels, @multipliers, start)
    }
  }

  if step % tile == 0 {
    apply_steps(reducer.moduli, edit @panels[at..at + 1], @multipliers, start, step)
  }
}

simd fn Elimination.load_block(edit self, matrix: Packed, reducer: Reducer, start: Size) {
  proved require @is_tight(reducer.moduli)
  claim @is_tight(reducer.moduli)

  count = min(@cores.block_size / tile, (matrix.column_count - start).ceil_div(tile))
  @panels.truncate(count)
  while @panels.size < count { @panels.push(List.filled(@order.size, [lanes.zero; tile])) }

  for t, of_rows in matrix.bundles {
    for at, edit panel in @panels {
      reducer.reduce(of_rows[start / tile + at], (i, strip) => {
        panel[@positions[t * tile + i]] = strip
      })
    }
  }
}

// Applies the steps in `from..to`, which are whole tiles, to panels that have had the earlier ones.
simd fn apply_steps(
  moduli: Moduli,
  edit panels: [Panel],
  multipliers: [List<Strip>],
  from: Size,
  to: Size,
) {
  proved require all_are_tight(moduli, panels), all_are_tight(moduli, multipliers)
  claim all_are_tight(moduli, panels)

  for t in from / tile..multipliers.size {
    top = t * tile
    end = min(top, to)
    for edit panel in panels {
      add_products(
        moduli,
        edit panel[top..][..tile],
        multipliers[t][from..end],
        panel[..top][from..end],
      )
      if top >= to { continue }

      // These rows were pivots, so each also needs the steps of those above it in its own tile.
      for step in top..top + tile - 1 {
        pivot_row = panel[step]
        for row in step + 1..top + tile {
          add_multiple(moduli, edit panel[row], multipliers[t][step][row % tile], pivot_row, 0)
        }
      }
    }
  }
}

// Applies the first `count` steps.
fn apply_on_all_cores(
  moduli: Moduli,
  edit panels: [Panel],
  multipliers: [List<Strip>],
  count: Size,
) {
  proved require all_are_tight(moduli, panels), all_are_tight(moduli, multipliers)
  claim all_are_tight(moduli, panels)

  parallel.each_index(panels.size.ceil_div(panels_per_block), at => {
    apply_steps(moduli, edit panels.chunk_up_to(at, panels_per_block), multipliers, 0, count)
  })
}

// Clears the column below its pivot, and returns -1 over that. Returns none if it has no pivot, so
// that the determinant is zero in every live lane.
simd fn Elimination.take_step(edit self, moduli: Moduli, step: Size) -> Lanes? {
  proved require @is_tight(moduli)
  claim @is_tight(moduli)
  claim if result is some(scale) { moduli.is_tight(scale) }

  (at, j) = (step % @cores.block_size / tile, step % tile)
  chosen = try @pivots.choose(step, @order.size, row => lanes.nonzero_lanes(@panels[at][row][j]))
  if chosen != step {
    @swap_rows(step, chosen)
    @product = moduli.negate(@product)
  }

  edit panel = @panels[at]
  pivot_row = panel[step]
  @product = moduli.multiply(@product, pivot_row[j])
  scale = moduli.negate(moduli.invert(pivot_row[j]))
  for row in step + 1..panel.size {
    multiplier = moduli.multiply(panel[row][j], scale)
    @multipliers[row / tile][step][row % tile] = multiplier
    add_multiple(moduli, edit panel[row], multiplier, pivot_row, j + 1)
  }

  scale
}

// Swaps the row at this step with a later one.
fn Elimination.swap_rows(edit self, step: Size, other: Size) {
  claim every moduli: Moduli {
    if (old self).is_tight(moduli) { @is_tight(moduli) }
  }

  @positions.swap(@order[step], @order[other])
  @order.swap(step, other)
  for edit panel in @panels { panel.swap(step, other) }
  for earlier in 0..step {
    held = @multipliers[step / tile][earlier][step % tile]
    @multipliers[step / tile][earlier][step % tile] =
      replace(edit @multipliers[other / tile][earlier][other % tile], held)
  }
}

// Adds a multiple of the pivot row to another, in the columns from `from` on.
inline fn add_multiple(
  moduli: Moduli,
  edit row: Strip,
  multiplier: Lanes,
  pivot_row: Strip,
  from: Size,
) {
  proved require moduli.is_tight_strip(row), moduli.is_tight_strip(pivot_row)
  claim moduli.is_tight_strip(row)

  for j in from..tile {
    row[j] = moduli.add(row[j], moduli.multiply(multiplier, pivot_row[j]))
  }
}

// Adds the sum of `multipliers[step][i] * pivot_rows[step][j]` to `rows[i][j]`. This is the hot
// loop.
simd fn add_products(
  moduli: Moduli,
  edit rows: [Strip],
  multipliers: [Strip],
  pivot_rows: [Strip],
) {
  require rows.size == tile, multipliers.size == pivot_rows.size
  proved require are_tight(moduli, rows),
    are_tight(moduli, multipliers),
    are_tight(moduli, pivot_rows)
  claim are_tight(moduli, rows)

  if multipliers.is_empty() { return }

  var sums: [[Sums; tile]; tile] = [[[0; width]; tile]; tile]
  for i in 0..tile {
    for j in 0..tile { sums[i][j] = lanes.start_sum(rows[i][j]) }
  }

  for start in 0..multipliers.size by products_per_fold {
    invariant every i in 0..tile {
      every j in 0..tile { moduli.is_folded(sums[i][j]) }
    }

    for step in start..min(start + products_per_fold, multipliers.size) {
      invariant every i in 0..tile {
        every j in 0..tile { has_at_most(step - start, sums[i][j]) }
      }

      for i in 0..tile {
        for j in 0..tile {
          lanes.add_product(edit sums[i][j], multipliers[step][i], pivot_rows[step][j])
        }
      }
    }

    for i in 0..tile {
      for j in 0..tile { moduli.fold(edit sums[i][j]) }
    }
  }

  for i in 0..tile {
    for j in 0..tile { rows[i][j] = moduli.reduce(sums[i][j]) }
  }
}
