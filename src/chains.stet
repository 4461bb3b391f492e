// The characteristic polynomial of a sparse matrix in every lane, however its eigenvalues repeat.
//
// A *chain* is a vector v, then A v, A^2 v and so on, until one is a combination of those before it
// and of the earlier chains. Together the chains are a basis, in which A is triangular with a
// companion matrix for each. So det(xI - A) is the product of the combinations that end them.
//
// The vectors are cheap to find, and they're eliminated a block at a time, in tiles.

import ./integer { Integer }
import ./lanes { Lanes, Moduli, tile, width }
import ./matrix { Matrix }
import ./packed { Packed }
import ./pivots { Outcome, Pivots }
import ./polynomial { add_multiple }
import ./reducer
import ./scrambling { scrambled }
import ./tiles { Splits, Tiling }

// The columns of each row's entries that aren't zero, and all of those entries in one row.
pub type Sparse { columns: List<List<Size>>, entries: Packed }

// With more than one entry in this many, finding the vectors takes longer than eliminating them.
const least_spacing = 16

// With fewer rows, the other eliminations are as quick.
const least_rows = 64

pub fn suits(matrix: Matrix) -> Bool {
  if matrix.size() < least_rows { return false }

  var room = matrix.size() * matrix.size() / least_spacing
  for row in matrix.rows {
    room -= row.count(entry => entry.capped != 0)
    if room < 0 { return false }
  }

  true
}

pub fn Sparse.of(matrix: Matrix) -> Sparse {
  var columns = List.filled(matrix.size(), List<Size>()), entries = List<Integer>()
  for i, row in matrix.rows {
    for j, entry in row {
      if entry.capped == 0 { continue }
      columns[i].push(j)
      entries.push(entry)
    }
  }

  Sparse { columns, entries: Packed.of_row(entries) }
}

// Forms of residues.
type Vector = List<Lanes>

// The most vectors that are eliminated together.
const block = 4 * tile

// The remainders are those of the coefficients of det(xI - A), lowest first.
pub fn characteristic_polynomial(matrix: Sparse, moduli: Moduli) -> Outcome {
  claim result.moduli == moduli

  (tiling, size) = (Tiling.new(moduli), matrix.columns.size)
  forms = reducer.residues(matrix.entries, moduli)[0]
  var state = Elimination.new(size), remainders: List<Lanes> = [[1; width]]

  // Chains seldom get longer. So after a short one, several share a block, with a *run* for each.
  var run: Size = block, unfinished: Vector? = none
  while remainders.size <= size {
    invariant all_are_tight(moduli, state.chain)
      and if unfinished is some(next) { moduli.are_tight(next) }

    var vectors = List<Vector>()
    for at in 0..block / run * run {
      vectors.push(
        if at % run > 0 {
          multiply(matrix, moduli, forms, vectors[at - 1])
        } else {
          unfinished.take() else state.start_vector(at)
        }
      )
    }

    var columns = state.eliminated(tiling, vectors), next_run: Size = block
    for first in 0..vectors.size by run {
      invariant all_are_tight(moduli, columns) and all_are_tight(moduli, state.chain)

      ending = state.extend_chain(tiling, edit columns[first..], run) else {
        unfinished = multiply(matrix, moduli, forms, vectors[first + run - 1])
        next_run = block
        break
      }

      remainders = polynomial.product(moduli, remainders, ending)
      next_run = ending.size.clamp(2, block)
    }

    run = next_run
  }

  Outcome.new(moduli, state.pivots, remainders)
}

simd fn multiply(matrix: Sparse, moduli: Moduli, forms: [Lanes], vector: Vector) -> Vector {
  proved require moduli.are_tight(forms), moduli.are_tight(vector)
  claim moduli.are_tight(result)

  var product = List.filled(vector.size, lanes.zero), terms = copy product, done: Size = 0
  for row, columns in matrix.columns {
    for at, column in columns { terms[at] = vector[column] }
    product[row] = moduli.dot(forms[done..][..columns.size], terms[..columns.size])
    done += columns.size
  }

  product
}

// Gauss's elimination, whose columns are the vectors.
type Elimination {
  // The row that swaps have brought to each position.
  order: List<Size>,
  // `multipliers[position / tile][step][position % tile]` times the step's pivot row is added to
  // that row.
  multipliers: List<List<Splits>>,
  steps: Size = 0,
  // The columns of the chain so far, from its first step down. Each ends with -1 over its pivot.
  chain: List<Vector> = [],
  pivots: Pivots = Pivots.new(),
}

spec fn all_are_tight(moduli: Moduli, vectors: [Vector]) -> Bool {
  every at in 0..vectors.size { moduli.are_tight(vectors[at]) }
}

fn Elimination.new(size: Size) -> Elimination {
  Elimination {
    order: List.filled_by(size, row => row),
    multipliers: List.filled_by(
      size.ceil_div(tile),
      t => List.filled((t + 1) * tile, tiles.zero_splits),
    ),
  }
}

// It's zero in just the pivots' rows, so the first in a block is never a combination of the chains.
// Its other entries look random, which makes its own chain as long as any can be.
fn Elimination.start_vector(self, seed: Size) -> Vector {
  claim every at in 0..result.size {
    every k in 0..width { result[at][k] <= 1 << 24 }
  }

  var vector = List.filled(@order.size, lanes.zero)
  for row in @order[@steps..] {
    vector[row] = [u32(scrambled((@steps + seed) * @order.size + row) % (1 << 24) + 1); width]
  }

  vector
}

// Returns the vectors with all the swaps and steps so far.
simd fn Elimination.eliminated(self, tiling: Tiling, vectors: [Vector]) -> List<Vector> {
  proved require all_are_tight(tiling.moduli, vectors)
  claim all_are_tight(tiling.moduli, result)

  var columns = List.filled(vectors.size, List.filled(@order.size, lanes.zero))
  var pivot_rows = List.filled(vectors.size.ceil_div(tile), List.filled(@steps, tiles.zero_factors))
  for t, of_rows in @multipliers {
    top = t * tile
    (known, count) = (min(top, @steps), min(tile, @order.size - top))
    for strip, edit factors in pivot_rows {
      var rows = [tiles.zero_splits; tile]
      for j, vector in vectors.chunk_up_to(strip, tile) {
        for i in 0..count { rows[i][j] = tiling.split(vector[@order[top + i]]) }
      }

      tiling.add_products_to(edit rows, of_rows[..known], factors[..known])
      for step in known..min(top + tile, @steps) {
        factors[step] = tiling.factors(rows[step - top])
        tiling.add_products_to(edit rows, of_rows[step..step + 1], factors[step..step + 1])
      }

      for j, edit column in columns.chunk_up_to(strip, tile) {
        for i in 0..count {
          column[top + i] = tiling.moduli.tighten(tiling.residue(rows[i][j]))
        }
      }
    }
  }

  columns
}

// Adds the first `count` columns to the chain. If it ends among them, returns its polynomial.
fn Elimination.extend_chain(
  edit self,
  tiling: Tiling,
  edit columns: [Vector],
  count: Size,
) -> Vector? {
  proved require all_are_tight(tiling.moduli, columns), all_are_tight(tiling.moduli, @chain)
  claim all_are_tight(tiling.moduli, columns) and all_are_tight(tiling.moduli, @chain)
  claim if result is some(ending) { tiling.moduli.are_tight(ending) }

  for at in 0..count {
    var upper = copy columns[at][@steps - @chain.size..@steps]
    scale = @take_step(tiling, edit columns[at..])
      else return combination(tiling.moduli, replace(edit @chain, []), upper)

    upper.push(scale)
    @chain.push(upper)
  }

  none
}

// Clears the first column below its pivot, and takes that step in the others too. Returns -1 over
// the pivot, or none if there's none in any live lane.
simd fn Elimination.take_step(edit self, tiling: Tiling, edit columns: [Vector]) -> Lanes? {
  proved require all_are_tight(tiling.moduli, columns)
  claim all_are_tight(tiling.moduli, columns) and @chain == old @chain
  claim if result is some(scale) { tiling.moduli.is_tight(scale) }

  (moduli, step) = (tiling.moduli, @steps)
  chosen = try @pivots.choose(step, @order.size, row => lanes.nonzero_lanes(columns[0][row]))
  @order.swap(step, chosen)
  for edit column in columns { column.swap(step, chosen) }
  for earlier in 0..step * Int(chosen != step) {
    held = @multipliers[step / tile][earlier][step % tile]
    @multipliers[step / tile][earlier][step % tile] =
      replace(edit @multipliers[chosen / tile][earlier][chosen % tile], held)
  }

  scale = moduli.negate(moduli.invert(columns[0][step]))
  var ratios = copy columns[0][step + 1..]
  for at, edit ratio in ratios {
    row = step + 1 + at
    ratio = moduli.multiply(ratio, scale)
    @multipliers[row / tile][step][row % tile] = tiling.split(moduli.decode(ratio))
  }

  for edit column in columns[1..] {
    in_pivot_row = column[step]
    add_multiple(moduli, edit column[step + 1..], in_pivot_row, ratios)
  }

  @steps += 1
  scale
}

// Returns the multiples of the chain's columns that cancel the last one, followed by 1.
simd fn combination(moduli: Moduli, chain: [Vector], take last: Vector) -> Vector {
  proved require all_are_tight(moduli, chain), moduli.are_tight(last)
  claim moduli.are_tight(result)

  for at, column in reverse chain {
    multiple = moduli.multiply(last[at], column[at])
    last[at] = multiple
    add_multiple(moduli, edit last[..at], multiple, column[..at])
  }

  last.push(moduli.one)
  last
}
