// Gaussian elimination with a whole tile for each pivot, so that nearly all of it is products of
// tiles. It never looks outside that tile for a pivot, so it only suits a matrix that doesn't need
// to. It takes a strip of four columns at a time, and keeps only the multipliers.

import ./blocks { Square }
import ./halves { vector_size }
import ./lanes { Lanes, Moduli, tile }
import ./packed { Packed }
import ./pivots { Outcome, Pivots }
import ./reducer { Reducer }
import ./tiles { Factors, Splits, Tile, Tiling }

pub type Elimination {
  // `multipliers[row / tile][step][row % tile]` times the step's pivot row is added to the row.
  multipliers: List<List<Splits>>,
  // -1 over each pivot so far, and the product of their determinants. These take the matrix's
  // residues to be in Montgomery's form.
  pub readonly negated_inverses: List<Square>,
  product: Lanes,
  pub pivots: Pivots,
  // Scratch space, for a strip's entries in the pivot rows.
  pivot_rows: List<Factors>,
}

pub spec fn Elimination.is_in_range(self, moduli: Moduli) -> Bool {
  moduli.is_tight(@product) and every square in @negated_inverses { moduli.are_loose(square.cells) }
}

pub fn Elimination.new(size: Size, moduli: Moduli) -> Elimination {
  claim result.is_in_range(moduli)

  Elimination {
    multipliers: List.filled_by(size / tile, t => List.filled(t * tile, tiles.zero_splits)),
    negated_inverses: [],
    product: moduli.one,
    pivots: Pivots.new(),
    pivot_rows: List.filled(size, tiles.zero_factors),
  }
}

// Applies the steps so far to a strip of columns.
pub simd fn Elimination.apply(edit self, tiling: Tiling, edit strip: [Splits]) {
  claim @product == old @product and @negated_inverses == old @negated_inverses

  steps = @negated_inverses.size * tile
  for t, of_rows in @multipliers {
    edit rows = strip[t * tile..][..tile]
    known = min(t * tile, steps)
    tiling.add_products_to(edit rows, of_rows[..known], @pivot_rows[..known])
    if known < steps {
      for i in 0..tile { @pivot_rows[known + i] = tiling.factors(rows[i]) }
    }
  }
}

// Takes the next pivot from a strip that has had the steps so far. Returns false if it's singular
// in every live lane.
pub simd fn Elimination.take_pivot(edit self, tiling: Tiling, strip: [Splits]) -> Bool {
  proved require @is_in_range(tiling.moduli)
  claim @is_in_range(tiling.moduli)

  (moduli, top) = (tiling.moduli, @negated_inverses.size * tile)
  (inverse, of_pivot) = blocks.negated_inverse(
    moduli,
    square_of(tiling, strip[top..][..tile]),
    edit @pivots,
  ) else return false
  @product = moduli.multiply(@product, of_pivot)

  // The multipliers are ratios, so Montgomery's factor comes out of both the inverse and the rows.
  var factors = [tiles.zero_factors; tile]
  for i in 0..tile {
    var splits = tiles.zero_splits
    for j in 0..tile {
      splits[j] = tiling.split(moduli.reduce(moduli.shrink(inverse.cells[i * tile + j])))
    }

    factors[i] = tiling.factors(splits)
  }

  for t in top / tile + 1..@multipliers.size {
    var sums: Tile = [[[0; vector_size]; 4]; tile], added: tiles.Added = proof_only(0)
    tiles.add_tile_product(edit sums, edit added, strip[t * tile..][..tile], factors)
    edit steps = @multipliers[t][top..][..tile]
    for i in 0..tile {
      of_row = tiling.reduce(sums[i])
      for j in 0..tile { steps[j][i] = of_row[j] }
    }
  }

  @negated_inverses.push(inverse)
  true
}

pub inline fn square_of(tiling: Tiling, rows: [Splits]) -> Square {
  claim tiling.moduli.are_loose(result.cells)

  var square = Square.zero(tile)
  for at, edit cell in square.cells { cell = tiling.residue(rows[at / tile][at % tile]) }
  square
}

// Returns none if a pivot is singular in every live lane.
pub simd fn determinant(matrix: Packed, moduli: Moduli) -> Outcome? {
  claim if result is some(outcome) { outcome.moduli == moduli }

  (tiling, reducer) = (Tiling.new(moduli), Reducer.for_matrix(matrix, moduli))
  size = matrix.size.round_up(tile)
  var state = Elimination.new(size, moduli), strip = List.filled(size, tiles.zero_splits)
  for u in 0..size / tile {
    for t, of_rows in matrix.bundles {
      reducer.reduce(of_rows[u], (i, four) => { strip[t * tile + i] = tiling.splits(four) })
    }

    state.apply(tiling, edit strip)
    if not state.take_pivot(tiling, strip) { return none }
  }

  Outcome.new(moduli, state.pivots, [moduli.decode(state.product)])
}
