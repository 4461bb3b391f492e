// Eliminates the matrix of moments in every lane, a block at a time, by Lanczos's recurrence.
//
// Let S(i) be the square of the moments of A^i. Step j has a polynomial P(j) of degree j, whose
// coefficients are squares and whose leading one is the identity. Its *residual* at i is the sum of
// S(i + t) times coefficient t, and is zero for each i below j. The one at j is the step's pivot.
//
// If every pivot has an inverse, the moments' n by n Hankel matrix has one too, so the vectors
// behind them are a basis. In that basis A is the block companion matrix of the last polynomial,
// whose determinant is therefore det(xI - A). Nothing here is left to chance but the speed.

import ./blocks { Square }
import ./feedback
import ./halves { vector_size }
import ./lanes { Moduli, tile }
import ./moments { Moments }
import ./pivots { Outcome, Pivots }
import ./reducer { Reducer }
import ./small { Grid }
import ./tiles { Factors, Splits, Tile, Tiling, products_per_fold }

// `[column / tile][degree * block + row]`.
pub type Polynomial = List<List<Splits>>

// Returns none if a pivot is singular in every live lane. That happens if the matrix has more
// independent vectors for one eigenvalue than the block has, and otherwise only by bad luck.
pub simd fn last_polynomial(found: Moments, tiling: Tiling, edit pivots: Pivots) -> Polynomial? {
  (moduli, shape) = (tiling.moduli, found.shape)
  block = shape.block
  var window = Window.new(found, tiling)
  var current: Polynomial =
    List.filled_by(block / tile, _ => { List.filled(shape.padded() + block, tiles.zero_splits) })

  var previous = copy current
  put_identity(tiling, edit current, 0)

  var earlier_inverse = Square.zero(block), earlier_next = Square.zero(block)
  for step in 0..shape.blocks() {
    window.load(found, tiling, 2 * (step + 1) * block)
    [pivot, next] = residuals(tiling, window.residues, current, step)
    (inverse, _) = try blocks.negated_inverse(moduli, pivot, edit pivots)

    // These multiples of the last two polynomials cancel the residuals of x times the last.
    of_previous = blocks.multiply_add(moduli, earlier_inverse, pivot, Square.zero(block))
    left_over = blocks.multiply_add(moduli, earlier_next, of_previous, next)
    of_current = blocks.multiply_add(moduli, inverse, left_over, Square.zero(block))
    advance(tiling, current, edit previous, factors_of(tiling, of_current, of_previous), step)
    swap(edit current, edit previous)
    (earlier_inverse, earlier_next) = (inverse, next)
  }

  current
}

// The moments that a step needs, which are never more than half of them. If long entries have to be
// put back, it holds them all from the start. They keep Montgomery's factor, which scales every
// moment alike, and so changes no polynomial.
type Window {
  reducer: Reducer,
  // `[vector / tile][i * block + probe]`, where the second index goes around a ring.
  residues: List<List<Factors>>,
  bundles_loaded: Size = 0,
}

fn Window.new(found: Moments, tiling: Tiling) -> Window {
  claim result.reducer.moduli == tiling.moduli

  shape = found.shape
  reducer = Reducer.new(tiling.moduli, moments.radix, found.longest())
  if not shape.long.is_empty() {
    residues = feedback.whole_moments(found, reducer, tiling)
    return Window { reducer, residues, bundles_loaded: found.of_vectors[0].bundles.size }
  }

  size = (shape.padded() + shape.block).round_up(vector_size) + vector_size
  Window {
    reducer,
    residues: List.filled_by(shape.block / tile, _ => List.filled(size, tiles.zero_factors)),
  }
}

// Loads each vector's moments up to `end`.
simd fn Window.load(edit self, found: Moments, tiling: Tiling, end: Size) {
  proved require @reducer.moduli == tiling.moduli
  claim @reducer == old @reducer

  var splits = [tiles.zero_splits; vector_size]
  for at in @bundles_loaded..end.ceil_div(vector_size) {
    for strip, edit ring in @residues {
      for v in 0..tile {
        @reducer.reduce(found.of_vectors[strip * tile + v].bundles[at], (i, four) => {
          for j in 0..tile { splits[i * tile + j][v] = tiling.split(four[j]) }
        })
      }

      start = at * vector_size % ring.size
      for i, edit factors in ring[start..][..vector_size] { factors = tiling.factors(splits[i]) }
    }
  }

  @bundles_loaded = max(@bundles_loaded, end.ceil_div(vector_size))
}

pub inline fn put_identity(tiling: Tiling, edit polynomial: Polynomial, degree: Size) {
  block = polynomial.size * tile
  for at in 0..block {
    polynomial[at / tile][degree * block + at][at % tile] = tiling.split([1; lanes.width])
  }
}

// This many rows of moments and of a polynomial stay in the fastest cache together.
const stretch = 5 * products_per_fold

// Returns the polynomial's residuals at `step` and at the one after.
simd fn residuals(
  tiling: Tiling,
  residues: [List<Factors>],
  polynomial: Polynomial,
  step: Size,
) -> [Square; 2] {
  claim every square in result {
    tiling.moduli.are_loose(square.cells) and square.size == polynomial.size * tile
  }

  block = polynomial.size * tile
  rows = (step + 1) * block
  var found: [Square; 2] = [Square.zero(block), Square.zero(block)]
  var totals = List<Tile>.filled(2 * polynomial.size, tiles.zero_tile)
  for top, ring in residues {
    totals.fill(tiles.zero_tile)
    var start: Size = 0
    while start < rows {
      from = [(step * block + start) % ring.size, (rows + start) % ring.size]
      count = min(min(stretch, rows - start), ring.size - max(from[0], from[1]))
      for at, edit total in totals {
        tiling.add_products(
          edit total,
          polynomial[at / 2][start..][..count],
          ring[from[at % 2]..][..count],
        )
      }

      start += count
    }

    for at, total in totals {
      for j in 0..tile {
        column = tiling.reduce(total[j])
        for i in 0..tile {
          found[at % 2].cells[(top * tile + i) * block + at / 2 * tile + j] =
            tiling.residue(column[i])
        }
      }
    }
  }

  found
}

// `[column / tile][row]`, with the rows of the second square after those of the first.
simd fn factors_of(tiling: Tiling, first: Square, second: Square) -> List<List<Factors>> {
  proved require tiling.moduli.are_loose(first.cells), tiling.moduli.are_loose(second.cells)

  block = first.size
  var factors = List.filled_by(block / tile, _ => List.filled(2 * block, tiles.zero_factors))
  for strip, edit of_strip in factors {
    for row, edit of_row in of_strip {
      square = if row < block { first } else { second }
      forms = square.cells[row % block * block + strip * tile..][..tile]
      var splits = tiles.zero_splits
      for j in 0..tile { splits[j] = tiling.split(tiling.moduli.reduce(forms[j])) }
      of_row = tiling.factors(splits)
    }
  }

  factors
}

const no_rows = [tiles.zero_splits; tile]

// Replaces the previous polynomial with the next: x times the current one, plus both of them times
// their factors.
simd fn advance(
  tiling: Tiling,
  current: Polynomial,
  edit previous: Polynomial,
  factors: [List<Factors>],
  step: Size,
) {
  strips = current.size
  block = strips * tile
  var band = List<[Splits; tile]>.filled(2 * strips, [tiles.zero_splits; tile])
  for top in 0..(step + 1) * block by tile {
    for strip in 0..strips {
      band[strip][..].copy_from(current[strip][top..][..tile])
      band[strips + strip][..].copy_from(previous[strip][top..][..tile])
    }

    for strip, of_strip in factors {
      var sums: Tile = [[[0; vector_size]; 4]; tile], added: tiles.Added = proof_only(0)
      lower = if top >= block { current[strip][top - block..][..tile] } else { no_rows[..] }
      tiles.start_tile(edit sums, lower)

      for at, rows in band {
        invariant added
          == if at == 0 { 0 } else { ((at - 1) % (products_per_fold / tile) + 1) * tile }

        if at > 0 and at % (products_per_fold / tile) == 0 { tiling.fold(edit sums, edit added) }
        tiles.add_tile_product(edit sums, edit added, rows, of_strip[at * tile..][..tile])
      }

      edit out = previous[strip][top..][..tile]
      for i in 0..tile { out[i] = tiling.reduce(sums[i]) }
    }
  }

  put_identity(tiling, edit previous, step + 1)
}

// The padding multiplies the determinant by -1 for each of its rows.
pub simd fn determinant(found: Moments, moduli: Moduli) -> Outcome? {
  claim if result is some(outcome) { outcome.moduli == moduli }

  tiling = Tiling.new(moduli)
  var pivots = Pivots.new()
  polynomial = try last_polynomial(found, tiling, edit pivots)

  // The padded size is even, so the determinant is the polynomial's at 0.
  block = found.shape.block
  var grid = Grid.zero(block)
  for at, edit cell in grid.cells {
    cell = tiling.residue(polynomial[at % block / tile][at / block][at % tile])
  }

  padded = grid.determinant(moduli, edit pivots)
  remainder = if found.shape.padding() % 2 == 0 { padded } else { moduli.negate(padded) }
  Outcome.new(moduli, pivots, [remainder])
}
