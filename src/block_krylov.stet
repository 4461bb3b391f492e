// The characteristic polynomial by Krylov's method on four vectors at once, so that nearly all of
// it is products of tiles.
//
// For a strip V of four columns, it finds A V, A^2 V and so on, and eliminates to find the last as
// a combination of the others. If those are a basis, A is a block companion matrix in it, and the
// combination is a square of polynomials whose determinant is det(xI - A).

import ./blocks { Square }
import ./halves { vector_size }
import ./interpolation
import ./lanczos { Polynomial }
import ./lanes { Moduli, tile, width }
import ./packed { Packed }
import ./pivots { Outcome }
import ./reducer { Reducer }
import ./scrambling { scrambled }
import ./tiled { Elimination }
import ./tiles { Factors, Splits, Tile, Tiling, products_per_fold }

// The remainders are those of the coefficients of det(xI - A), lowest first. Returns none if a
// pivot is singular in every live lane.
pub simd fn characteristic_polynomial(matrix: Packed, moduli: Moduli) -> Outcome? {
  claim if result is some(outcome) { outcome.moduli == moduli }

  tiling = Tiling.new(moduli)
  size = matrix.size.round_up(tile)
  bands = residues_of(matrix, tiling)
  var state = Elimination.new(size, moduli), vectors = start_vectors(size, tiling)

  // Each strip keeps the rows above its pivot, and the last keeps them all.
  var upper = List<List<Splits>>(), factors = List.filled(size, tiles.zero_factors)
  for top in 0..size by tile {
    for row, edit of_row in factors { of_row = tiling.factors(vectors[row]) }
    state.apply(tiling, edit vectors)
    if not state.take_pivot(tiling, vectors) { return none }
    upper.push(copy vectors[..top])
    multiply(tiling, bands, factors, edit vectors)
  }

  state.apply(tiling, edit vectors)
  polynomial = back_substitute(tiling, upper, state.negated_inverses, vectors)
  var remainders = interpolation.determinant(polynomial, tiling, edit state.pivots)

  // Each row of padding multiplied the polynomial by x - 1.
  for _ in matrix.size..size {
    for at in reverse 1..remainders.size - 1 {
      remainders[at] = moduli.add(remainders[at], remainders[at + 1])
    }

    remainders.remove(0)
  }

  Outcome.new(moduli, state.pivots, remainders)
}

// `[row / tile][column][row % tile]`, as ordinary remainders.
simd fn residues_of(matrix: Packed, tiling: Tiling) -> List<List<Splits>> {
  reducer = Reducer.for_matrix(matrix, tiling.moduli)
  var bands = List<List<Splits>>()
  for of_rows in matrix.bundles {
    var band = List.filled(of_rows.size * tile, tiles.zero_splits)
    for u, bundle in of_rows {
      edit columns = band[u * tile..][..tile]
      reducer.reduce(bundle, (i, four) => {
        for j in 0..tile { columns[j][i] = tiling.split(tiling.moduli.decode(four[j])) }
      })
    }

    bands.push(band)
  }

  bands
}

// Any vectors would do, but these are unlikely to have anything in common with the matrix.
simd fn start_vectors(size: Size, tiling: Tiling) -> List<Splits> {
  var vectors = List.filled(size, tiles.zero_splits)
  for row, edit splits in vectors {
    for v in 0..tile {
      splits[v] = tiling.split([u32(scrambled(row * tile + v) >> 8); width])
    }
  }

  vectors
}

simd fn multiply(
  tiling: Tiling,
  bands: [List<Splits>],
  vectors: [Factors],
  edit product: [Splits],
) {
  for t, band in bands {
    var sums: Tile = [[[0; vector_size]; 4]; tile]
    tiling.add_products(edit sums, band, vectors)
    edit rows = product[t * tile..][..tile]
    for i in 0..tile { rows[i] = tiling.reduce(sums[i]) }
  }
}

// Returns the combination of the strips that cancels the last one, followed by the identity.
simd fn back_substitute(
  tiling: Tiling,
  upper: [List<Splits>],
  negated_inverses: [Square],
  take last: List<Splits>,
) -> Polynomial {
  proved require every square in negated_inverses { tiling.moduli.are_loose(square.cells) }

  (moduli, size) = (tiling.moduli, last.size)
  var known = List.filled(size, tiles.zero_factors)
  for t in reverse 0..upper.size {
    edit rows = last[t * tile..][..tile]
    var sums: Tile = [[[0; vector_size]; 4]; tile], added: tiles.Added = proof_only(0)
    tiles.start_tile(edit sums, rows)
    for u in t + 1..upper.size {
      invariant added <= ((u - t - 1) % (products_per_fold / tile) + 1) * tile
      invariant tiles.is_within(sums, added)

      if (u - t) % (products_per_fold / tile) == 0 { tiling.fold(edit sums, edit added) }
      tiles.add_tile_product(
        edit sums,
        edit added,
        upper[u][t * tile..][..tile],
        known[u * tile..][..tile],
      )
    }

    for i in 0..tile { rows[i] = tiling.reduce(sums[i]) }
    forms = blocks.multiply_add(
      moduli,
      negated_inverses[t],
      tiled.square_of(tiling, rows),
      Square.zero(tile),
    )
    for at, form in forms.cells {
      rows[at / tile][at % tile] = tiling.split(moduli.reduce(form))
    }

    for i in 0..tile { known[t * tile + i] = tiling.factors(rows[i]) }
  }

  last.grow_by(tile, tiles.zero_splits)
  var polynomial: Polynomial = [last]
  lanczos.put_identity(tiling, edit polynomial, size / tile)
  polynomial
}
