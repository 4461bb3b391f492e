// Arithmetic on small square matrices in every lane. They take the place of numbers in the
// eliminations that work on a block of vectors, or a tile of entries, at a time.

import ./lanes { Lanes, Moduli, Sums, Wide, has_at_most_loose, tile, width }
import ./pivots { Pivots }

// Loose residues, row after row. The size is a whole number of tiles.
pub data Square { size: Side, cells: List<Wide> }

// A sum has room for a row of products and a few more.
pub type Side = Int where 0 <= it <= 60

pub fn Square.zero(size: Side) -> Square {
  claim result.size == size and result.cells.size == size * size
  claim every cell in result.cells { cell == [0; width] }

  Square { size, cells: List.filled(size * size, [0; width]) }
}

// Returns `plus + a * b`.
pub simd fn multiply_add(moduli: Moduli, a: Square, b: Square, take plus: Square) -> Square {
  proved require moduli.are_loose(a.cells), moduli.are_loose(b.cells), moduli.are_loose(plus.cells)
  claim moduli.are_loose(result.cells) and result.size == (old plus).size

  size = a.size
  one = lanes.widen(moduli.one)
  for top in 0..size by tile {
    for left in 0..size by tile {
      var sums: [[Sums; tile]; tile] = [[[0; width]; tile]; tile]
      for step in 0..size {
        of_b = b.cells[step * size + left..][..tile]
        for i in 0..tile {
          of_a = copy a.cells[(top + i) * size + step]
          for j in 0..tile {
            invariant every at in 0..tile {
              every m in 0..tile {
                has_at_most_loose(step + Int(at < i or (at == i and m < j)), sums[at][m])
              }
            }

            lanes.add_wide_product(edit sums[i][j], of_a, of_b[j])
          }
        }
      }

      for i in 0..tile {
        invariant moduli.are_loose(plus.cells)
          and every at in i..tile { all_have_at_most(size, sums[at]) }

        edit row = plus.cells[(top + i) * size + left..][..tile]
        for j in 0..tile {
          var total = copy sums[i][j]
          lanes.add_wide_product(edit total, row[j], one)
          row[j] = moduli.loosen(total)
        }
      }
    }
  }

  plus
}

spec fn all_have_at_most(products: Int, row: [Sums]) -> Bool {
  every j in 0..row.size { has_at_most_loose(products, row[j]) }
}

// Adds a product to each of the sums, which have `added` of them so far.
inline fn add_multiple(
  moduli: ProofOnly<Moduli>,
  edit sums: [Sums],
  added: ProofOnly<Size>,
  factor: Wide,
  terms: [Wide],
) {
  require sums.size == terms.size
  proved require added < lanes.most_loose_products, all_have_at_most(added, sums)
  proved require every k in 0..width { factor[k] < 1 << 29 }, moduli.are_loose(terms)
  claim all_have_at_most(added + 1, sums)

  for j in 0..terms.size { lanes.add_wide_product(edit sums[j], factor, terms[j]) }
}

// Returns -1 / a and the determinant of `a`, by Gauss and Jordan's elimination. Returns none if `a`
// is singular in every live lane.
pub simd fn negated_inverse(moduli: Moduli, a: Square, edit pivots: Pivots) -> (Square, Lanes)? {
  proved require moduli.are_loose(a.cells)
  claim if result is some((inverse, of_a)) {
    moduli.are_loose(inverse.cells) and moduli.is_tight(of_a)
  }

  // Each row has `a` and then minus the identity. They're sums, which are only reduced when used.
  size = a.size
  one = lanes.widen(moduli.one)
  var rows = List.filled_by(size, _ => List<Sums>.filled(2 * size, [0; width]))
  for i, edit row in rows {
    invariant every at in 0..rows.size { all_have_at_most(1, rows[at]) }

    for j in 0..size { row[j] = lanes.product(a.cells[i * size + j], one) }
    row[size + i] = lanes.product(moduli.minus(one), one)
  }

  var pivot_row = List<Wide>.filled(2 * size, [0; width]), determinant = moduli.one
  for step in 0..size {
    chosen =
      try pivots.choose(step, size, row => moduli.nonzero_lanes(moduli.loosen(rows[row][step])))
    rows.swap(step, chosen)
    pivot = moduli.tighten(moduli.loosen(rows[step][step]))
    determinant =
      moduli.multiply(determinant, if chosen == step { pivot } else { moduli.negate(pivot) })
    inverse = lanes.widen(moduli.invert(pivot))
    edit scaled = pivot_row[step + 1..]
    scale_row(moduli, edit rows[step][step + 1..], inverse, edit scaled)
    for i, edit row in rows {
      invariant every at in 0..rows.size { all_have_at_most(step + 1 + Int(at < i), rows[at]) }

      if i == step { continue }
      multiplier = moduli.minus(moduli.loosen(row[step]))
      add_multiple(
        proof_only(moduli),
        edit row[step + 1..],
        proof_only(step + 1),
        multiplier,
        scaled,
      )
    }
  }

  var inverse = Square.zero(size)
  for i, row in rows {
    for j in 0..size { inverse.cells[i * size + j] = moduli.loosen(row[size + j]) }
  }

  (inverse, determinant)
}

// Multiplies the sums by the factor, and leaves the same residues in `scaled`.
inline fn scale_row(moduli: Moduli, edit row: [Sums], factor: Wide, edit scaled: [Wide]) {
  require row.size == scaled.size
  proved require moduli.is_loose(factor)
  claim moduli.are_loose(scaled) and all_have_at_most(1, row)

  one = lanes.widen(moduli.one)
  for j in 0..row.size {
    scaled[j] = moduli.times(moduli.loosen(row[j]), factor)
    row[j] = lanes.product(scaled[j], one)
  }
}
