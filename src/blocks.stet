// Arithmetic on the small square matrices that the block method has in place of numbers.

import ./lanes { Lanes, Moduli, Sums, Wide, tile, width }
import ./pivots { Pivots }

// Loose residues, row after row. The size is a whole number of tiles, and at most 16.
pub data Square { size: Size, cells: List<Wide> }

pub fn Square.zero(size: Size) -> Square {
  claim result.size == size and result.cells.size == size * size
  claim every cell in result.cells { cell == [0; width] }

  Square { size, cells: List.filled(size * size, [0; width]) }
}

// Returns `plus + a * b`.
pub simd fn multiply_add(moduli: Moduli, a: Square, b: Square, take plus: Square) -> Square {
  proved require moduli.are_loose(plus.cells)
  claim moduli.are_loose(result.cells) and result.size == (old plus).size

  size = a.size
  one = lanes.widen(moduli.one)
  for top in 0..size by tile {
    for left in 0..size by tile {
      var sums: [[Sums; tile]; tile] = [[[0; width]; tile]; tile]
      for step in 0..size {
        of_b = b.cells[step * size + left..][..tile]
        for i in 0..tile {
          of_a = copy a.cells[(top + i) * size + step]
          for j in 0..tile { lanes.add_wide_product(edit sums[i][j], of_a, of_b[j]) }
        }
      }

      for i in 0..tile {
        edit row = plus.cells[(top + i) * size + left..][..tile]
        for j in 0..tile {
          lanes.add_wide_product(edit sums[i][j], row[j], one)
          row[j] = moduli.loosen(sums[i][j])
        }
      }
    }
  }

  plus
}

// Returns -1 / a and the determinant of `a`, by Gauss and Jordan's elimination. Returns none if `a`
// is singular in every live lane.
pub simd fn negated_inverse(moduli: Moduli, a: Square, edit pivots: Pivots) -> (Square, Lanes)? {
  claim if result is some((inverse, _)) {
    moduli.are_loose(inverse.cells) and inverse.size == a.size
  }

  // Each row has `a` and then minus the identity. They're sums, which are only reduced when used.
  size = a.size
  one = lanes.widen(moduli.one)
  var rows = List.filled_by(size, _ => List<Sums>.filled(2 * size, [0; width]))
  for i, edit row in rows {
    for j in 0..size { row[j] = lanes.product(a.cells[i * size + j], one) }
    row[size + i] = lanes.product(moduli.minus(one), one)
  }

  var pivot_row = List<Wide>.filled(2 * size, [0; width]), determinant = moduli.one
  for step in 0..size {
    chosen = try pivots.choose(step, size, row => moduli.tighten(moduli.loosen(rows[row][step])))
    rows.swap(step, chosen)
    pivot = moduli.tighten(moduli.loosen(rows[step][step]))
    determinant =
      moduli.multiply(determinant, if chosen == step { pivot } else { moduli.negate(pivot) })
    inverse = lanes.widen(moduli.invert(pivot))
    edit scaled = pivot_row[step + 1..]
    for j, edit sums in rows[step][step + 1..] {
      scaled[j] = moduli.times(moduli.loosen(sums), inverse)
      sums = lanes.product(scaled[j], one)
    }

    for i, edit row in rows {
      if i == step { continue }
      multiplier = moduli.minus(moduli.loosen(row[step]))
      edit rest = row[step + 1..][..scaled.size]
      for j in 0..scaled.size { lanes.add_wide_product(edit rest[j], multiplier, scaled[j]) }
    }
  }

  var inverse = Square.zero(size)
  for i, row in rows {
    for j in 0..size { inverse.cells[i * size + j] = moduli.loosen(row[size + j]) }
  }

  (inverse, determinant)
}
