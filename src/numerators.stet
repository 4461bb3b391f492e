// The numerators of Cramer's rule in every lane, from one elimination for all of B's columns.
//
// They're the determinant times the solution, but can't be found that way modulo a prime that
// divides the determinant. So this never divides by it. It passes over a column that has no pivot,
// and substitutes in a way that's right for a triangle with zeros on its diagonal too.

part of gauss

// What the elimination leaves of the matrix.
type Triangle {
  // `entries[row / tile][column - top][row % tile]`, where `top` is the first row of the tile.
  // Those on and below the diagonal aren't used.
  entries: List<List<Strip>>,
  // -1 over each pivot, or none where the diagonal is zero.
  scales: List<Lanes?>,
}

spec fn Triangle.is_tight(self, moduli: Moduli) -> Bool {
  all_are_tight(moduli, @entries) and every scale in @scales {
    if scale is some(residue) { moduli.is_tight(residue) }
  }
}

// The remainders are those of the numerators, row after row, and then that of the determinant.
pub fn solve(matrix: Packed, side: Packed, moduli: Moduli) -> Outcome {
  require side.size == matrix.size
  claim result.moduli == moduli

  var state = Elimination.new(matrix.size.round_up(tile), moduli, :one)
  triangle = state.triangulate(matrix, Reducer.for_matrix(matrix, moduli))

  reducer = Reducer.for_matrix(side, moduli)
  var remainders = List.filled(side.size * side.column_count + 1, lanes.zero)
  for start in 0..side.column_count by block {
    state.load_block(side, reducer, start)
    apply_steps(moduli, edit state.panels, state.multipliers, 0, state.order.size)
    triangle.substitute(moduli, state.product, edit state.panels)
    store_block(moduli, state.panels, start, side, edit remainders)
  }

  if not triangle.scales.has(none) {
    remainders[remainders.size - 1] = moduli.decode(state.product)
  }

  Outcome.new(moduli, state.pivots, remainders)
}

// Takes every step that has a pivot. `product` is then that of just those pivots.
fn Elimination.triangulate(edit self, matrix: Packed, reducer: Reducer) -> Triangle {
  proved require @is_tight(reducer.moduli)
  claim @is_tight(reducer.moduli) and result.is_tight(reducer.moduli)

  size = @order.size
  var triangle = Triangle {
    entries: List.filled_by(size / tile, t => List.filled(size - t * tile, [lanes.zero; tile])),
    scales: [],
  }

  for step in 0..size {
    @prepare(matrix, reducer, step)
    triangle.scales.push(@take_step(reducer.moduli, step))

    // Later steps only swap and change the rows below these.
    panel = @panels[step % @cores.block_size / tile]
    for row in 0..step {
      invariant all_are_tight(reducer.moduli, triangle.entries)

      triangle.entries[row / tile][step - row / tile * tile][row % tile] = panel[row][step % tile]
    }
  }

  triangle
}

// Takes columns of B that have had all the steps to their numerators, from the last row up.
// `product` is that of the pivots, with the sign of the swaps.
simd fn Triangle.substitute(self, moduli: Moduli, product: Lanes, edit panels: [Panel]) {
  proved require @is_tight(moduli), moduli.is_tight(product), all_are_tight(moduli, panels)
  claim all_are_tight(moduli, panels)

  // Each row is later divided by minus its pivot, which cancels this sign.
  factor = moduli.negate(product)
  for edit panel in panels {
    for edit row in panel { row = scaled(moduli, row, factor) }
  }

  for t, of_rows in reverse @entries {
    top = t * tile
    for edit panel in panels {
      add_products(moduli, edit panel[top..top + tile], of_rows[tile..], panel[top + tile..])
      for i in reverse 0..tile {
        solve_row(moduli, edit panel, top + i, @scales[top + i])
        solved = panel[top + i]
        for above in 0..i {
          add_multiple(moduli, edit panel[top + above], of_rows[i][above], solved, 0)
        }
      }
    }
  }
}

// Every row was multiplied by all the pivots, and each is now divided by its own. A zero pivot was
// left out of that product. So its row needs no dividing, and it multiplies all the others instead.
inline fn solve_row(moduli: Moduli, edit panel: Panel, row: Size, scale: Lanes?) {
  proved require are_tight(moduli, panel), if scale is some(residue) { moduli.is_tight(residue) }
  claim are_tight(moduli, panel)

  solved = scaled(moduli, panel[row], scale else moduli.negate(moduli.one))
  if scale is none { panel.fill([lanes.zero; tile]) }
  panel[row] = solved
}

inline fn scaled(moduli: Moduli, strip: Strip, factor: Lanes) -> Strip {
  proved require moduli.is_tight(factor)
  claim moduli.is_tight_strip(result)

  var product: Strip = [lanes.zero; tile]
  for j in 0..tile { product[j] = moduli.multiply(strip[j], factor) }
  product
}

// Leaves out the rows and columns of padding.
simd fn store_block(
  moduli: Moduli,
  panels: [Panel],
  start: Size,
  side: Packed,
  edit remainders: [Lanes],
) {
  for row in 0..side.size {
    for at in 0..min(block, side.column_count - start) {
      remainders[row * side.column_count + start + at] =
        moduli.decode(panels[at / tile][row][at % tile])
    }
  }
}
