// The characteristic polynomial in every lane, by elimination to Hessenberg form.
//
// It finds L and H with A L = L H, a column at a time. L is lower triangular with ones on its
// diagonal, and H is zero below its subdiagonal. H is similar to A, so it has the same polynomial,
// and its columns give that by a recurrence. In this order all of the work is long sums of
// products.

import ./lanes { Lanes, Moduli, Sums, has_at_most, products_per_fold, width }
import ./packed { Packed }
import ./pivots { Outcome, Pivots }
import ./reducer

type Elimination {
  // Step k is the last to need column k of A, and leaves column k + 1 of L below the diagonal
  // there.
  rows: List<List<Lanes>>,
  // At step k, the first k + 1 entries of H's column k, negated, and then the rest of L's column k
  // from its diagonal down. What's left of A L - L H in a row is then one sum of products.
  vector: List<Lanes>,
  // Scratch space, for a sum of products from each row.
  sums: List<Lanes>,
  pivots: Pivots,
}

// Polynomial k is a multiple of the characteristic polynomial of H's first k rows and columns.
type Polynomials {
  // `coefficients[degree][k - degree]` belongs to polynomial k.
  coefficients: List<List<Lanes>>,
  // A zero on H's subdiagonal starts a new block, which needs none of the polynomials before it.
  block_start: Size,
  // The last polynomial times this has 1 as its leading coefficient.
  scale: Lanes,
}

spec fn all_are_tight(moduli: Moduli, rows: [List<Lanes>]) -> Bool {
  every at in 0..rows.size { moduli.are_tight(rows[at]) }
}

spec fn Elimination.is_tight(self, moduli: Moduli) -> Bool {
  all_are_tight(moduli, @rows) and moduli.are_tight(@vector) and moduli.are_tight(@sums)
}

spec fn Polynomials.are_tight(self, moduli: Moduli) -> Bool {
  all_are_tight(moduli, @coefficients) and moduli.is_tight(@scale)
}

// The remainders are those of the coefficients of det(xI - A), lowest first.
pub fn eliminate(matrix: Packed, moduli: Moduli) -> Outcome {
  claim result.moduli == moduli

  var state = Elimination {
    rows: reducer.residues(matrix, moduli),
    vector: List.filled(matrix.size + 1, lanes.zero),
    sums: List.filled(matrix.size, lanes.zero),
    pivots: Pivots.new(),
  }

  var polynomials = Polynomials { coefficients: [[moduli.one]], block_start: 0, scale: moduli.one }
  for step in 0..matrix.size {
    state.find_column(moduli, step)
    pivot = state.take_pivot(moduli, step)
    polynomials.push(moduli, state.vector[..step + 1], pivot)
  }

  Outcome.new(moduli, state.pivots, polynomials.last(moduli))
}

// Finds H's column down to the diagonal. Below that, it leaves L's next column, not yet scaled.
simd fn Elimination.find_column(edit self, moduli: Moduli, step: Size) {
  proved require @is_tight(moduli)
  claim @is_tight(moduli)

  size = @rows.size
  @vector[step + 1] = moduli.one
  for row in step + 1..size {
    @vector[row + 1] = if step > 0 { @rows[row][step - 1] } else { lanes.zero }
  }

  // Each of these rows has an entry of H, which the next rows need.
  dot_each(moduli, @rows[..step + 1], step, @vector[step + 1..], edit @sums)
  for row in 0..step + 1 {
    // L's first column is zero below its diagonal, and isn't stored.
    known = max(row - 1, 0)
    from_l = moduli.dot(@rows[row][..known], @vector[1..known + 1])
    @vector[row] = moduli.negate(moduli.add(@sums[row], from_l))
  }

  dot_each(moduli, @rows[step + 1..], 0, @vector[1..], edit @sums)
  for at, edit row in @rows[step + 1..] { row[step] = @sums[at] }
}

// Sets `out[i]` to the product of `vector` with row i from column `from` on. Taking several rows
// together shares the loads of the vector, and keeps more requests to memory under way.
simd fn dot_each(
  moduli: Moduli,
  rows: [List<Lanes>],
  from: Size,
  vector: [Lanes],
  edit out: [Lanes],
) {
  proved require all_are_tight(moduli, rows), moduli.are_tight(vector), moduli.are_tight(out)
  claim moduli.are_tight(out)

  var top: Size = 0
  while top + 4 <= rows.size {
    end = from + vector.size
    (a, b) = (rows[top][from..end], rows[top + 1][from..end])
    (c, d) = (rows[top + 2][from..end], rows[top + 3][from..end])
    var sums: [Sums; 4] = [[0; width]; 4]
    for start in 0..vector.size by products_per_fold {
      invariant every i in 0..4 { moduli.is_folded(sums[i]) }

      for at in start..min(start + products_per_fold, vector.size) {
        invariant every i in 0..4 { has_at_most(at - start, sums[i]) }

        lanes.add_product(edit sums[0], a[at], vector[at])
        lanes.add_product(edit sums[1], b[at], vector[at])
        lanes.add_product(edit sums[2], c[at], vector[at])
        lanes.add_product(edit sums[3], d[at], vector[at])
      }

      for i in 0..4 { moduli.fold(edit sums[i]) }
    }

    for i in 0..4 { out[top + i] = moduli.reduce(sums[i]) }
    top += 4
  }

  for row in top..rows.size { out[row] = moduli.dot(rows[row][from..], vector) }
}

// An entry of H's subdiagonal that isn't zero.
type Pivot { value: Lanes, inverse: Lanes }

// Brings a pivot to the subdiagonal, and scales L's next column by it. Returns none if there are
// only zeros below the diagonal.
simd fn Elimination.take_pivot(edit self, moduli: Moduli, step: Size) -> Pivot? {
  proved require @is_tight(moduli)
  claim @is_tight(moduli)
  claim if result is some(pivot) {
    moduli.is_tight(pivot.value) and moduli.is_tight(pivot.inverse)
  }

  next = step + 1
  chosen = try @pivots.choose(next, @rows.size, row => lanes.nonzero_lanes(@rows[row][step]))
  if chosen != next {
    // Swapping the same two columns keeps the matrix similar.
    @rows.swap(next, chosen)
    for edit row in @rows { row.swap(next, chosen) }
  }

  value = @rows[next][step]
  inverse = moduli.invert(value)
  for row in next + 1..@rows.size {
    @rows[row][step] = moduli.multiply(@rows[row][step], inverse)
  }

  Pivot { value, inverse }
}

// The next polynomial is x times the last, less each one in the block times its entry of H's
// column, all divided by the pivot.
simd fn Polynomials.push(edit self, moduli: Moduli, negated_column: [Lanes], pivot: Pivot?) {
  proved require @are_tight(moduli), moduli.are_tight(negated_column)
  proved require if pivot is some(found) {
    moduli.is_tight(found.value) and moduli.is_tight(found.inverse)
  }

  claim @are_tight(moduli)

  next = negated_column.size
  inverse = pivot?.inverse else moduli.one
  @coefficients.push([])

  for degree in 0..next + 1 {
    first = max(degree, @block_start)
    shifted = if degree > 0 { @coefficients[degree - 1][next - degree] } else { lanes.zero }
    rest = moduli.dot(@coefficients[degree][first - degree..], negated_column[first..])
    @coefficients[degree].push(moduli.multiply(moduli.add(shifted, rest), inverse))
  }

  match pivot {
    some(found) => @scale = moduli.multiply(@scale, found.value)
    none => @block_start = next
  }
}

// Returns the ordinary remainders of the last polynomial, with 1 as its leading coefficient.
simd fn Polynomials.last(self, moduli: Moduli) -> List<Lanes> {
  proved require @are_tight(moduli)

  @coefficients.map(
    of_degree => moduli.decode(moduli.multiply(of_degree[of_degree.size - 1], @scale))
  )
}
