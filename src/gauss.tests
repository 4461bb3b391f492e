import ./plain { Rows, rows_of }
import ./samples { Sample, System, first_primes }

// Checks each lane that was finished, and returns the others.
fn checked_lanes_set_aside(rows: Rows) -> lanes.LaneSet {
  outcome = determinant(Packed.of(plain.to_matrix(rows)), samples.first_moduli())
  samples.checked_lanes_set_aside(outcome, [plain.determinant(rows)])
}

test "a lane that isn't set aside has the determinant's remainder" (sample: Sample) {
  expect checked_lanes_set_aside(sample.rows()) != lanes.all_lanes
}

test "a pivot that's zero in every lane costs a swap, and no lane" (seed: Int) {
  expect checked_lanes_set_aside(samples.draw(13, :sparse, :general, seed)) == 0
}

test "just the lanes that hit a zero pivot are set aside" {
  (p, q) = (first_primes[1], first_primes[6])
  expect checked_lanes_set_aside(rows_of([[p * q, 1], [1, 1]])) == 0b0100_0010

  // Here the zero only appears after the first step.
  expect checked_lanes_set_aside(rows_of([[1, 1, 0], [1, p + 1, 1], [0, 1, 1]])) == 0b0000_0010
}

test "steps and swaps carry over from one block to the next" {
  entries = each(samples.Entries.sparse, :bytes)
  rows = samples.draw(each(block, block + 1, 2 * block + 5), entries, each(:general, :singular), 1)
  expect checked_lanes_set_aside(rows) == 0
}

test "sharing the steps among the cores changes neither the remainders nor the lanes set aside" {
  // The last of these has a second wide block, with one whole share and part of another.
  size = each(0, 5, wide_block, wide_block + block + 5)
  var rows = samples.draw(size, each(samples.Entries.sparse, :bytes), each(:general, :singular), 1)
  if size > 0 {
    rows[size - 2] = rows[size - 2].map(n => n.mul_int(first_primes[3]))
  }

  (matrix, moduli) = (Packed.of(plain.to_matrix(rows)), samples.first_moduli())
  (wide, alone) = (determinant(matrix, moduli, :all), determinant(matrix, moduli, :one))
  expect wide.remainders == alone.remainders and wide.set_aside == alone.set_aside
}

// The same for the numerators of a system.
fn lanes_set_aside_in_solving(rows: Rows, side: Rows) -> lanes.LaneSet {
  (matrix, columns) = (Packed.of(plain.to_matrix(rows)), Packed.of_side(plain.to_side(side)))
  samples.checked_lanes_set_aside(
    solve(matrix, columns, samples.first_moduli()),
    plain.numerators(rows, side).flat_map(row => row) + [plain.determinant(rows)],
  )
}

test "a lane that isn't set aside has the remainders of Cramer's rule" (system: System) {
  expect lanes_set_aside_in_solving(system.matrix.rows(), system.side()) != lanes.all_lanes
}

test "the numerators are right however many columns have no pivot, and wherever they are" {
  // Between them, these have every pattern of zeros on the diagonal of a triangle.
  zeros = each(0..1 << 6)
  var rows = samples.draw(6, :bytes, :triangular, 1)
  for i, edit row in rows {
    if (zeros >> i) & 1 == 1 { row[i] = plain.number(0) }
  }

  expect lanes_set_aside_in_solving(rows, samples.draw_side(6, 2, :bytes, 2)) == 0
}

test "a singular matrix has its numerators, across blocks too" {
  size = block + 3
  var rows = samples.draw(size, each(samples.Entries.sparse, :bytes), :general, 1)
  dependent = each(1, block - 1, block, size - 1)
  for edit row in rows { row[dependent] = row[0].add(row[dependent - 1]) }
  expect lanes_set_aside_in_solving(rows, samples.draw_side(size, 1, :bytes, 2)) == 0
}

test "every block of B's columns gets the same steps and swaps" {
  side = samples.draw_side(5, each(block, block + 1, 2 * block + 5), :huge, 2)
  rows = samples.draw(5, :bytes, :two_blocks, 1).reversed()
  expect lanes_set_aside_in_solving(rows, side) == 0
}

test "solving sets aside just the lanes that hit a zero pivot" {
  (p, q) = (first_primes[1], first_primes[6])
  side = rows_of([[1], [2]])
  expect lanes_set_aside_in_solving(rows_of([[p * q, 1], [1, 1]]), side) == 0b0100_0010
  expect lanes_set_aside_in_solving(rows_of([[p + 1, 1], [1, 1]]), side) == 0b0000_0010
}
