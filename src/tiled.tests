import ./plain { Rows, rows_of }
import ./samples { Sample, first_primes }

// Checks each lane that was finished, and returns the others.
fn checked_lanes_set_aside(rows: Rows) -> lanes.LaneSet? {
  outcome = try determinant(Packed.of(plain.to_matrix(rows)), samples.first_moduli())
  samples.checked_lanes_set_aside(outcome, [plain.determinant(rows)])
}

test "a lane that isn't set aside has the determinant's remainder" (sample: Sample) {
  expect checked_lanes_set_aside(sample.rows()) != lanes.all_lanes
}

test "a dense matrix is finished, with sums that are folded and swaps inside a tile" {
  var rows = samples.draw(each(16, 30), :bytes, :general, 1)
  rows[0][0] = plain.number(0)
  expect checked_lanes_set_aside(rows) == 0
}

test "just the lanes that hit a zero pivot are set aside" {
  (p, q) = (first_primes[1], first_primes[6])
  expect checked_lanes_set_aside(rows_of([[p * q, 1], [1, 1]])) == 0b0100_0010
}

test "a pivot from another tile is left to another method" {
  rows = rows_of(List.filled_by(8, i => List.filled_by(8, j => Int(i + j == 7))))
  expect checked_lanes_set_aside(rows) is none
}
