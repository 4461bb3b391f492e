import ./plain { Rows, rows_of }
import ./samples { Sample, first_primes }

// Checks each lane that was finished, and returns the others.
fn checked_lanes_set_aside(rows: Rows) -> lanes.LaneSet? {
  outcome = determinant(try Entries.of(plain.to_matrix(rows)), samples.first_moduli())
  samples.checked_lanes_set_aside(outcome, [plain.determinant(rows)])
}

test "a lane that isn't set aside has the determinant's remainder" (sample: Sample) {
  expect checked_lanes_set_aside(sample.rows()) != lanes.all_lanes
}

test "a pivot that's zero in every lane costs a swap, and no lane" (seed: Int) {
  expect checked_lanes_set_aside(samples.draw(each(12, 13), :sparse, :general, seed)) == 0
}

test "just the lanes that hit a zero pivot are set aside" {
  // The second pivot is 2^28 - 57, which is the first prime.
  rows = rows_of([[1 << 14, 57, 1], [1, 1 << 14, 0], [0, 1, 1]])
  expect first_primes[0] == (1 << 28) - 57 and checked_lanes_set_aside(rows) == 0b0000_0001
}

test "it takes the most rows and the largest entries, and no more" {
  largest = samples.draw(most_rows, :signs, :general, 1)
    .map(row => { row.map(sign => sign.mul_int(base - 1)) })

  expect checked_lanes_set_aside(largest) == 0
  expect checked_lanes_set_aside(samples.draw(most_rows + 1, :signs, :general, 1)) is none
  expect checked_lanes_set_aside(rows_of([[base * each(1, -1)]])) is none
}
