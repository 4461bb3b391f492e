import ./plain { Rows, rows_of }
import ./samples { Sample, first_primes }

// Checks each lane that was finished, and returns the others.
fn checked_lanes_set_aside(rows: Rows) -> lanes.LaneSet {
  outcome = eliminate(Packed.of(plain.to_matrix(rows)), samples.first_moduli())
  samples.checked_lanes_set_aside(outcome, [plain.determinant(rows)])
}

test "a lane that isn't set aside has the determinant's remainder" (sample: Sample) {
  expect checked_lanes_set_aside(sample.rows()) != lanes.all_lanes
}

test "a pivot that's zero in every lane costs a swap, and no lane" (seed: Int) {
  expect checked_lanes_set_aside(samples.draw(13, :sparse, :general, seed)) == 0
}

test "just the lanes that hit a zero pivot are set aside" {
  (p, q) = (first_primes[1], first_primes[6])
  expect checked_lanes_set_aside(rows_of([[p * q, 1], [1, 1]])) == 0b0100_0010

  // Here the zero only appears after the first step.
  expect checked_lanes_set_aside(rows_of([[1, 1, 0], [1, p + 1, 1], [0, 1, 1]])) == 0b0000_0010
}

test "steps and swaps carry over from one block to the next" {
  entries = each(samples.Entries.sparse, :bytes)
  rows = samples.draw(each(block, block + 1, 2 * block + 5), entries, each(:general, :singular), 1)
  expect checked_lanes_set_aside(rows) == 0
}
