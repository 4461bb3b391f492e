import ./plain { Rows, rows_of }
import ./samples { Sample, first_primes }

// Checks each lane that was finished, and returns the others.
fn checked_lanes_set_aside(rows: Rows) -> lanes.LaneSet {
  outcome = eliminate(Packed.of(plain.to_matrix(rows)), samples.first_moduli())
  samples.checked_lanes_set_aside(outcome, plain.characteristic_polynomial(rows))
}

test "a lane that isn't set aside has the remainder of every coefficient" (sample: Sample) {
  expect checked_lanes_set_aside(sample.rows()) != lanes.all_lanes
}

test "swaps and new blocks cost no lane" (seed: Int) {
  expect checked_lanes_set_aside(samples.draw(8, :sparse, :two_blocks, seed)) == 0
}

test "just the lanes that hit a zero pivot are set aside" {
  (p, q) = (first_primes[1], first_primes[6])
  expect checked_lanes_set_aside(rows_of([[1, 2, 3], [p * q, 5, 6], [7, 8, 9]])) == 0b0100_0010
}
