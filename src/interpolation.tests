import ./extended { Block }
import ./plain { Rows, rows_of }
import ./samples { Sample }

// Checks each lane that was finished, and returns the others.
fn checked_lanes_set_aside(rows: Rows, block: Block) -> lanes.LaneSet? {
  found = try lanczos.moments_of(rows, block)
  outcome = try characteristic_polynomial(found, samples.first_moduli())
  samples.checked_lanes_set_aside(outcome, plain.characteristic_polynomial(rows))
}

test "a lane that isn't set aside has the remainder of every coefficient" (sample: Sample) {
  expect checked_lanes_set_aside(sample.rows(), 4) != lanes.all_lanes
}

test "every block size and padding finishes" {
  (size, block) = each((12, 4), (13, 4), (14, 4), (17, 8), (17, 16), (5, 32))
  expect checked_lanes_set_aside(samples.draw(size, :bytes, :general, 1), block) == 0
}

test "roots at the points where it's evaluated cost no lane" {
  rows = rows_of(List.filled_by(8, i => List.filled_by(8, j => if i <= j { j - 4 } else { 0 })))
  expect checked_lanes_set_aside(rows, 4) == 0
}
