import ./plain { Rows, rows_of }
import ./samples { Sample }

// Checks each lane that was finished, and returns the others.
fn checked_lanes_set_aside(rows: Rows) -> lanes.LaneSet? {
  outcome = try characteristic_polynomial(Packed.of(plain.to_matrix(rows)), samples.first_moduli())
  samples.checked_lanes_set_aside(outcome, plain.characteristic_polynomial(rows))
}

test "a lane that isn't set aside has the remainder of every coefficient" (sample: Sample) {
  expect checked_lanes_set_aside(sample.rows()) != lanes.all_lanes
}

test "every padding finishes, whether or not the matrix is singular" {
  (size, shape) =
    each((17, samples.Shape.general), (6, :singular), (7, :triangular), (8, :two_blocks))
  expect checked_lanes_set_aside(samples.draw(size, :bytes, shape, 1)) == 0
}

test "an eigenvalue with more than four vectors is left to another method" {
  (repeats, expected) = each((4, some(lanes.LaneSet(0))), (5, none))
  rows = rows_of(List.filled_by(8, i => List.filled_by(8, j => Int(i == j) * max(i + 1, repeats))))
  expect checked_lanes_set_aside(rows) == expected
}
