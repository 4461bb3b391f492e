import random
import ./plain { Rows, rows_of }
import ./samples { Sample, first_primes }

// Checks each lane that was finished, and returns the others.
fn checked_lanes_set_aside(rows: Rows) -> lanes.LaneSet {
  outcome = characteristic_polynomial(Sparse.of(plain.to_matrix(rows)), samples.first_moduli())
  samples.checked_lanes_set_aside(outcome, plain.characteristic_polynomial(rows))
}

test "a lane that isn't set aside has the remainder of every coefficient" (sample: Sample) {
  expect checked_lanes_set_aside(sample.rows()) != lanes.all_lanes
}

test "chains of every length are finished, within a block and across blocks" {
  // A cycle of each length. Those of the same length take a chain each.
  lengths: List<Int> =
    each([19], [16, 2], [15, 3], [8, 8, 3], [7, 7, 7], [3, 3, 3, 3, 2, 2, 1], List.filled(19, 1))
  var next = List<Int>()
  for length in lengths {
    next.append(List.filled_by(length, at => next.size + (at + 1) % length))
  }

  rows = rows_of(next.map(column => List.filled_by(next.size, j => 3 * Int(j == column))))
  expect checked_lanes_set_aside(rows) == 0
}

test "a sparse matrix is finished, though its chains lead into each other" (seed: Int) {
  var rng = random.new(seed)
  size = 10 + rng.below(4)
  rows = List.filled_by(size, _ => List.filled_by(size, _ => Int(rng.below(size) == 0)))
  expect checked_lanes_set_aside(rows_of(rows)) != lanes.all_lanes
}

test "just the lanes whose chain ends early are set aside" {
  (p, q) = (first_primes[1], first_primes[6])
  expect checked_lanes_set_aside(rows_of([[1, p * q], [0, 1]])) == 0b0100_0010
}

test "a chain that outlasts its run goes on in the next block" {
  // The first vector is sent to zero, so the next chains are expected to be as short.
  start = Elimination.new(6).start_vector(0).map(entry => Int(entry[0]))
  rows = List.filled_by(6, i => List.filled_by(6, j => {
    if j == i + 1 { start[i] } else if j == i and i < 5 { -start[i + 1] } else { 0 }
  }))

  expect checked_lanes_set_aside(rows_of(rows)) == 0
}
