import random
import ./dense
import ./extended { Block, Shape }
import ./plain { Rows, rows_of }
import ./profiles
import ./samples { Sample }

pub fn moments_of(rows: Rows, block: Block) -> Moments? {
  (matrix, shape) = (plain.to_matrix(rows), Shape { size: rows.size, block })
  dense.moments(matrix, shape, try dense.digits_for(try profiles.of(matrix, 0).first(), shape))
}

// Checks each lane that was finished, and returns the others.
fn checked_lanes_set_aside(rows: Rows, block: Block) -> lanes.LaneSet? {
  outcome = try determinant(try moments_of(rows, block), samples.first_moduli())
  samples.checked_lanes_set_aside(outcome, [plain.determinant(rows)])
}

test "a lane that isn't set aside has the determinant's remainder" (sample: Sample) {
  expect checked_lanes_set_aside(sample.rows(), 4) != lanes.all_lanes
}

test "every block size and padding finishes, whether or not the matrix is singular" {
  (size, block) = each((12, 4), (13, 4), (14, 4), (17, 8), (31, 16), (33, 4), (35, 32), (9, 60))
  expect checked_lanes_set_aside(samples.draw(size, :bytes, each(:general, :singular), 1), block)
    == 0
}

test "an eigenvalue with more vectors than the block is left to another method" {
  (repeats, expected) = each((4, some(lanes.LaneSet(0))), (5, none))
  rows = rows_of(List.filled_by(8, i => List.filled_by(8, j => Int(i == j) * max(i + 1, repeats))))
  expect checked_lanes_set_aside(rows, 4) == expected
}

// Each of these gives an eigenvalue a vector that's zero in all but one or two places.
type Oddity = zero_column | zero_row | equal_columns | fixed_point
type OddityCount = Int where 0 <= it <= 8

test "the order of the rows and columns doesn't decide whether a matrix is finished" (
  oddity: Oddity,
  count: OddityCount,
  seed: Int,
) {
  var rng = random.new(seed), order = List.filled_by(20 + rng.below(8), at => at)
  rng.shuffle(edit order)
  usual = samples.draw(order.size, :bytes, :general, seed)
  rows = order.map(i => order.map(j => match oddity {
    :zero_column if j < count => plain.number(0)
    :zero_row if i < count => plain.number(0)
    :equal_columns if j < count => usual[i][j + count]
    :fixed_point if min(i, j) < count => plain.number(Int(i == j))
    else => usual[i][j]
  }))

  expect checked_lanes_set_aside(rows, 8) is not none
}
