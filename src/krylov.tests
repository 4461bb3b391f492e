import ./plain { Rows, rows_of }
import ./samples { Sample }

// Checks each lane that was finished, and returns the others.
fn checked_lanes_set_aside(rows: Rows) -> lanes.LaneSet? {
  outcome = try polynomial(try Columns.of(plain.to_matrix(rows)), samples.first_moduli())
  samples.checked_lanes_set_aside(outcome, plain.characteristic_polynomial(rows))
}

test "a lane that isn't set aside has the remainder of every coefficient" (sample: Sample) {
  expect checked_lanes_set_aside(sample.rows()) != lanes.all_lanes
}

test "the largest entries are exact, for each number of sums" {
  rows = samples.draw(each(1, 4, 5, 12, 13, 17), :signs, :general, 3)
    .map(row => { row.map(sign => sign.mul_int(entry_limit - 2).add_int(1)) })

  expect checked_lanes_set_aside(rows) == 0
}

test "just the lanes that hit a zero pivot are set aside" {
  // The second pivot is 2^28 - 57, which is the first prime.
  rows = rows_of([[0, 0, 1], [1, 0, 0], [1 << 14, -57, 1 << 14]])
  expect checked_lanes_set_aside(rows) == 0b0000_0001
}

test "dependent vectors and large entries are left to another method" {
  rows: List<List<Int>> = each([], [[1, 0, 0], [0, 1, 0], [0, 0, 1]], [[entry_limit]])
  expect checked_lanes_set_aside(rows_of(rows)) is none
}

test "the trace gives the root that a repeated row hides" {
  var rows = samples.draw(each(3, 4, 5, 8), :bytes, :general, 1)
  rows[2] = rows[1]
  expect checked_lanes_set_aside(rows) == 0
  expect checked_lanes_set_aside(rows_of([[-5, 7], [0, -9]])) == 0
}

test "a float's remainder is exact and small, even halfway between the largest multiples" (n: Int) {
  prime = each(268_435_399, 268_435_367, 134_217_757)
  multiples = lanes.largest_exact / prime - 1
  sum = (each(n % multiples, multiples) * prime + prime / 2 + each(-1, 0, 1, 2)) * each(1, -1)
  found = nearest_remainders([F64(sum); width], [F64(prime); width], [1.0 / F64(prime); width])

  remainder = found[0].to_int() else panic("a remainder is small")
  expect F64(remainder) == found[0] and remainder.abs() <= largest_remainder
  expect (sum - remainder) % prime == 0
  expect loose(found, [F64(prime); width])[0] == u64(remainder + prime)
}
