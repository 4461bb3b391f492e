import random
import ./moments as checks

fn checked_digit_bits(matrix: Matrix, block: extended.Block) -> DigitBits? {
  shape = Shape { size: matrix.size(), block }
  bits = try digit_bits_for(try profiles.of(matrix, 0).first(), shape)
  checks.expect_plain_moments(moments(matrix, shape, bits), matrix)
  bits
}

test "a sparse matrix gives the plain moments" (size: u8, bits: u8, seed: Int) {
  var rng = random.new(seed)
  (rows, largest) = (1 + Int(size) % 12, 1 << (Int(bits) % 22))
  matrix = Matrix.of_ints(List.filled_by(rows, _ => {
    List.filled_by(rows, _ => [0, 0, 0, largest, -rng.below(largest)][rng.below(5)])
  }))

  expect checked_digit_bits(matrix, 4) is not none
}

test "the largest norm is exact through several layers, and a larger one is refused" {
  (entry, expected) = each(((1 << 22) - 1, some(27)), (1 << 22, none))
  matrix = Matrix.of_ints(List.filled(16, List.filled(16, entry * each(1, -1))))
  expect checked_digit_bits(matrix, 4) == expected
}

test "entries that outgrow a layer go on in the next" {
  matrix = Matrix.of_ints(List.filled_by(40, i => {
    List.filled_by(40, j => if (i + 1) % 40 == j or i == j { 30_000_000 - i * j } else { 0 })
  }))

  expect checked_digit_bits(matrix, 4) == 27
}

test "the largest sums are carried exactly, into digits that are short enough" (n: Int) {
  bits = each(27, 28, 40, 52)
  sum = each(n % lanes.largest_exact, lanes.largest_exact - 1, 1 << (bits - 1)) * each(1, -1)
  var carry = 0.0
  digits = carried([F64(sum); width], F64(1 << bits), 1.0 / F64(1 << bits), edit carry)

  (low, high) =
    (digits[0].to_int() else panic("it's small"), carry.to_int() else panic("it's small"))
  expect low + (high << bits) == sum and low.abs() <= 1 << (bits - 1)
  expect digits[1] == F64(low + high)
}
