import random
import ./moments as checks

fn checked_digits(matrix: Matrix, block: extended.Block) -> Digits? {
  shape = Shape { size: matrix.size(), block }
  digits = try digits_for(try profiles.of(matrix, 0).first(), shape)
  checks.expect_plain_moments(moments(matrix, shape, digits), matrix)
  digits
}

test "entries of any length give the plain moments" (size: u8, bits: u8, seed: Int) {
  var rng = random.new(seed)
  (rows, largest) = (1 + Int(size) % 9, (1 << (Int(bits) % 62)) - 1)
  matrix = Matrix.of_ints(List.filled_by(rows, _ => {
    List.filled_by(rows, _ => [largest, -largest, rng.below(largest + 1)][rng.below(3)])
  }))

  expect checked_digits(matrix, 4) is not none
}

test "rows in several bands give the plain moments" {
  var rng = random.new(1)
  matrix = Matrix.of_ints(List.filled_by(35, _ => List.filled_by(35, _ => rng.below(1999) - 999)))
  expect checked_digits(matrix, 16) == Digits { bits: 16, pieces: 1 }
}

test "rows that are as large as their digits allow don't overflow" {
  (entry, expected) = each(
    (16_383, Digits { bits: 16, pieces: 1 }),
    (16_384, Digits { bits: 15, pieces: 1 }),
    (32_767, Digits { bits: 14, pieces: 1 }),
    (32_768, Digits { bits: 14, pieces: 2 }),
    ((1 << 62) - 1, Digits { bits: 14, pieces: 5 }),
  )

  expect checked_digits(Matrix.of_ints(List.filled(4, List.filled(4, entry * each(1, -1)))), 4)
    == expected
}

test "a row that's too large for its digits is noticed" {
  matrix = Matrix.of_ints(List.filled(4, List.filled(4, 16_384 * each(1, -1))))
  panel = panel_at(matrix, Shape { size: 4, block: 4 }, Digits { bits: 15, pieces: 1 }, 0)
  expect not has_safe_rows(panel, 16)
}
