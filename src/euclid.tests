import random
import ./plain { from_natural }
import ./samples { draw_natural }

type Length = Int where 0 <= it <= 8

test "a greatest common divisor agrees with std" (lengths: [Length; 3], seed: Int) {
  var rng = random.new(seed)
  common = draw_natural(lengths[0], edit rng)
  a = draw_natural(lengths[1], edit rng).times(common)
  b = draw_natural(lengths[2], edit rng).times(common)
  expect from_natural(greatest_common_divisor(a, b)) == from_natural(a).gcd(from_natural(b))
}

test "words have std's greatest common divisor" (a: u64, b: u64) {
  (first, second) = (Natural.of(a), Natural.of(b))
  expect from_natural(greatest_common_divisor(first, second))
    == from_natural(first).gcd(from_natural(second))
}

// Quotients of 1 take the most steps, and large ones leave the leading digits the least room.
test "the divisor is found whatever the quotients on the way" {
  quotients: List<u32> =
    each([1], [2], [1, 31_622], [999_999_999], [4_000_000_000, 1], [base, 1, 1, base - 1])
  common = Natural.of(each(1, 6, base, 123_456_789_012_345_678))
  var larger = copy common, smaller = Natural.of(0)
  for step in 0..120 {
    (larger, smaller) = (larger.times_word(quotients[step % quotients.size]).plus(smaller), larger)
  }

  expect greatest_common_divisor(larger, smaller) == common
}

test "numbers that differ only in their last digits have that difference in common" {
  n = Natural.power_of_two(300).times_word(21)
  expect greatest_common_divisor(n, n.plus(Natural.of(7))) == Natural.of(7)
  expect greatest_common_divisor(n, n) == n
}
