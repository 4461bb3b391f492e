import random
import ./plain { from_natural }
import ./samples { draw_natural }

type Length = Int where 0 <= it <= 12

test "a quotient and a remainder agree with std" (first: Length, second: Length, seed: Int) {
  var rng = random.new(seed)
  (n, divisor) = (draw_natural(first, edit rng), draw_natural(second, edit rng))
  expected = from_natural(n).div_rem(from_natural(divisor)) else return
  found = divide(n, divisor)
  expect from_natural(found.quotient) == expected.quotient
  expect from_natural(found.remainder) == expected.remainder
}

test "the quotient is right on both sides of a multiple" (size: Length, seed: Int) {
  var rng = random.new(seed)
  one = Natural.of(1)
  (quotient, divisor) = (draw_natural(5, edit rng), draw_natural(size, edit rng).plus(one))
  for remainder in [Natural.of(0), divisor.minus(one)] {
    expect divide(quotient.times(divisor).plus(remainder), divisor)
      == Division { quotient, remainder }
  }
}

test "a guess isn't too high when the leading limbs tell least about the divisor" {
  full = List<Limb>.filled(each(1, 4), base - 1)
  divisor = Natural.of_limbs(full + [0, 0, 1])
  remainder = divisor.minus(Natural.of(1))
  quotient = Natural.of(each(0, base - 2, base - 1))
  expect divide(quotient.times(divisor).plus(remainder), divisor)
    == Division { quotient, remainder }
}

test "a divisor's reciprocal changes no division" (first: Length, second: Length, seed: Int) {
  var rng = random.new(seed)
  (part, value) =
    (draw_natural(first, edit rng), draw_natural(second, edit rng).plus(Natural.of(1)))
  n = each(part, part.times(value), part.times(value).plus(Natural.of(1)))
  divisor = Divisor.new(value, least_numbers, each(0, n.limbs.size, n.limbs.size + 3))
  expect divisor.divide(n) == divide(n, value)
}
