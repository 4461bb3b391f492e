import big
import ./plain { number }

fn some_primes(count: Size) -> List<Prime> {
  var squared_bound = Natural.of(1)
  for _ in 0..count { squared_bound.multiply_add(natural.base - 1, 0) }
  copy primes.enough_for(squared_bound)[..count]
}

fn half_of_product(chosen: [Prime]) -> big.Integer {
  var product = number(1)
  for prime in chosen { product = product.mul_int(prime) }
  product.shr(1)
}

fn expect_rebuilt(numbers: [big.Integer], chosen: [Prime]) {
  remainders = chosen.chunks(width).map(batch => numbers.map(n => {
    var of_number = lanes.zero
    for k, prime in batch { of_number[k] = plain.remainder(n, prime) }
    of_number
  }))

  expect from_remainders(chosen, remainders, numbers.size) == numbers.map(plain.to_integer)
}

test "the ends of the range come back with their signs" {
  chosen = some_primes(each(1, 2, 3, 7, 8, 9, 16, 17, 265))
  half = half_of_product(chosen)
  expect_rebuilt([number(0), number(1), number(-1), half, half.neg(), half.sub_int(1)], chosen)
}

test "any number in the range comes back" (count: u8, bytes: List<u8>) {
  chosen = some_primes(1 + count % 30)
  magnitude = big.Nat.from_bytes(bytes).pow(5).low_bits(27 * chosen.size - 1).to_integer()
  expect_rebuilt([magnitude, magnitude.neg()], chosen)
}

test "with no primes, the only number is zero" {
  expect from_remainders([], [], 1) == [Integer.of(0)]
}
