import big
import ./estimate { Estimate }
import ./plain { number }
import ../support/numbers { to_integer }

fn some_primes(count: Size) -> Chosen {
  chosen = primes.enough_for(Estimate.power_of_two(28 * count - 2))
  expect chosen.primes.size == count
  chosen
}

fn expect_rebuilt(numbers: [big.Integer], chosen: Chosen) {
  remainders = chosen.primes.chunks(width).map(batch => numbers.map(n => {
    var of_number = lanes.zero
    for k, prime in batch { of_number[k] = plain.remainder(n, prime) }
    of_number
  }))

  expect from_remainders(chosen, remainders, numbers.size) == numbers.map(to_integer)
}

test "the ends of the range come back with their signs" {
  chosen = some_primes(each(1, 2, 3, 7, 8, 9, 15, 16, 17, 31, 265))
  half = plain.half_of_product(chosen.primes)
  expect_rebuilt([number(0), number(1), number(-1), half, half.neg(), half.sub_int(1)], chosen)
}

test "any number in the range comes back" (count: u8, bytes: List<u8>) {
  chosen = some_primes(1 + count % 30)
  magnitude = big.Nat.from_bytes(bytes).pow(5).low_bits(27 * chosen.primes.size - 1).to_integer()
  expect_rebuilt([magnitude, magnitude.neg()], chosen)
}

test "with no primes, the only number is zero" {
  expect from_remainders(primes.enough_for(Estimate.exactly(0)), [], 1) == [Integer.of(0)]
}
