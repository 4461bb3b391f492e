import big
import ./plain { number }
import ../support/numbers { to_integer }

fn rebuilt(n: big.Integer, chosen: [Prime]) -> Integer? {
  remainders: List<List<Lanes>> = chosen.chunks(width).map(batch => {
    var of_number = lanes.zero
    for k, prime in batch { of_number[k] = plain.remainder(n, prime) }
    [of_number]
  })

  (try from_remainders(chosen, remainders, 1))[0]
}

test "numbers of every length come back, with carries through their limbs" {
  chosen = primes.first(each(1..most_primes + 1))
  for limbs in 0..=chosen.size {
    for n in [-1, 0, 1].map(step => number(base).pow(limbs).add_int(step)) {
      expect rebuilt(n, chosen) == to_integer(n)
      expect rebuilt(n.neg(), chosen) == to_integer(n.neg())
    }
  }
}

test "a number near the end of the range is right, or is left to the general method" (bits: u8) {
  chosen = primes.first(each(2, 8, 9, most_primes))
  half = plain.half_of_product(chosen)
  n = half.sub(half.shr(bits % 64)).mul_int(each(1, -1))
  found = rebuilt(n, chosen)
  expect found == to_integer(n) or (bits % 64 > 24 and found is none)
}

test "other primes are left to the general method" {
  expect rebuilt(number(1), each(primes.first(most_primes + 1), copy primes.first(3)[1..])) is none
}
