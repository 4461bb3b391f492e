import big
import ./plain { from_natural, number }
import ./samples

fn has_no_divisor(n: Int) -> Bool {
  for divisor in 2..=n.isqrt() {
    if n % divisor == 0 { return false }
  }

  true
}

fn product_of(primes: [Prime]) -> big.Integer {
  var product = number(1)
  for prime in primes { product = product.mul_int(prime) }
  product
}

test "a window has the numbers that trial division calls prime" {
  window = each(0, 1, window_count - 1)
  top = prime_limit - 1 - window * window_size
  expect sieve_window(window).primes
    == List.filled_by(window_size, at => top - at).filter(has_no_divisor)
}

test "the samples know the first primes" {
  expect first_window.primes[..samples.first_primes.size] == samples.first_primes
}

test "the product exceeds twice the bound, and wouldn't with one prime fewer" (bits: u8, n: u64) {
  bound = Natural.of(n).shifted_left(bits)
  Chosen { primes, product } = enough_for(bound)
  expect from_natural(product) == product_of(primes)

  twice = from_natural(bound).mul_int(2)
  expect product_of(primes).compare(twice) > 0
  expect primes.is_empty() or product_of(primes[..primes.size - 1]).compare(twice) <= 0
}

test "a bound just over half of a product takes another prime" {
  half = u64(first_window.primes[0] * first_window.primes[1] / 2)
  expect enough_for(Natural.of(half)).primes.size == 2
  expect enough_for(Natural.of(half + 1)).primes.size == 3
  expect enough_for(Natural.of(0)).primes.is_empty()
}

test "the primes go on into the next window, and it's a failure if there's none" {
  bound = Natural.of(1).shifted_left(prime_bits * (first_window.primes.size + 2))
  expect enough_for(bound).primes == first_window.primes + sieve_window(1).primes[..3]
  expect enough_within(1, bound) fails OutOfPrimes {}
}

test "a bound that's longer than the product of all the primes is refused at once" {
  bound = Natural.of(1).shifted_left(natural.limb_bits * limbs_of_all_primes)
  expect enough_for(bound) fails OutOfPrimes {}
  expect OutOfPrimes {}.text().contains("too large")
}
