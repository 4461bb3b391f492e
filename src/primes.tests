import big
import ./plain { from_estimate, number }
import ./samples

fn has_no_divisor(n: Int) -> Bool {
  for divisor in 2..=n.isqrt() {
    if n % divisor == 0 { return false }
  }

  true
}

fn product_of(primes: [Prime]) -> big.Integer {
  var product = number(1)
  for prime in primes { product = product.mul_int(prime) }
  product
}

test "a window has the numbers that trial division calls prime" {
  window = each(0, 1, window_count - 1)
  top = prime_limit - 1 - window * window_size
  expect sieve_window(window).primes
    == List.filled_by(window_size, at => top - at).filter(has_no_divisor)
}

test "the samples know the first primes" {
  expect first_window.primes[..samples.first_primes.size] == samples.first_primes
}

test "the product exceeds twice the bound, and wouldn't with one prime fewer" (bits: u8, n: u64) {
  bound = Estimate.exactly(Int(n >> 4)).times(Estimate.power_of_two(bits))
  primes = enough_for(bound).primes
  twice = from_estimate(bound).mul_int(2)
  expect product_of(primes).compare(twice) > 0
  expect primes.is_empty() or product_of(primes[..primes.size - 1]).compare(twice) <= 0
}

test "a bound just over half of a product takes another prime" {
  half = first_window.primes[0] * first_window.primes[1] / 2
  expect enough_for(Estimate.exactly(half)).primes.size == 2
  expect enough_for(Estimate.exactly(half + 1)).primes.size == 3
  expect enough_for(Estimate.exactly(0)).primes.is_empty()
}

test "a bound that fills a batch needs at least eight primes, and any other at most eight" {
  bound = Estimate.power_of_two(each(0..300))
  needed = enough_for(bound).primes.size
  expect if fills_a_batch(bound) { needed >= 8 } else { needed <= 8 }
}

test "the primes go on into the next window, and it's a failure if there's none" {
  bound = Estimate.power_of_two(prime_bits * (first_window.primes.size + 2))
  expect enough_for(bound).primes == first_window.primes + sieve_window(1).primes[..3]
  expect enough_within(1, bound) fails OutOfPrimes {}
}

test "a bound that's longer than the product of all the primes is refused at once" {
  bound = Estimate.power_of_two(bits_of_all_primes)
  expect enough_for(bound) fails OutOfPrimes {}
  expect OutOfPrimes {}.text().contains("too large")
}
