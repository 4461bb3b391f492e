// Why the sieve lets only primes through.

part of primes

spec fn has_no_divisor_below(n: Int, limit: Int) -> Bool {
  every divisor in 2..limit { n % divisor != 0 }
}

// A large divisor has a small one as its partner.
proof fn small_divisors_decide(n: Prime) {
  require has_no_divisor_below(n, 1 << (prime_bits / 2))
  claim is_prime(n)

  prove every divisor in 2..n { n % divisor != 0 } by { partner_divides(n, divisor) }
}

proof fn partner_divides(n: Prime, divisor: Int) {
  require 2 <= divisor < n
  claim if n % divisor == 0 and divisor >= 1 << (prime_bits / 2) {
    2 <= n / divisor < 1 << (prime_bits / 2) and n % (n / divisor) == 0
  }
}

pub proof fn product_of_parts(primes: [Prime], at: Int) {
  require 0 <= at <= primes.size
  decreases primes.size
  claim product_of(primes) == product_of(primes[..at]) * product_of(primes[at..])

  if at < primes.size { product_of_parts(primes[..primes.size - 1], at) }
}

pub proof fn product_is_large(primes: [Prime], least: Size) {
  decreases least
  claim if primes.size >= least { product_of(primes) >= 1 << ((prime_bits - 1) * least) }

  if primes.size > 0 and least > 0 { product_is_large(primes[..primes.size - 1], least - 1) }
}
