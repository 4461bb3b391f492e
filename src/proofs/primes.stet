// Why the sieve lets only primes through.

part of primes

spec fn has_no_divisor_below(n: Int, limit: Int) -> Bool {
  every divisor in 2..limit { n % divisor != 0 }
}

proof fn no_multiple_between(multiple: Int, divisor: Int) {
  require 0 < divisor <= multiple, multiple % divisor == 0
  claim (multiple - divisor) % divisor == 0
  claim every n in multiple - divisor + 1..multiple { n % divisor != 0 }

  division_is_unique(multiple - divisor, divisor, multiple / divisor - 1, 0)
  prove every n in multiple - divisor + 1..multiple { n % divisor != 0 } by {
    division_is_unique(n, divisor, multiple / divisor - 1, n - multiple + divisor)
  }
}

// A large divisor has a small one as its partner.
proof fn small_divisors_decide(n: Prime) {
  require has_no_divisor_below(n, 1 << (prime_bits / 2))
  claim is_prime(n)

  prove every divisor in 2..n { n % divisor != 0 } by { partner_divides(n, divisor) }
}

proof fn partner_divides(n: Prime, divisor: Int) {
  require 2 <= divisor < n
  claim if n % divisor == 0 and divisor >= 1 << (prime_bits / 2) {
    2 <= n / divisor < 1 << (prime_bits / 2) and n % (n / divisor) == 0
  }

  if n % divisor == 0 { division_is_unique(n, n / divisor, divisor, 0) }
}
