// Chooses the primes that an answer needs, largest first.

import ./natural { Natural }

// With 28 bits, hundreds of products of residues can be added in 64 bits before one is reduced.
pub const prime_bits = 28
pub const prime_limit = 1 << prime_bits

pub type Prime = Int where prime_limit / 2 <= it < prime_limit

// Primes are sieved a window at a time, going down from the limit.
const window_size = 1 << 14
const window_count = prime_limit / 2 / window_size

// These are enough for answers of about 7,000 digits, so most calls sieve nothing.
const first_window = sieve_window(0)

// The answer might have over 58 million digits, which is more than all the primes can tell apart.
pub data OutOfPrimes {}

pub OutOfPrimes is Shown {
  fn text(self) -> Text {
    "the answer may be too large for all the primes of 28 bits together"
  }
}

// Primes that all differ, and their product.
pub type Chosen { pub readonly primes: List<Prime>, pub readonly product: Natural }

// Returns the fewest primes whose product exceeds twice the bound. A number within the bound is
// then the only one with its remainders, whatever its sign.
pub fn enough_for(bound: Natural) -> Chosen fails OutOfPrimes { enough_within(window_count, bound) }

fn enough_within(windows: Size, bound: Natural) -> Chosen fails OutOfPrimes {
  require windows <= window_count

  goal = bound.shifted_left(1)
  var chosen = Chosen { primes: [], product: Natural.of(1) }
  if goal.is_less_than(chosen.product) { return chosen }

  for window in 0..windows {
    candidates = if window == 0 { first_window } else { sieve_window(window) }
    for prime in candidates {
      chosen.primes.push(prime)
      chosen.product.multiply_add(prime, 0)
      if goal.is_less_than(chosen.product) { return chosen }
    }
  }

  fail OutOfPrimes {}
}

fn sieve_window(window: Size) -> List<Prime> {
  require window < window_count

  // Position `at` stands for the number `top - at`.
  top = prime_limit - 1 - window * window_size
  var is_composite = List.filled(window_size, false)
  for divisor in 2..1 << (prime_bits / 2) {
    var at = top % divisor
    while at < window_size {
      is_composite[at] = true
      at += divisor
    }
  }

  var primes = List<Prime>()
  for at in 0..window_size {
    if not is_composite[at] { primes.push(top - at) }
  }

  primes
}
