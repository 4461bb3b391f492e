// Chooses the primes that an answer needs, largest first.

part proofs/primes

import ./estimate { Bracket, Estimate }
import ./lanes { width }
import ./modular { is_prime }
import ./natural { Natural }

// With 28 bits, hundreds of products of residues can be added in 64 bits before one is reduced.
pub const prime_bits = 28
pub const prime_limit = 1 << prime_bits

pub type Prime = Int where prime_limit / 2 <= it < prime_limit

// Primes are sieved a window at a time, going down from the limit.
const window_size = 1 << 14
const window_count = prime_limit / 2 / window_size

type Window { index: Size, primes: List<Prime> }
  claim are_primes_of(@primes, @index)

// These are enough for answers of about 7,000 digits, so most calls sieve nothing.
const first_window = sieve_window(0)

pub fn first(count: Size) -> List<Prime> {
  claim result.size == count and are_prime(result) and goes_down(result)

  copy first_window.primes[..count]
}

// The product of all 7,027,290 primes has this many bits.
const bits_of_all_primes = 193_632_364

// The answer might have over 58 million digits, which is more than all the primes can tell apart.
pub data OutOfPrimes {}

pub OutOfPrimes is Shown {
  fn text(self) -> Text {
    "the answer may be too large for all the primes of 28 bits together"
  }
}

// Primes that all differ.
pub type Chosen { pub readonly primes: List<Prime> }
  claim goes_down(@primes) and are_prime(@primes)

pub spec fn product_of(primes: [Prime]) -> Int {
  claim result > 0

  last = primes.last() else return 1
  product_of(primes[..primes.size - 1]) * last
}

pub spec fn are_prime(primes: [Prime]) -> Bool {
  every i in 0..primes.size { is_prime(primes[i]) }
}

pub spec fn goes_down(primes: [Prime]) -> Bool {
  every j in 0..primes.size {
    every i in 0..j { primes[i] > primes[j] }
  }
}

// The product exceeds twice the bound, and wouldn't without the last prime.
pub spec fn is_just_enough(primes: [Prime], bound: Int) -> Bool {
  product_of(primes) > 2 * bound
    and (primes.size == 0 or product_of(primes[..primes.size - 1]) <= 2 * bound)
}

// If so, the bound needs at least a whole batch of primes, and otherwise it needs at most that.
// Each prime is at least half of the limit, so this holds whichever they are.
pub fn fills_a_batch(bound: Estimate) -> Bool {
  not bound.is_less_than(Estimate.power_of_two((prime_bits - 1) * width - 1))
}

// If so, there are primes enough for the bound.
pub fn is_well_within(bound: Estimate) -> Bool {
  bound.is_less_than(Estimate.power_of_two(bits_of_all_primes - 2))
}

// Returns the fewest primes whose product exceeds twice the bound. A number within the bound is
// then the only one with its remainders, whatever its sign.
pub fn enough_for(bound: Estimate) -> Chosen fails OutOfPrimes {
  claim if succeeds { is_just_enough(result.primes, bound.value()) }

  // This saves sieving all of them to find out.
  if not bound.is_less_than(Estimate.power_of_two(bits_of_all_primes)) { fail OutOfPrimes {} }
  enough_within(window_count, bound)
}

fn enough_within(windows: Size, bound: Estimate) -> Chosen fails OutOfPrimes {
  require windows <= window_count
  claim if succeeds { is_just_enough(result.primes, bound.value()) }

  goal = bound.doubled()
  var primes = List<Prime>(), product = Bracket.one()
  if product_exceeds(primes, product, goal) { return Chosen { primes } }

  for window in 0..windows {
    invariant goes_down(primes)
    invariant every prime in primes { is_prime(prime) and prime > top_of(window) }

    candidates = if window == first_window.index {
      first_window.primes
    } else {
      sieve_window(window).primes
    }

    for at, prime in candidates {
      invariant product.least() <= product_of(primes) <= min(product.most(), goal.value())
      invariant at == candidates.size or every taken in primes { taken > candidates[at] }

      primes.push(prime)
      product = product.times(prime)
      if product_exceeds(primes, product, goal) { return Chosen { primes } }
    }
  }

  fail OutOfPrimes {}
}

// The bracket settles it unless the goal has the same leading 70 bits as the product.
inline fn product_exceeds(primes: [Prime], product: Bracket, goal: Estimate) -> Bool {
  proved require product.least() <= product_of(primes) <= product.most()
  claim result == (product_of(primes) > goal.value())

  product.exceeds(goal) else goal.to_natural().is_less_than(exact_product(primes))
}

fn exact_product(primes: [Prime]) -> Natural {
  decreases primes.size
  claim result.value() == product_of(primes)

  if primes.size <= 1 { return Natural.of(u64(primes.first() else 1)) }
  half = primes.size / 2
  proof product_of_parts(primes, half)
  exact_product(primes[..half]).times(exact_product(primes[half..]))
}

spec fn top_of(window: Int) -> Int { prime_limit - 1 - window * window_size }

spec fn are_primes_of(primes: [Prime], window: Int) -> Bool {
  goes_down(primes) and every prime in primes {
    is_prime(prime) and top_of(window + 1) < prime <= top_of(window)
  }
}

fn sieve_window(window: Size) -> Window {
  require window < window_count
  claim result.index == window

  // Position `at` stands for the number `top - at`.
  top = prime_limit - 1 - window * window_size
  var is_composite = List.filled(window_size, false)
  for divisor in 2..1 << (prime_bits / 2) {
    // What isn't crossed out has none of the divisors that have been tried.
    invariant every i in 0..window_size {
      is_composite[i] or has_no_divisor_below(top - i, divisor)
    }

    var at = top % divisor
    while at < window_size {
      invariant is_composite.size == window_size and at >= 0 and (top - at) % divisor == 0
      invariant every i in 0..window_size {
        is_composite[i] or has_no_divisor_below(top - i, divisor)
      }

      is_composite[at] = true
      at += divisor
    }
  }

  var primes = List<Prime>()
  for at in 0..window_size {
    invariant goes_down(primes)
      and every prime in primes { is_prime(prime) and top - at < prime <= top }

    if not is_composite[at] {
      proof small_divisors_decide(top - at)
      primes.push(top - at)
    }
  }

  Window { index: window, primes }
}
