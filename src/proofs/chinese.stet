// The Chinese remainder theorem, in whole numbers.

import ../modular { congruent, is_prime }
import ../primes { Prime, are_prime, goes_down, prime_bits, product_of, product_of_parts }

// The product of the primes other than `own`.
pub spec fn cofactor(primes: [Prime], own: Int) -> Int {
  claim result > 0

  last = primes.last() else return 1
  cofactor(primes[..primes.size - 1], own) * if last == own { 1 } else { last }
}

// The sum of each prime's share times the product of the other primes.
pub spec fn combined(primes: [Prime], shares: [u32]) -> Int {
  require shares.size == primes.size
  decreases primes.size
  claim result >= 0

  if primes.size == 0 { return 0 }
  top = primes.size - 1
  combined(primes[..top], shares[..top]) * primes[top] + shares[top] * product_of(primes[..top])
}

pub proof fn cofactor_of_stranger(primes: [Prime], own: Int) {
  require every prime in primes { prime != own }
  decreases primes.size
  claim cofactor(primes, own) == product_of(primes)

  if primes.size > 0 { cofactor_of_stranger(primes[..primes.size - 1], own) }
}

pub proof fn cofactor_of_member(primes: [Prime], at: Int) {
  require goes_down(primes), 0 <= at < primes.size
  decreases primes.size
  claim cofactor(primes, primes[at]) * primes[at] == product_of(primes)

  top = primes.size - 1
  if at == top {
    cofactor_of_stranger(primes[..top], primes[at])
  } else {
    cofactor_of_member(primes[..top], at)
  }
}

pub proof fn cofactor_is_no_multiple(primes: [Prime], own: Prime) {
  require are_prime(primes), is_prime(own)
  decreases primes.size
  claim not congruent(cofactor(primes, own), 0, own)

  if primes.size == 0 { return }
  top = primes.size - 1
  cofactor_is_no_multiple(primes[..top], own)
  modular.divides_a_factor(own, cofactor(primes[..top], own), primes[top])
}

pub proof fn combined_of_parts(primes: [Prime], shares: [u32], cut: Int) {
  require shares.size == primes.size, 0 <= cut <= primes.size
  decreases primes.size
  claim combined(primes, shares)
    == combined(primes[..cut], shares[..cut]) * product_of(primes[cut..])
      + combined(primes[cut..], shares[cut..]) * product_of(primes[..cut])

  if cut == primes.size { return }
  top = primes.size - 1
  combined_of_parts(primes[..top], shares[..top], cut)
  product_of_parts(primes[..top], cut)
}

// Modulo one of the primes, only its own term is left.
pub proof fn combined_has_remainder(primes: [Prime], shares: [u32], at: Int) {
  require goes_down(primes), shares.size == primes.size, 0 <= at < primes.size
  decreases primes.size
  claim congruent(combined(primes, shares), shares[at] * cofactor(primes, primes[at]), primes[at])

  top = primes.size - 1
  if at == top {
    cofactor_of_stranger(primes[..top], primes[at])
  } else {
    combined_has_remainder(primes[..top], shares[..top], at)
    cofactor_of_member(primes[..top], at)
  }
}

pub proof fn combined_is_small(primes: [Prime], shares: [u32]) {
  require shares.size == primes.size, every at in 0..primes.size { shares[at] < primes[at] }
  decreases primes.size
  claim combined(primes, shares) <= primes.size * product_of(primes)

  if primes.size > 0 {
    combined_is_small(primes[..primes.size - 1], shares[..primes.size - 1])
  }
}

pub proof fn product_is_small(primes: [Prime], most: Int) {
  require primes.size <= most
  decreases most
  claim product_of(primes) <= 1 << (prime_bits * most)

  if primes.size == 0 { return }
  product_is_small(primes[..primes.size - 1], most - 1)
}

// Taking off a multiple of the product changes no remainder.
pub proof fn same_remainder(primes: [Prime], at: Int, a: Int, b: Int) {
  require goes_down(primes), 0 <= at < primes.size, congruent(a, b, product_of(primes))
  claim congruent(a, b, primes[at])

  cofactor_of_member(primes, at)
}

proof fn product_divides(primes: [Prime], n: Int) {
  require goes_down(primes), are_prime(primes), every prime in primes { congruent(n, 0, prime) }
  decreases primes.size
  claim congruent(n, 0, product_of(primes))

  if primes.size == 0 { return }
  (rest, last) = (primes[..primes.size - 1], primes[primes.size - 1])
  product_divides(rest, n)
  cofactor_of_stranger(rest, last)
  cofactor_is_no_multiple(rest, last)
  times = n / product_of(rest)
  modular.divides_a_factor(last, times, product_of(rest))
}

// No other number that's as near to zero has the same remainders.
pub proof fn remainders_decide(primes: [Prime], found: Int, wanted: Int) {
  require goes_down(primes), are_prime(primes)
  require every prime in primes { congruent(found, wanted, prime) }
  require 2 * found.abs() <= product_of(primes), 2 * wanted.abs() < product_of(primes)
  claim found == wanted

  product_divides(primes, found - wanted)
}
