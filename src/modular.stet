// What it means for two numbers to have the same remainder, and the facts about that which the
// proofs share. None of this is compiled.

pub spec fn is_prime(n: Int) -> Bool {
  opaque

  claim if result { n > 1 }

  n > 1 and every divisor in 2..n { n % divisor != 0 }
}

pub spec fn congruent(a: Int, b: Int, modulus: Int) -> Bool {
  modulus > 0 and (a - b) % modulus == 0
}

// A number of any size, for `every` to range over.
pub spec data Whole { value: Int }

// Only a positive factor divides anything.
pub spec fn divides(factor: Int, n: Int) -> Bool { congruent(n, 0, factor) }

pub proof fn same_remainder(a: Int, b: Int, modulus: Int) {
  require modulus > 0
  claim congruent(a, b, modulus) == (a.floor_mod(modulus) == b.floor_mod(modulus))

  close_means_equal(a.floor_mod(modulus), b.floor_mod(modulus), modulus)
}

pub proof fn close_means_equal(a: Int, b: Int, modulus: Int) {
  require (a - b).abs() < modulus
  claim congruent(a, b, modulus) == (a == b)
}

pub proof fn sizes_multiply(a: Int, b: Int, largest_a: Int, largest_b: Int) {
  require a.abs() <= largest_a, b.abs() <= largest_b
  claim (a * b).abs() <= largest_a * largest_b
}

pub proof fn multiples_agree(a: Int, b: Int, factor: Int, modulus: Int) {
  require congruent(a, b, modulus)
  claim congruent(a * factor, b * factor, modulus)
}

pub proof fn powers_agree(a: Int, b: Int, exponent: Int, modulus: Int) {
  require congruent(a, b, modulus), exponent >= 0
  decreases exponent
  claim congruent(a.power(exponent), b.power(exponent), modulus)

  if exponent > 0 { powers_agree(a, b, exponent - 1, modulus) }
}

// Euclid's lemma: a prime that divides a product divides one of its factors.
pub proof fn divides_a_factor(prime: Int, a: Int, b: Int) {
  require is_prime(prime)
  claim if congruent(a * b, 0, prime) { congruent(a, 0, prime) or congruent(b, 0, prime) }

  if congruent(a * b, 0, prime) and not congruent(a, 0, prime) {
    rest = (a % prime).abs()
    small_factor_cancels(prime, rest, b)
  }
}

proof fn small_factor_cancels(prime: Int, small: Int, n: Int) {
  require is_prime(prime), 0 < small < prime, congruent(small * n, 0, prime)
  decreases small
  claim congruent(n, 0, prime)

  if small == 1 { return }
  small_factor_cancels(prime, prime % small, n)
}

// Fermat's little theorem.
pub proof fn power_inverts(prime: Int, n: Int) {
  require is_prime(prime), n >= 0
  claim congruent(n, 0, prime) or congruent(n * n.power(prime - 2), 1, prime)

  power_repeats(prime, n)
  divides_a_factor(prime, n, n * n.power(prime - 2) - 1)
}

// In the expansion of (n + 1)^prime, the prime divides every term but the first and the last.
proof fn power_repeats(prime: Int, n: Int) {
  require is_prime(prime), n >= 0
  decreases n
  claim congruent(n.power(prime), n, prime)

  if n == 0 { return }
  power_repeats(prime, n - 1)
  binomial_theorem(n - 1, prime)
  middle_terms_vanish(prime, n - 1, prime)
  ends_of_a_row(prime, prime)
}

spec fn choose(n: Int, k: Int) -> Int {
  decreases max(n, 0)

  if n <= 0 { Int(k == 0) } else { choose(n - 1, k - 1) + choose(n - 1, k) }
}

// The first `count` terms of (x + 1)^n.
spec fn expansion(x: Int, n: Int, count: Int) -> Int {
  decreases max(count, 0)

  if count <= 0 {
    0
  } else {
    expansion(x, n, count - 1) + choose(n, count - 1) * x.power(count - 1)
  }
}

proof fn ends_of_a_row(n: Int, k: Int) {
  require n >= 0
  decreases n
  claim if k < 0 or k > n { choose(n, k) == 0 }
  claim if k == 0 or k == n { choose(n, k) == 1 }

  if n == 0 { return }
  ends_of_a_row(n - 1, k - 1)
  ends_of_a_row(n - 1, k)
}

proof fn along_a_row(n: Int, k: Int) {
  require n >= 0
  decreases n
  claim k * choose(n, k) == (n + 1 - k) * choose(n, k - 1)

  if n == 0 { return }
  along_a_row(n - 1, k - 1)
  along_a_row(n - 1, k)
}

proof fn next_expansion(x: Int, n: Int, count: Int) {
  require n > 0, count > 0
  decreases count
  claim expansion(x, n, count) == expansion(x, n - 1, count) + x * expansion(x, n - 1, count - 1)

  if count > 1 { next_expansion(x, n, count - 1) } else { ends_of_a_row(n - 1, -1) }
}

proof fn binomial_theorem(x: Int, n: Int) {
  require n >= 0
  decreases n
  claim expansion(x, n, n + 1) == (x + 1).power(n)

  if n == 0 { return }
  binomial_theorem(x, n - 1)
  next_expansion(x, n, n + 1)
  ends_of_a_row(n - 1, n)
}

proof fn middle_terms_vanish(prime: Int, x: Int, count: Int) {
  require is_prime(prime), 1 <= count <= prime
  decreases count
  claim congruent(expansion(x, prime, count), 1, prime)

  k = count - 1
  ends_of_a_row(prime, k)
  if k == 0 { return }
  middle_terms_vanish(prime, x, k)
  along_a_row(prime - 1, k)
  small_factor_cancels(prime, k, choose(prime, k))
}
