// Why Montgomery's constants do their jobs.

part of lanes

spec fn is_set_up(prime: Int, negated_inverse: Int, one: Int, radix: Int) -> Bool {
  prime_limit / 2 <= prime < prime_limit
    and one < prime
    and radix < prime
    and negated_inverse < 1 << 32
    and has_constants(prime, negated_inverse, one, radix)
}

// Proofs that only need sizes are quicker without these. Others get them from `constants`.
spec fn has_constants(prime: Int, negated_inverse: Int, one: Int, radix: Int) -> Bool {
  opaque

  is_prime(prime)
    and congruent(prime * negated_inverse, -1, 1 << 32)
    and congruent(one, 1 << 32, prime)
    and congruent(radix, 1 << 64, prime)
}

pub proof fn constants(moduli: Moduli, k: Lane) {
  claim is_prime(moduli.primes[k]) and shrinkage(moduli.primes[k]) >= 0
  claim moduli.agree(k, moduli.shrunk(k, 1 << 32), 1)
  claim moduli.agree(k, moduli.one[k], 1 << 32)
  claim moduli.agree(k, moduli.shrunk(k, moduli.one[k]), 1)
  claim moduli.agree(k, moduli.shrunk(k, moduli.radix[k]), moduli.one[k])

  shrinkage_inverts(moduli.primes[k])
}

proof fn shrinkage_inverts(prime: Int) {
  require is_prime(prime), prime > 2
  claim prime % 2 == 1 and shrinkage(prime) >= 0
  claim congruent((1 << 32) * shrinkage(prime), 1, prime)

  halving_inverts(prime, (prime + 1) / 2, 32)
}

proof fn halving_inverts(odd: Int, half: Int, count: Int) {
  require odd > 0, 2 * half == odd + 1, count >= 0
  decreases count
  claim half.power(count) >= 0 and congruent((1 << count) * half.power(count), 1, odd)

  if count == 0 { return }
  halving_inverts(odd, half, count - 1)
}

proof fn newton_step(odd: u32, inverse: u32, known: Int) {
  require known > 0, (1 << 32) % (known * known) == 0, congruent(odd * inverse, 1, known)
  claim congruent(odd * (inverse *% (2 -% odd *% inverse)), 1, known * known)

  error_is_squared(odd, inverse, inverse *% (2 -% odd *% inverse), known, 1 << 32)
}

proof fn error_is_squared(odd: Int, inverse: Int, next: Int, known: Int, word: Int) {
  require congruent(odd * inverse, 1, known), congruent(word, 0, known * known)
  require congruent(next, inverse * (2 - odd * inverse), word)
  claim congruent(odd * next, 1, known * known)
}

// Adding this multiple of the prime clears the low half of the sum.
proof fn low_half_clears(moduli: Moduli, k: Lane, sum: Int, multiple: Int) {
  require sum >= 0, multiple == sum % (1 << 32) * moduli.negated_inverses[k] % (1 << 32)
  claim moduli.agree(k, (sum + multiple * moduli.primes[k]) / (1 << 32), moduli.shrunk(k, sum))

  constants(moduli, k)
  total = sum + multiple * moduli.primes[k]
  prove congruent(total, 0, 1 << 32)
}

proof fn reduces_a_lane(moduli: Moduli, k: Lane, sum: u64, product: u64, shrunk: u64) {
  spec prime = moduli.primes[k]

  require sum < prime * (1 << 32)
  require product == sum % (1 << 32) * (moduli.negated_inverses[k] % (1 << 32))
  require shrunk == (sum +% low_half(product) *% low_half(prime)) >> 32

  claim shrunk < 2 * prime and moduli.agree(k, shrunk, moduli.shrunk(k, sum))

  multiple = product % (1 << 32)
  low_half_clears(moduli, k, sum, multiple)
}

// What raising by squaring ends with in lane k, if this much of the exponent is left.
spec fn raised_to(moduli: Moduli, k: Lane, raised: Int, square: Int, left: Int) -> Int {
  opaque

  (moduli.shrunk(k, raised) * moduli.shrunk(k, square).power(left)).floor_mod(moduli.primes[k])
}

proof fn squaring_keeps_lane(
  moduli: Moduli,
  k: Lane,
  raised: Int,
  square: Int,
  factor: Int,
  left: Int,
  next: Int,
  next_square: Int,
) {
  require left >= 0, factor == if left % 2 == 1 { square } else { moduli.one[k] }
  require moduli.agree(k, next, moduli.shrunk(k, raised * factor))
  require moduli.agree(k, next_square, moduli.shrunk(k, square * square))
  claim raised_to(moduli, k, next, next_square, left / 2)
    == raised_to(moduli, k, raised, square, left)

  (prime, r) = (moduli.primes[k], shrinkage(moduli.primes[k]))
  prove congruent(moduli.one[k] * r, 1, prime) by { constants(moduli, k) }
  squaring_keeps_power(prime, raised * r, square * r, left, next * r, next_square * r)
  modular.same_remainder(
    next * r * (next_square * r).power(left / 2),
    raised * r * (square * r).power(left),
    prime,
  )
}

proof fn raises_a_lane(
  moduli: Moduli,
  k: Lane,
  a: Int,
  exponent: Int,
  raised: Int,
  square: Int,
  tight: Int,
) {
  require raised_to(moduli, k, raised, square, 0)
    == raised_to(moduli, k, moduli.one[k], a, exponent)
  require moduli.agree(k, tight, raised)
  claim moduli.agree(k, moduli.shrunk(k, tight), moduli.shrunk(k, a).power(exponent))

  prove moduli.agree(k, moduli.shrunk(k, moduli.one[k]), 1) by { constants(moduli, k) }

  modular.same_remainder(
    moduli.shrunk(k, raised),
    moduli.shrunk(k, moduli.one[k]) * moduli.shrunk(k, a).power(exponent),
    moduli.primes[k],
  )
}

proof fn inverts_a_lane(moduli: Moduli, k: Lane, a: Int, raised: Int, square: Int, tight: Int) {
  spec prime = moduli.primes[k]

  require raised_to(moduli, k, raised, square, 0)
    == raised_to(moduli, k, moduli.one[k], a, prime - 2)
  require moduli.agree(k, tight, raised), 0 <= a < prime

  claim a == 0 or moduli.agree(k, moduli.shrunk(k, a) * moduli.shrunk(k, tight), 1)

  if a == 0 { return }
  raises_a_lane(moduli, k, a, prime - 2, raised, square, tight)
  constants(moduli, k)
  prove not congruent(a, 0, prime)
  prove if congruent(moduli.shrunk(k, a), 0, prime) { congruent(a, 0, prime) }
  modular.power_inverts(prime, moduli.shrunk(k, a))
}

// One step of raising to a power by squaring.
proof fn squaring_keeps_power(
  modulus: Int,
  raised: Int,
  square: Int,
  left: Int,
  next_raised: Int,
  next_square: Int,
) {
  require left >= 0, congruent(next_square, square * square, modulus)
  require congruent(next_raised, if left % 2 == 1 { raised * square } else { raised }, modulus)
  claim congruent(next_raised * next_square.power(left / 2), raised * square.power(left), modulus)

  modular.powers_agree(next_square, square * square, left / 2, modulus)
  power_of_product(square, square, left / 2)
  power_of_sum(square, left / 2, left / 2)
}

pub proof fn forms_multiply(
  moduli: Moduli,
  k: Lane,
  a: Int,
  of_a: Int,
  b: Int,
  of_b: Int,
  product: Int,
) {
  require moduli.agree(k, moduli.shrunk(k, a), of_a), moduli.agree(k, moduli.shrunk(k, b), of_b)
  require moduli.agree(k, product, moduli.shrunk(k, a * b))
  claim moduli.agree(k, moduli.shrunk(k, product), of_a * of_b)
}

// Whether the number has an inverse in lane k.
pub spec fn is_unit(moduli: Moduli, k: Lane, n: Int) -> Bool {
  opaque

  not moduli.agree(k, n, 0)
}

pub proof fn one_is_a_unit(moduli: Moduli, k: Lane) { claim is_unit(moduli, k, 1) }

pub proof fn product_is_a_unit(moduli: Moduli, k: Lane, a: Int, b: Int) {
  require is_unit(moduli, k, a), is_unit(moduli, k, b)
  claim is_unit(moduli, k, a * b)

  modular.divides_a_factor(moduli.primes[k], a, b)
}

pub proof fn shrunk_is_a_unit(moduli: Moduli, k: Lane, n: Int) {
  require is_unit(moduli, k, n)
  claim is_unit(moduli, k, moduli.shrunk(k, n))

  constants(moduli, k)
}

pub proof fn power_is_a_unit(moduli: Moduli, k: Lane, n: Int, exponent: Int) {
  require is_unit(moduli, k, n), exponent >= 0
  decreases exponent
  claim is_unit(moduli, k, n.power(exponent))

  if exponent == 0 { return }
  power_is_a_unit(moduli, k, n, exponent - 1)
  product_is_a_unit(moduli, k, n, n.power(exponent - 1))
}

pub proof fn unit_cancels(moduli: Moduli, k: Lane, unit: Int, a: Int, b: Int) {
  require is_unit(moduli, k, unit), moduli.agree(k, a * unit, b * unit)
  claim moduli.agree(k, a, b)

  modular.divides_a_factor(moduli.primes[k], a - b, unit)
}
