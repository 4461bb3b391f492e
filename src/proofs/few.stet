// Why the fraction gives the nearest multiple of the product, and the complement gives the sign.

part of few

spec fn have_fractions(cofactors: [Places], primes: [Prime]) -> Bool {
  cofactors.size == primes.size and every at in 0..primes.size {
    cofactors[at][fraction_place] == (1 << fraction_bits) / primes[at]
      and every k in 0..limb_count { cofactors[at][k] < 1 << 32 }
  }
}

spec fn is_complement(negated: Places, n: Int, size: Int) -> Bool {
  0 <= size <= limb_count
    and n < place(size)
    and total_of(negated[..size]) == place(size) - n
    and every k in 0..limb_count { negated[k] <= base }
}

proof fn fraction_fits(prime: Prime) {
  require modular.is_prime(prime)
  claim (1 << fraction_bits) / prime < 1 << 32
}

proof fn has_size(n: Places, size: Int) {
  require 0 <= size <= limb_count, group.are_limbs(n), every k in size..limb_count { n[k] == 0 }
  claim total_of(n[..size]) == total_of(n) and total_of(n) < place(size)

  prove every end in 0..size + 1 { total_of(n[..end]) < place(end) }
  prove every end in size..limb_count + 1 { total_of(n[..end]) == total_of(n[..size]) }
}

// Each share's fraction is too low by less than the share.
proof fn fractions_add_up(cofactors: [Places], primes: [Prime], shares: [u32], count: Int) {
  spec fraction = group.column(cofactors, shares, fraction_place, count)
  spec product = product_of(primes[..count])

  require have_fractions(cofactors, primes), shares.size == primes.size, 0 <= count <= primes.size
  require every share in shares { share < prime_limit }
  decreases count

  claim fraction * product
    <= combined(primes[..count], shares[..count]) * (1 << fraction_bits)
    <= (fraction + count * prime_limit) * product

  if count == 0 { return }
  at = count - 1
  fractions_add_up(cofactors, primes, shares, at)
  one_more_fraction(
    group.column(cofactors, shares, fraction_place, at),
    at * prime_limit,
    combined(primes[..at], shares[..at]),
    product_of(primes[..at]),
    shares[at],
    primes[at],
  )
}

proof fn one_more_fraction(
  fraction: Int,
  error: Int,
  sum: Int,
  product: Int,
  share: Int,
  prime: Int,
) {
  spec one = 1 << fraction_bits
  spec next = fraction + share * (one / prime)

  require prime > 0, product > 0, 0 <= share < prime_limit
  require fraction * product <= sum * one <= (fraction + error) * product

  claim next * (product * prime)
    <= (sum * prime + share * product) * one
    <= (next + error + prime_limit) * (product * prime)

  prove share * (one / prime) * prime
    <= share * one
    <= (share * (one / prime) + prime_limit) * prime
}

proof fn quotient_is_nearest(sum: Int, product: Int, fraction: Int, quotient: Int) {
  spec one = 1 << fraction_bits

  require product > 0, fraction * product <= sum * one <= (fraction + fraction_error) * product
  require quotient * one <= fraction + one / 2,
    fraction + one / 2 + fraction_error < (quotient + 1) * one

  claim 2 * (sum - quotient * product).abs() <= product
}

proof fn top_limb_decides(limbs: [Limb]) {
  require limbs.size > 0
  claim (limbs[limbs.size - 1] >= base / 2) == (2 * value_of(limbs) >= place(limbs.size))
}

proof fn complement_decides(
  n: Int,
  complemented: Int,
  sum: Int,
  quotient: Int,
  product: Int,
  whole: Int,
) {
  require 0 < product < whole, 2 * (sum - quotient * product).abs() <= product
  require 0 <= complemented < whole,
    congruent(complemented, sum + quotient * (whole - product), whole)
  require n == if 2 * complemented >= whole { complemented - whole } else { complemented }
  claim n == sum - quotient * product and congruent(n, sum, product)

  modular.close_means_equal(n, sum - quotient * product, whole)
}
