// Numbers that are kept as two 16-bit halves. A processor multiplies both halves by those of
// another number, and adds both products to a sum, in one instruction. That's the cheapest
// multiplication that it has.

import ./lanes { Lanes, Moduli, width }
import ./modular { congruent }

// Two signed halves.
pub type Halves = i32

pub inline fn pack(low: i32, high: i32) -> Halves {
  claim low_of(result) == low_of(low) and high_of(result) == low_of(high)

  (high <<% 16) | (low & 0xffff)
}

pub inline fn low_of(n: Halves) -> i32 { i32(i16.wrap(n)) }
pub inline fn high_of(n: Halves) -> i32 { n >> 16 }

// A vector has room for two sets of lanes.
pub const vector_size = 2 * width

pub type Vector = [i32; vector_size]

pub const zeros: Vector = [0; vector_size]

pub spec fn dot(a: Halves, b: Halves) -> Int {
  opaque

  low_of(a) * low_of(b) + high_of(a) * high_of(b)
}

// The caller has to keep the sums within 32 bits.
pub inline fn add_products(edit sums: Vector, a: Vector, b: Vector) {
  claim every k in 0..vector_size { is_exact((old sums)[k] + dot(a[k], b[k]), sums[k]) }

  for k in 0..vector_size { sums[k] = plus_products(sums[k], a[k], b[k]) }
}

// Whether a sum was stored as it is, given that it fits.
pub spec fn is_exact(sum: Int, stored: i32) -> Bool { sum.abs() >= 1 << 31 or stored == sum }

inline fn plus_products(sum: i32, a: Halves, b: Halves) -> i32 {
  claim is_exact(sum + dot(a, b), result)

  sum +% (low_of(a) * low_of(b) +% high_of(a) * high_of(b))
}

// A residue is too long for a half, so it's cut into two digits of this many bits.
pub const digit_bits = 14

// If a number is within 2^27 of zero, both of its digits are within 2^13.
pub inline fn high_digit(n: i32) -> i32 { (n +% (1 << (digit_bits - 1))) >> digit_bits }
pub inline fn low_digit(n: i32) -> i32 { n -% (high_digit(n) <<% digit_bits) }

// What the two halves of another number are to be multiplied by. The products with the residues'
// low digits go to one sum, and those with their high digits to another.
pub data Factor { low: [Halves; width], high: [Halves; width] }

// Whether these are the digits of a number that has this remainder.
pub spec fn are_digits(low: Int, high: Int, remainder: Int, prime: Int) -> Bool {
  max(low.abs(), high.abs()) <= 1 << (digit_bits - 1)
    and congruent(low + high * (1 << digit_bits), remainder, prime)
}

proof fn digits_make_number(n: i32, remainder: Int, prime: Int) {
  require -(1 << 27) <= n <= 1 << 27, prime > 0, n == remainder or n == remainder - prime
  claim are_digits(low_of(low_digit(n)), low_of(high_digit(n)), remainder, prime)
}

pub inline fn Factor.of(moduli: Moduli, for_low: Lanes, for_high: Lanes) -> Factor {
  proved require moduli.is_tight(for_low), moduli.is_tight(for_high)
  claim every k in 0..width {
    if for_low[k] == 0 { low_of(result.low[k]) == 0 and low_of(result.high[k]) == 0 }
  }

  claim every k in 0..width {
    are_digits(low_of(result.low[k]), low_of(result.high[k]), for_low[k], moduli.primes[k])
  }

  claim every k in 0..width {
    are_digits(high_of(result.low[k]), high_of(result.high[k]), for_high[k], moduli.primes[k])
  }

  (a, b) = (nearest_to_zero(moduli, for_low), nearest_to_zero(moduli, for_high))
  var low: [Halves; width] = [0; width], high: [Halves; width] = [0; width]
  for k in 0..width { low[k] = pack(low_digit(a[k]), low_digit(b[k])) }
  for k in 0..width { high[k] = pack(high_digit(a[k]), high_digit(b[k])) }
  prove every k in 0..width {
    are_digits(low_of(low[k]), low_of(high[k]), for_low[k], moduli.primes[k])
      and are_digits(high_of(low[k]), high_of(high[k]), for_high[k], moduli.primes[k])
  } by {
    digits_make_number(a[k], for_low[k], moduli.primes[k])
    digits_make_number(b[k], for_high[k], moduli.primes[k])
  }

  Factor { low, high }
}

pub inline fn nearest_to_zero(moduli: Moduli, a: Lanes) -> [i32; width] {
  claim every k in 0..width {
    if a[k] < moduli.primes[k] {
      result[k] == if a[k] > moduli.primes[k] / 2 { a[k] - moduli.primes[k] } else { a[k] }
    }
  }

  var primes = [u32(0); width], nearest = [i32(0); width]
  for k in 0..width { primes[k] = u32.wrap(moduli.primes[k]) }
  for k in 0..width {
    nearest[k] = i32.wrap(if a[k] > primes[k] >> 1 { a[k] -% primes[k] } else { a[k] })
  }

  nearest
}

pub inline fn joined(first: [i32; width], second: [i32; width]) -> Vector {
  claim every k in 0..vector_size {
    result[k] == if k < width { first[k] } else { second[k - width] }
  }

  var both = zeros
  for k in 0..width { both[k] = first[k] }
  for k in 0..width { both[width + k] = second[k] }
  both
}
