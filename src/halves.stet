// Numbers that are kept as two 16-bit halves. A processor multiplies both halves by those of
// another number, and adds both products to a sum, in one instruction. That's the cheapest
// multiplication that it has.

import ./lanes { Lanes, Moduli, width }

// Two signed halves.
pub type Halves = i32

pub inline fn pack(low: i32, high: i32) -> Halves { (high <<% 16) | (low & 0xffff) }

pub inline fn low_of(n: Halves) -> i32 { i32(i16.wrap(n)) }
pub inline fn high_of(n: Halves) -> i32 { n >> 16 }

// A vector has room for two sets of lanes.
pub const vector_size = 2 * width

pub type Vector = [i32; vector_size]

pub const zeros: Vector = [0; vector_size]

// The caller has to keep the sums within 32 bits.
pub inline fn add_products(edit sums: Vector, a: Vector, b: Vector) {
  for k in 0..vector_size {
    sums[k] = sums[k] +% (low_of(a[k]) * low_of(b[k]) +% high_of(a[k]) * high_of(b[k]))
  }
}

// A residue is too long for a half, so it's cut into two digits of this many bits.
pub const digit_bits = 14

// If a number is within 2^27 of zero, both of its digits are within 2^13.
pub inline fn high_digit(n: i32) -> i32 { (n +% (1 << (digit_bits - 1))) >> digit_bits }
pub inline fn low_digit(n: i32) -> i32 { n -% (high_digit(n) <<% digit_bits) }

// What the two halves of another number are to be multiplied by. The products with the residues'
// low digits go to one sum, and those with their high digits to another.
pub data Factor { low: [Halves; width], high: [Halves; width] }

pub inline fn Factor.of(moduli: Moduli, for_low: Lanes, for_high: Lanes) -> Factor {
  (a, b) = (nearest_to_zero(moduli, for_low), nearest_to_zero(moduli, for_high))
  var low: [Halves; width] = [0; width], high: [Halves; width] = [0; width]
  for k in 0..width { low[k] = pack(low_digit(a[k]), low_digit(b[k])) }
  for k in 0..width { high[k] = pack(high_digit(a[k]), high_digit(b[k])) }
  Factor { low, high }
}

pub inline fn nearest_to_zero(moduli: Moduli, a: Lanes) -> [i32; width] {
  var primes = [u32(0); width], nearest = [i32(0); width]
  for k in 0..width { primes[k] = u32.wrap(moduli.primes[k]) }
  for k in 0..width {
    nearest[k] = i32.wrap(if a[k] > primes[k] >> 1 { a[k] -% primes[k] } else { a[k] })
  }

  nearest
}

pub inline fn joined(first: [i32; width], second: [i32; width]) -> Vector {
  var both = zeros
  for k in 0..width { both[k] = first[k] }
  for k in 0..width { both[width + k] = second[k] }
  both
}
