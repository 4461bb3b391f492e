// Arithmetic modulo several primes at once, one in each lane of a vector.
//
// A residue x is kept in Montgomery's form, as x * 2^32 modulo its prime. Reducing a product then
// takes two multiplications and a shift, and no division. A sum of products is reduced only once.

import ./primes { Prime, prime_bits }

pub const width = 8

// A residue in each lane, below that lane's prime.
pub type Lanes = [u32; width]

// The same in the width that products have, which saves converting each result for the next step.
// A wide residue is *loose*: it's only known to be below twice its prime.
pub type Wide = [u64; width]

// In each lane, a sum of products that hasn't been reduced.
pub type Sums = [u64; width]

// A whole number in each lane. Arithmetic on them is exact as far as 2^53.
pub type Floats = [F64; width]

// Adding this to a float below 2^51 rounds it to a whole number, which is then in its low bits.
pub const rounder = F64(3 << 51)

pub inline fn add_multiple(edit sums: Floats, factor: F64, terms: Floats) {
  for k in 0..width { sums[k] = factor.mul_add(terms[k], sums[k]) }
}

// Matrices are worked on in tiles of this many rows and columns, which stay in registers.
pub const tile = 4

// Four entries that are next to each other, in a row or in a column.
pub type Strip = [Lanes; tile]

// A set of lanes, with bit k for lane k.
pub type LaneSet = u8

pub const all_lanes: LaneSet = 0xff
pub const zero: Lanes = [0; width]

// A sum starts below 2^60, and is below that again after each `fold`. This many products, each
// below 2^56, can be added to it before it might overflow.
pub const products_per_fold = 240

pub type Moduli {
  pub readonly primes: Wide,
  // -1 / prime, modulo 2^32.
  negated_inverses: Wide,
  // The forms of 1 and of 2^32.
  pub readonly one: Lanes,
  pub readonly radix: Lanes,
}

// Lanes that are left over repeat the first prime, and so do just what its lane does.
pub fn Moduli.new(batch: [Prime]) -> Moduli {
  require 1 <= batch.size <= width

  var moduli = Moduli { primes: [0; width], negated_inverses: [0; width], one: zero, radix: zero }
  for k in 0..width {
    prime = batch[if k < batch.size { k } else { 0 }]
    one = (1 << 32) % prime
    moduli.primes[k] = u64(prime)
    moduli.negated_inverses[k] = negated_inverse(u32(prime))
    moduli.one[k] = u32(one)
    moduli.radix[k] = u32(one * one % prime)
  }

  moduli
}

// Newton's method. An odd number is its own inverse to 3 bits, and each step doubles that.
fn negated_inverse(odd: u32) -> u32 {
  var inverse = odd
  for _ in 0..4 { inverse = inverse *% (2 -% odd *% inverse) }
  0 -% inverse
}

pub inline fn widen(a: Lanes) -> Wide {
  var wide: Wide = [0; width]
  for k in 0..width { wide[k] = a[k] }
  wide
}

inline fn low_half(n: u64) -> u64 { u64(u32.wrap(n)) }

pub inline fn product(a: Wide, b: Wide) -> Sums {
  var sums: Sums = [0; width]
  for k in 0..width { sums[k] = low_half(a[k]) * low_half(b[k]) }
  sums
}

pub inline fn add_wide_product(edit sums: Sums, a: Wide, b: Wide) {
  for k in 0..width { sums[k] = sums[k] +% low_half(a[k]) * low_half(b[k]) }
}

// Montgomery's reduction, which divides by 2^32 modulo the prime. The result is below
// `sums / 2^32 + prime`, so it's loose if the sums are below `prime * 2^32`.
pub inline fn Moduli.shrink(self, sums: Sums) -> Wide {
  var shrunk = copy sums
  add_wide_product(edit shrunk, product(sums, @negated_inverses), @primes)
  for k in 0..width { shrunk[k] >>= 32 }
  shrunk
}

// Returns a loose product, if both factors are below four times the prime.
pub inline fn Moduli.times(self, a: Wide, b: Wide) -> Wide { @shrink(product(a, b)) }

// Returns `a * b + c * d`, for loose residues.
pub inline fn Moduli.combine(self, a: Wide, b: Wide, c: Wide, d: Wide) -> Wide {
  var sums = product(a, b)
  add_wide_product(edit sums, c, d)
  @shrink(sums)
}

// Takes a loose residue below its prime.
pub inline fn Moduli.tighten(self, a: Wide) -> Lanes {
  var tight = zero
  for k in 0..width { tight[k] = u32.wrap(min(a[k], a[k] -% @primes[k])) }
  tight
}

// Returns a sum that reduces to `a`, for products to be added to.
pub inline fn start_sum(a: Lanes) -> Sums {
  var sums: Sums = [0; width]
  for k in 0..width { sums[k] = u64(a[k]) << 32 }
  sums
}

// The caller has to `fold` at least once in every `products_per_fold` calls.
pub inline fn add_product(edit sums: Sums, a: Lanes, b: Lanes) {
  for k in 0..width { sums[k] = sums[k] +% u64(a[k]) * u64(b[k]) }
}

// Makes room in a sum without changing its residue.
pub inline fn Moduli.fold(self, edit sums: Sums) {
  for k in 0..width {
    sums[k] = u64(u32(sums[k] >> 32)) * u64(@one[k]) + u64(u32.wrap(sums[k]))
  }
}

// Reduces sums of any size to loose residues.
pub inline fn Moduli.loosen(self, sums: Sums) -> Wide {
  var folded = copy sums
  @fold(edit folded)
  @shrink(folded)
}

// The sums have to be just folded, or else of no more than 8 products.
pub inline fn Moduli.reduce(self, sums: Sums) -> Lanes { @tighten(@shrink(sums)) }

pub inline fn Moduli.multiply(self, a: Lanes, b: Lanes) -> Lanes {
  @reduce(product(widen(a), widen(b)))
}

pub inline fn Moduli.add(self, a: Lanes, b: Lanes) -> Lanes {
  var total: Wide = [0; width]
  for k in 0..width { total[k] = u64(a[k]) + u64(b[k]) }
  @tighten(total)
}

// The second term may be twice the prime.
pub inline fn Moduli.loose_sum(self, a: Wide, b: Wide) -> Wide {
  var total: Wide = [0; width]
  for k in 0..width {
    total[k] = min(a[k] +% b[k], a[k] +% b[k] -% (@primes[k] +% @primes[k]))
  }

  total
}

// The result may be twice the prime, which is still small enough for a factor.
pub inline fn Moduli.minus(self, a: Wide) -> Wide {
  var negated: Wide = [0; width]
  for k in 0..width { negated[k] = @primes[k] +% @primes[k] -% a[k] }
  negated
}

pub inline fn Moduli.negate(self, a: Lanes) -> Lanes {
  var negated: Wide = [0; width]
  for k in 0..width { negated[k] = @primes[k] -% u64(a[k]) }
  @tighten(negated)
}

// Raises each lane to the power `prime - 2`, which by Fermat's little theorem inverts it. A lane
// that's zero stays zero.
pub simd fn Moduli.invert(self, a: Lanes) -> Lanes {
  one = widen(@one)
  var inverse = copy one, square = widen(a), exponents = copy @primes
  for k in 0..width { exponents[k] = exponents[k] -% 2 }
  for _ in 0..prime_bits {
    var factor: Wide = [0; width]
    for k in 0..width {
      factor[k] = if exponents[k] & 1 == 1 { square[k] } else { one[k] }
    }

    for k in 0..width { exponents[k] >>= 1 }

    square = @times(square, square)
    inverse = @times(inverse, factor)
  }

  @tighten(inverse)
}

pub simd fn Moduli.power(self, a: Lanes, exponent: Size) -> Lanes {
  var raised = widen(@one), square = widen(a)
  for bit in 0..u64(exponent).bit_width() {
    if (exponent >> bit) & 1 == 1 { raised = @times(raised, square) }
    square = @times(square, square)
  }

  @tighten(raised)
}

// Returns the form of `n` in every lane.
pub inline fn Moduli.encode(self, n: u32) -> Lanes { @multiply([n; width], @radix) }

// Returns the ordinary remainders that `a` is the form of.
pub inline fn Moduli.decode(self, a: Lanes) -> Lanes { @multiply(a, [1; width]) }

pub inline fn nonzero_lanes(a: Lanes) -> LaneSet {
  var lanes: LaneSet = 0
  for k in 0..width {
    lanes |= if a[k] != 0 { u8(1) << k } else { 0 }
  }

  lanes
}

// Returns the sum of `count` products, each of the pair that `factors` gives for its position.
pub inline fn Moduli.sum_of_products(
  self,
  count: Size,
  factors: fn(Size) -> (Lanes, Lanes),
) -> Lanes {
  var sums: Sums = [0; width]
  for start in 0..count by products_per_fold {
    for at in start..min(start + products_per_fold, count) {
      (a, b) = factors(at)
      add_product(edit sums, a, b)
    }

    @fold(edit sums)
  }

  @reduce(sums)
}

pub inline fn Moduli.dot(self, xs: [Lanes], ys: [Lanes]) -> Lanes {
  require xs.size == ys.size

  @sum_of_products(xs.size, at => (xs[at], ys[at]))
}

// A sum has room for this many products of loose residues.
const most_loose_products = 63

pub inline fn Moduli.loose_dot(self, xs: [Wide], ys: [Wide]) -> Wide {
  require xs.size == ys.size, xs.size <= most_loose_products

  // The newest of the terms is usually the first, so it's added last.
  var sums: Sums = [0; width]
  for at in reverse 0..xs.size { add_wide_product(edit sums, xs[at], ys[at]) }
  @loosen(sums)
}
