// Arithmetic modulo several primes at once, one in each lane of a vector.
//
// A residue x is kept in Montgomery's form, as x * 2^32 modulo its prime. Reducing a product then
// takes two multiplications and a shift, and no division. A sum of products is reduced only once.

part proofs/lanes

import ./modular { congruent, is_prime }
import ./primes { Prime, are_prime, prime_bits, prime_limit }

pub const width = 8

pub type Lane = Int where 0 <= it < width

// A residue in each lane, below that lane's prime.
pub type Lanes = [u32; width]

// The same in the width that products have, which saves converting each result for the next step.
// A wide residue is *loose*: it's only known to be below twice its prime.
pub type Wide = [u64; width]

// In each lane, a sum of products that hasn't been reduced.
pub type Sums = [u64; width]

// A whole number in each lane. Arithmetic on them is exact as far as `largest_exact`.
pub type Floats = [F64; width]

pub const largest_exact = 1 << 53

// Adding this to a float below 2^51 rounds it to a whole number, which is then in its low bits.
pub const rounder = F64(3 << 51)

pub inline fn add_multiple(edit sums: Floats, factor: F64, terms: Floats) {
  for k in 0..width { sums[k] = factor.mul_add(terms[k], sums[k]) }
}

// Matrices are worked on in tiles of this many rows and columns, which stay in registers.
pub const tile = 4

// Four entries that are next to each other, in a row or in a column.
pub type Strip = [Lanes; tile]

// A set of lanes, with bit k for lane k.
pub type LaneSet = u8

pub spec fn has_lane(set: LaneSet, k: Lane) -> Bool { (set >> k) & 1 == 1 }

pub const all_lanes: LaneSet = 0xff
pub const zero: Lanes = [0; width]

// A sum starts below 2^60, and is below that again after each `fold`. This many products, each
// below 2^56, can be added to it before it might overflow.
pub const products_per_fold = 240

pub type Moduli {
  pub readonly primes: Wide,
  // -1 / prime, modulo 2^32.
  negated_inverses: Wide,
  // The forms of 1 and of 2^32.
  pub readonly one: Lanes,
  pub readonly radix: Lanes,
}
  claim every k in 0..width {
    is_set_up(@primes[k], @negated_inverses[k], @one[k], @radix[k])
  }

// 1 / 2^32 modulo an odd number. Each reduction multiplies by this.
pub spec fn shrinkage(modulus: Int) -> Int {
  opaque

  ((modulus + 1) / 2).power(32)
}

// Whether two numbers are the same in lane k.
pub spec fn Moduli.agree(self, k: Lane, a: Int, b: Int) -> Bool { congruent(a, b, @primes[k]) }

// What `n` becomes in lane k when it's reduced. That's the number whose form it is.
pub spec fn Moduli.shrunk(self, k: Lane, n: Int) -> Int { n * shrinkage(@primes[k]) }

pub spec fn Moduli.is_tight(self, a: Lanes) -> Bool {
  every k in 0..width { a[k] < @primes[k] }
}

pub spec fn Moduli.is_loose(self, a: Wide) -> Bool {
  every k in 0..width { a[k] < 2 * @primes[k] }
}

pub spec fn Moduli.are_tight(self, xs: [Lanes]) -> Bool {
  every at in 0..xs.size { @is_tight(xs[at]) }
}

pub spec fn Moduli.is_tight_strip(self, strip: Strip) -> Bool {
  every j in 0..tile { @is_tight(strip[j]) }
}

pub spec fn Moduli.are_loose(self, xs: [Wide]) -> Bool {
  every at in 0..xs.size { @is_loose(xs[at]) }
}

pub spec fn Moduli.is_within(self, multiple: Int, a: Wide) -> Bool {
  every k in 0..width { a[k] <= multiple * @primes[k] }
}

// Whether one reduction makes the sums loose.
pub spec fn Moduli.is_folded(self, sums: Sums) -> Bool {
  every k in 0..width { sums[k] < @primes[k] * (1 << 32) }
}

// Whether the sums are no larger than folded ones with this many products added.
pub spec fn has_at_most(products: Int, sums: Sums) -> Bool {
  every k in 0..width { sums[k] < (16 + products) * (1 << 56) }
}

pub spec fn has_at_most_loose(products: Int, sums: Sums) -> Bool {
  every k in 0..width { sums[k] <= products * (1 << 58) }
}

pub spec fn Moduli.is_for(self, batch: [Prime]) -> Bool {
  batch.size > 0 and every k in 0..width {
    @primes[k] == batch[if k < batch.size { k } else { 0 }]
  }
}

// Lanes that are left over repeat the first prime, and so do just what its lane does.
pub fn Moduli.new(batch: [Prime]) -> Moduli {
  require 1 <= batch.size <= width
  proved require are_prime(batch)
  claim result.is_for(batch)

  var primes: Wide = [0; width], negated_inverses: Wide = [0; width], one = zero, radix = zero
  for k in 0..width {
    prime = batch[if k < batch.size { k } else { 0 }]
    of_one = (1 << 32) % prime
    primes[k] = u64(prime)
    negated_inverses[k] = negated_inverse(u32(prime))
    one[k] = u32(of_one)
    radix[k] = u32(of_one * of_one % prime)
  }

  Moduli { primes, negated_inverses, one, radix }
}

// A batch's primes all differ, and its spare lanes repeat the first. So lane 1 has the same prime
// as lane 0 just when it's spare.
pub fn Moduli.has_one_prime(self) -> Bool { @primes[1] == @primes[0] }

// Newton's method. An odd number is its own inverse to 3 bits, and each step doubles that.
fn negated_inverse(odd: u32) -> u32 {
  proved require odd % 2 == 1
  claim congruent(odd * result, -1, 1 << 32)

  var inverse = odd
  spec var known = 4
  for step in 0..4 {
    invariant known == [4, 1 << 4, 1 << 8, 1 << 16, 1 << 32][step]

    proof newton_step(odd, inverse, known)
    inverse = inverse *% (2 -% odd *% inverse)
    spec known *= known
  }

  0 -% inverse
}

pub inline fn widen(a: Lanes) -> Wide {
  claim every k in 0..width { result[k] == a[k] }

  var wide: Wide = [0; width]
  for k in 0..width { wide[k] = a[k] }
  wide
}

inline fn low_half(n: u64) -> u64 { u64(u32.wrap(n)) }

pub inline fn product(a: Wide, b: Wide) -> Sums {
  claim every k in 0..width { result[k] == a[k] % (1 << 32) * (b[k] % (1 << 32)) }

  var sums: Sums = [0; width]
  for k in 0..width { sums[k] = low_half(a[k]) * low_half(b[k]) }
  sums
}

pub inline fn add_wide_product(edit sums: Sums, a: Wide, b: Wide) {
  proved require every k in 0..width {
    a[k] < 1 << 29 and b[k] < 1 << 29 and sums[k] <= (1 << 64) - (1 << 58)
  }

  claim every k in 0..width {
    sums[k] == (old sums)[k] + a[k] * b[k] and sums[k] < (old sums)[k] + (1 << 58)
  }

  for k in 0..width { sums[k] = sums[k] +% low_half(a[k]) * low_half(b[k]) }
}

// Montgomery's reduction, which divides by 2^32 modulo the prime. The result is below
// `sums / 2^32 + prime`, so it's loose if the sums are below `prime * 2^32`.
pub inline fn Moduli.shrink(self, sums: Sums) -> Wide {
  proved require @is_folded(sums)
  claim @is_loose(result)
  claim every k in 0..width { @agree(k, result[k], @shrunk(k, sums[k])) }

  var shrunk = copy sums
  multiples = product(sums, @negated_inverses)
  for k in 0..width {
    shrunk[k] = shrunk[k] +% low_half(multiples[k]) * low_half(@primes[k])
  }

  for k in 0..width { shrunk[k] >>= 32 }
  prove every k in 0..width {
    shrunk[k] < 2 * @primes[k] and @agree(k, shrunk[k], @shrunk(k, sums[k]))
  } by {
    reduces_a_lane(self, k, sums[k], multiples[k], shrunk[k])
  }

  shrunk
}

// Returns a loose product, if both factors are below four times the prime.
pub inline fn Moduli.times(self, a: Wide, b: Wide) -> Wide {
  proved require @is_within(4, a) and @is_within(4, b)
  claim @is_loose(result)
  claim every k in 0..width { @agree(k, result[k], @shrunk(k, a[k] * b[k])) }

  @shrink(product(a, b))
}

// Returns `a * b + c * d`, for loose residues.
pub inline fn Moduli.combine(self, a: Wide, b: Wide, c: Wide, d: Wide) -> Wide {
  proved require @is_within(2, a) and @is_within(2, b) and @is_within(2, c) and @is_within(2, d)
  claim @is_loose(result)
  claim every k in 0..width { @agree(k, result[k], @shrunk(k, a[k] * b[k] + c[k] * d[k])) }

  var sums = product(a, b)
  add_wide_product(edit sums, c, d)
  @shrink(sums)
}

pub inline fn Moduli.finds_loose(self, xs: [Wide]) -> Bool {
  claim if result { @are_loose(xs) }

  // The top bit is set by a residue that's too large. That's quicker than finding the largest.
  var excess: Wide = [0; width]
  for at, x in xs {
    invariant every done in 0..at {
      every k in 0..width { excess[k] >= 1 << 63 or xs[done][k] < 2 * @primes[k] }
    }

    for k in 0..width {
      excess[k] = with_excess(excess[k], x[k], 2 *% @primes[k] -% 1)
    }
  }

  every k in 0..width { excess[k] < 1 << 63 }
}

inline fn with_excess(excess: u64, n: u64, limit: u64) -> u64 {
  claim if limit < 1 << 63 { (result >= 1 << 63) == (excess >= 1 << 63 or n > limit) }

  excess | n | (limit -% n)
}

// Takes a loose residue below its prime.
pub inline fn Moduli.tighten(self, a: Wide) -> Lanes {
  proved require @is_loose(a)
  claim @is_tight(result)
  claim every k in 0..width { @agree(k, result[k], a[k]) }

  var tight = zero
  for k in 0..width { tight[k] = u32.wrap(min(a[k], a[k] -% @primes[k])) }
  tight
}

// Returns a sum that reduces to `a`, for products to be added to.
pub inline fn start_sum(a: Lanes) -> Sums {
  claim every k in 0..width { result[k] == a[k] * (1 << 32) }

  var sums: Sums = [0; width]
  for k in 0..width { sums[k] = u64(a[k]) << 32 }
  sums
}

// The caller has to `fold` at least once in every `products_per_fold` calls.
pub inline fn add_product(edit sums: Sums, a: Lanes, b: Lanes) {
  proved require every k in 0..width {
    a[k] < prime_limit and b[k] < prime_limit and sums[k] <= (1 << 64) - (1 << 56)
  }

  claim every k in 0..width {
    sums[k] == (old sums)[k] + a[k] * b[k] and sums[k] < (old sums)[k] + (1 << 56)
  }

  for k in 0..width { sums[k] = sums[k] +% u64(a[k]) * u64(b[k]) }
}

// Makes room in a sum without changing its residue.
pub inline fn Moduli.fold(self, edit sums: Sums) {
  claim @is_folded(sums)
  claim every k in 0..width { @agree(k, sums[k], (old sums)[k]) }

  for k in 0..width {
    sums[k] = u64(u32(sums[k] >> 32)) * u64(@one[k]) + u64(u32.wrap(sums[k]))
  }
}

// Reduces sums of any size to loose residues.
pub inline fn Moduli.loosen(self, sums: Sums) -> Wide {
  claim @is_loose(result)
  claim every k in 0..width { @agree(k, result[k], @shrunk(k, sums[k])) }

  var folded = copy sums
  @fold(edit folded)
  @shrink(folded)
}

// The sums have to be just folded, or else of no more than 8 products.
pub inline fn Moduli.reduce(self, sums: Sums) -> Lanes {
  proved require @is_folded(sums)
  claim @is_tight(result)
  claim every k in 0..width { @agree(k, result[k], @shrunk(k, sums[k])) }

  @tighten(@shrink(sums))
}

pub inline fn Moduli.multiply(self, a: Lanes, b: Lanes) -> Lanes {
  proved require @is_tight(b)
  claim @is_tight(result)
  claim every k in 0..width { @agree(k, result[k], @shrunk(k, a[k] * b[k])) }

  @reduce(product(widen(a), widen(b)))
}

pub inline fn Moduli.add(self, a: Lanes, b: Lanes) -> Lanes {
  proved require @is_tight(a) and @is_tight(b)
  claim @is_tight(result)
  claim every k in 0..width { @agree(k, result[k], a[k] + b[k]) }

  var total: Wide = [0; width]
  for k in 0..width { total[k] = u64(a[k]) + u64(b[k]) }
  @tighten(total)
}

// The second term may be twice the prime.
pub inline fn Moduli.loose_sum(self, a: Wide, b: Wide) -> Wide {
  proved require @is_loose(a) and @is_within(2, b)
  claim @is_loose(result)
  claim every k in 0..width { @agree(k, result[k], a[k] + b[k]) }

  var total: Wide = [0; width]
  for k in 0..width {
    total[k] = min(a[k] +% b[k], a[k] +% b[k] -% (@primes[k] +% @primes[k]))
  }

  total
}

// The result may be twice the prime, which is still small enough for a factor.
pub inline fn Moduli.minus(self, a: Wide) -> Wide {
  proved require @is_within(2, a)
  claim @is_within(2, result)
  claim every k in 0..width { @agree(k, result[k], -a[k]) }

  var negated: Wide = [0; width]
  for k in 0..width { negated[k] = @primes[k] +% @primes[k] -% a[k] }
  negated
}

pub inline fn Moduli.negate(self, a: Lanes) -> Lanes {
  proved require @is_tight(a)
  claim @is_tight(result)
  claim every k in 0..width { @agree(k, result[k], -a[k]) }

  var negated: Wide = [0; width]
  for k in 0..width { negated[k] = @primes[k] -% u64(a[k]) }
  @tighten(negated)
}

// Raises each lane to the power `prime - 2`, which by Fermat's little theorem inverts it. A lane
// that's zero stays zero.
pub simd fn Moduli.invert(self, a: Lanes) -> Lanes {
  proved require @is_tight(a)
  claim @is_tight(result)
  claim every k in 0..width {
    a[k] == 0 or @agree(k, @shrunk(k, a[k]) * @shrunk(k, result[k]), 1)
  }

  one = widen(@one)
  var inverse = copy one, square = widen(a), exponents = copy @primes
  for k in 0..width { exponents[k] = exponents[k] -% 2 }
  for bit in 0..prime_bits {
    invariant every k in 0..width { exponents[k] < 1 << (prime_bits - bit) }
    invariant every k in 0..width {
      raised_to(self, k, inverse[k], square[k], exponents[k])
        == raised_to(self, k, @one[k], a[k], @primes[k] - 2)
    }

    factor = where_odd(exponents, square, one)
    (inverse, square) = @raise_further(inverse, square, factor, proof_only(exponents))
    for k in 0..width { exponents[k] >>= 1 }
  }

  tight = @tighten(inverse)
  prove every k in 0..width {
    a[k] == 0 or @agree(k, @shrunk(k, a[k]) * @shrunk(k, tight[k]), 1)
  } by {
    // Every bit of the exponent has been used up.
    prove exponents[k] == 0
    inverts_a_lane(self, k, a[k], inverse[k], square[k], tight[k])
  }

  tight
}

pub simd fn Moduli.power(self, a: Lanes, exponent: Size) -> Lanes {
  proved require @is_tight(a)
  claim @is_tight(result)
  claim every k in 0..width {
    @agree(k, @shrunk(k, result[k]), @shrunk(k, a[k]).power(exponent))
  }

  one = widen(@one)
  var raised = copy one, square = widen(a), left = u64(exponent)
  while left > 0 {
    factor = where_odd([left; width], square, one)
    (raised, square) = @raise_further(raised, square, factor, proof_only([left; width]))
    left /= 2
  }

  tight = @tighten(raised)
  prove every k in 0..width {
    @agree(k, @shrunk(k, tight[k]), @shrunk(k, a[k]).power(exponent))
  } by {
    raises_a_lane(self, k, a[k], exponent, raised[k], square[k], tight[k])
  }

  tight
}

inline fn where_odd(numbers: Wide, if_odd: Wide, if_even: Wide) -> Wide {
  claim every k in 0..width {
    result[k] == if numbers[k] % 2 == 1 { if_odd[k] } else { if_even[k] }
  }

  var chosen: Wide = [0; width]
  for k in 0..width {
    chosen[k] = if numbers[k] & 1 == 1 { if_odd[k] } else { if_even[k] }
  }

  chosen
}

// Uses up the lowest bit of what's left of each exponent.
inline fn Moduli.raise_further(
  self,
  raised: Wide,
  square: Wide,
  factor: Wide,
  left: ProofOnly<Wide>,
) -> (Wide, Wide) {
  proved require @is_loose(raised)
    and @is_loose(square)
    and (every k in 0..width {
      factor[k] == if left[k] % 2 == 1 { square[k] } else { @one[k] }
    })

  claim @is_loose(result.0) and @is_loose(result.1)
  claim every k in 0..width {
    raised_to(self, k, result.0[k], result.1[k], left[k] / 2)
      == raised_to(self, k, raised[k], square[k], left[k])
  }

  (next_square, next) = (@times(square, square), @times(raised, factor))
  prove every k in 0..width {
    raised_to(self, k, next[k], next_square[k], left[k] / 2)
      == raised_to(self, k, raised[k], square[k], left[k])
  } by {
    squaring_keeps_lane(self, k, raised[k], square[k], factor[k], left[k], next[k], next_square[k])
  }

  (next, next_square)
}

// Returns the form of `n` in every lane.
pub inline fn Moduli.encode(self, n: u32) -> Lanes {
  claim @is_tight(result)
  claim every k in 0..width { @agree(k, @shrunk(k, result[k]), n) }

  form = @multiply([n; width], @radix)
  prove every k in 0..width { @agree(k, @shrunk(k, form[k]), n) } by { constants(self, k) }
  form
}

// Returns the ordinary remainders that `a` is the form of.
pub inline fn Moduli.decode(self, a: Lanes) -> Lanes {
  claim @is_tight(result)
  claim every k in 0..width { @agree(k, result[k], @shrunk(k, a[k])) }

  @multiply(a, [1; width])
}

pub inline fn nonzero_lanes(a: Lanes) -> LaneSet {
  claim every k in 0..width { has_lane(result, k) == (a[k] != 0) }

  var lanes: LaneSet = 0
  for k in 0..width {
    lanes |= if a[k] != 0 { u8(1) << k } else { 0 }
  }

  lanes
}

// The same for loose residues, in which the prime is zero too.
pub inline fn Moduli.nonzero_lanes(self, a: Wide) -> LaneSet {
  claim every k in 0..width { has_lane(result, k) == (a[k] != 0 and a[k] != @primes[k]) }

  var tight = zero
  for k in 0..width { tight[k] = u32(a[k] != 0 and a[k] != @primes[k]) }
  nonzero_lanes(tight)
}

// The sum of the first `count` products in lane k.
pub spec fn exact_dot(xs: [Lanes], ys: [Lanes], k: Lane, count: Int) -> Int {
  require count <= min(xs.size, ys.size)
  decreases max(count, 0)

  if count <= 0 {
    0
  } else {
    exact_dot(xs, ys, k, count - 1) + xs[count - 1][k] * ys[count - 1][k]
  }
}

pub inline fn Moduli.dot(self, xs: [Lanes], ys: [Lanes]) -> Lanes {
  require xs.size == ys.size
  proved require @are_tight(xs), @are_tight(ys)
  claim @is_tight(result)
  claim every k in 0..width {
    @agree(k, result[k], @shrunk(k, exact_dot(xs, ys, k, xs.size)))
  }

  var sums: Sums = [0; width]
  for start in 0..xs.size by products_per_fold {
    // Each run of products starts with room for all of them.
    invariant @is_folded(sums)

    for at in start..min(start + products_per_fold, xs.size) {
      invariant has_at_most(at - start, sums)
      invariant every k in 0..width { @agree(k, sums[k], exact_dot(xs, ys, k, at)) }

      add_product(edit sums, xs[at], ys[at])
    }

    @fold(edit sums)
  }

  @reduce(sums)
}

// A sum has room for this many products of loose residues.
pub const most_loose_products = 63

pub inline fn Moduli.loose_dot(self, xs: [Wide], ys: [Wide]) -> Wide {
  require xs.size == ys.size, xs.size <= most_loose_products
  proved require @are_loose(xs), @are_loose(ys)
  claim @is_loose(result)

  // The newest of the terms is usually the first, so it's added last.
  var sums: Sums = [0; width]
  for at in reverse 0..xs.size {
    invariant has_at_most_loose(xs.size - at, sums)

    add_wide_product(edit sums, xs[at], ys[at])
  }

  @loosen(sums)
}
