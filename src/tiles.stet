// Sums of products of residues, in tiles of four by four, at one instruction for each product.
//
// One factor is *split* into its two digits. The other is given both as itself and times 2^14, so
// the product is the first's halves times those two. The residues here aren't in Montgomery's form.

import ./halves { Factor, Halves, Vector, digit_bits, high_of, low_of, vector_size }
import ./lanes { Lanes, Moduli, Wide, tile, width }

// Four split residues, each within 1.07 * 2^27 of zero.
pub type Splits = [Halves; tile * width]

// Four factors.
pub data Factors { low: [Halves; tile * width], high: [Halves; tile * width] }

pub const zero_splits: Splits = [0; tile * width]
pub const zero_factors = Factors { low: zero_splits, high: zero_splits }

// Four sums, two to a vector. They're the low and the high sums of the first two, and then of the
// others. A high sum counts 2^14 times.
pub type Row = [Vector; 4]
pub type Tile = [Row; tile]

pub const zero_tile: Tile = [[halves.zeros; 4]; tile]

// A product adds less than 2.08 * 2^26 to a sum, and a folded sum is below 4.01 * 2^26.
pub const products_per_fold = 12

// What the tiles need to know about the primes.
pub type Tiling {
  pub readonly moduli: Moduli,
  primes: Vector,
  // The form of 2^14.
  shift: Lanes,
  // 2^14 divided by each prime.
  reciprocals: [F32; vector_size],
  // The digits of 2^30, which is what a 1 in the upper half of a high sum is worth.
  low_of_top: Vector,
  high_of_top: Vector,
}

pub simd fn Tiling.new(moduli: Moduli) -> Tiling {
  var primes = halves.zeros, reciprocals = [F32(0); vector_size]
  for k in 0..vector_size {
    primes[k] = i32(moduli.primes[k % width])
    reciprocals[k] = F32(F64(1 << digit_bits) / F64(primes[k]))
  }

  top = Factor.of(moduli, lanes.zero, moduli.decode(moduli.encode(1 << (digit_bits + 16))))
  Tiling {
    moduli,
    primes,
    shift: moduli.encode(1 << digit_bits),
    reciprocals,
    low_of_top: halves.joined(top.low, top.low),
    high_of_top: halves.joined(top.high, top.high),
  }
}

pub inline fn Tiling.put_factor(self, edit factors: Factors, at: Size, residue: Lanes) {
  require at < tile

  factor = Factor.of(@moduli, residue, @moduli.multiply(residue, @shift))
  for k in 0..width { factors.low[at * width + k] = factor.low[k] }
  for k in 0..width { factors.high[at * width + k] = factor.high[k] }
}

pub inline fn Tiling.put_split(self, edit splits: Splits, at: Size, residue: Lanes) {
  require at < tile

  nearest = halves.nearest_to_zero(@moduli, residue)
  for k in 0..width { splits[at * width + k] = split(nearest[k]) }
}

inline fn split(n: i32) -> Halves { halves.pack(halves.low_digit(n), halves.high_digit(n)) }

// Returns one of the four as a loose residue.
pub inline fn Tiling.residue(self, splits: Splits, at: Size) -> Wide {
  require at < tile

  var loose = [u32(0); width]
  for k in 0..width {
    n = splits[at * width + k]
    loose[k] = u32.wrap(low_of(n) +% (high_of(n) <<% digit_bits) +% @primes[k])
  }

  lanes.widen(loose)
}

// Returns sums that start at these residues.
pub inline fn start_row(splits: Splits) -> Row {
  var row: Row = [halves.zeros; 4]
  for pair in 0..2 {
    for k in 0..vector_size { row[2 * pair][k] = low_of(splits[pair * vector_size + k]) }
    for k in 0..vector_size {
      row[2 * pair + 1][k] = high_of(splits[pair * vector_size + k])
    }
  }

  row
}

// Adds one of the four split residues times each of the factors.
pub inline fn add_multiples(edit row: Row, splits: Splits, at: Size, factors: Factors) {
  require at < tile

  var twice = halves.zeros
  for k in 0..vector_size { twice[k] = splits[at * width + k % width] }
  for pair in 0..2 {
    halves.add_products(edit row[2 * pair], twice, half_of(factors.low, pair))
    halves.add_products(edit row[2 * pair + 1], twice, half_of(factors.high, pair))
  }
}

inline fn half_of(four: [Halves; tile * width], pair: Size) -> Vector {
  require pair < 2

  var two = halves.zeros
  for k in 0..vector_size { two[k] = four[pair * vector_size + k] }
  two
}

// Makes room in the sums without changing their residues.
pub inline fn Tiling.fold(self, edit sums: Tile) {
  for i in 0..tile {
    for pair in 0..2 {
      var low = halves.zeros, high = halves.zeros
      for k in 0..vector_size { low[k] = sums[i][2 * pair][k] & 0xffff }
      for k in 0..vector_size { high[k] = sums[i][2 * pair + 1][k] & 0xffff }
      halves.add_products(edit low, sums[i][2 * pair + 1], @low_of_top)
      halves.add_products(edit high, sums[i][2 * pair + 1], @high_of_top)
      halves.add_products(edit high, sums[i][2 * pair], [4 << 16; vector_size])
      sums[i][2 * pair] = low
      sums[i][2 * pair + 1] = high
    }
  }
}

// Adds `splits[step][i] * factors[step][j]` to each `sums[i][j]`. They have to start folded, and
// they end so.
pub inline fn Tiling.add_products(self, edit sums: Tile, splits: [Splits], factors: [Factors]) {
  require splits.size == factors.size

  for start in 0..splits.size by products_per_fold {
    for step in start..min(start + products_per_fold, splits.size) {
      for i in 0..tile { add_multiples(edit sums[i], splits[step], i, factors[step]) }
    }

    @fold(edit sums)
  }
}

// Adding this to a float below 2^22 rounds it to a whole number, which is then in its low bits.
const rounder = F32(3 << 22)

// A quotient is below 2^18, so a float finds it to within 1 / 32. The remainder is then small
// enough that it doesn't matter if the arithmetic for it wraps.
pub inline fn Tiling.reduce(self, row: Row) -> Splits {
  var splits = zero_splits
  for pair in 0..2 {
    for k in 0..vector_size {
      (low, high) = (row[2 * pair][k], row[2 * pair + 1][k])
      rounded = F32(high +% (low >> digit_bits)).mul_add(@reciprocals[k], rounder)
      quotient = i32.wrap(rounded.bits() -% rounder.bits())
      splits[pair * vector_size + k] = split(low +% (high <<% digit_bits) -% quotient *% @primes[k])
    }
  }

  splits
}
