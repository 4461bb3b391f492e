// Sums of products of residues, in tiles of four by four, at one instruction for each product.
//
// One factor is *split* into its two digits. The other is given both as itself and times 2^14, so
// the product is the first's halves times those two. The residues here aren't in Montgomery's form.

import ./halves { Factor, Halves, Vector, digit_bits, high_of, low_of, vector_size }
import ./lanes { Lanes, Moduli, Wide, tile, width }

// A residue that's within 1.07 * 2^27 of zero, as its two digits.
pub type Split = [Halves; width]
pub type Splits = [Split; tile]

// Four residues and each of them times 2^14, with their low digits apart from their high ones.
pub data Factors { low: [Halves; tile * width], high: [Halves; tile * width] }

pub const zero_splits: Splits = [[0; width]; tile]
pub const zero_factors = Factors { low: [0; tile * width], high: [0; tile * width] }

// Four sums, two to a vector. They're the low and the high sums of the first two, and then of the
// others. A high sum counts 2^14 times.
pub type Row = [Vector; 4]
pub type Tile = [Row; tile]

pub const zero_tile: Tile = [[halves.zeros; 4]; tile]

// A product adds less than 2.22 * 2^26 to a sum, and a folded sum is below 4.01 * 2^26.
pub const products_per_fold = 12

// What the tiles need to know about the primes.
pub type Tiling {
  pub readonly moduli: Moduli,
  primes: Vector,
  // 2^14 divided by each prime.
  reciprocals: [F32; vector_size],
  // The digits of 2^30, which is what a 1 in the upper half of a high sum is worth.
  low_of_top: Vector,
  high_of_top: Vector,
}

pub simd fn Tiling.new(moduli: Moduli) -> Tiling {
  var primes = halves.zeros, reciprocals = [F32(0); vector_size]
  for k in 0..vector_size {
    primes[k] = i32(moduli.primes[k % width])
    reciprocals[k] = F32(F64(1 << digit_bits) / F64(primes[k]))
  }

  top = Factor.of(moduli, lanes.zero, moduli.decode(moduli.encode(1 << (digit_bits + 16))))
  Tiling {
    moduli,
    primes,
    reciprocals,
    low_of_top: halves.joined(top.low, top.low),
    high_of_top: halves.joined(top.high, top.high),
  }
}

pub inline fn Tiling.split(self, residue: Lanes) -> Split {
  var digits = halves.nearest_to_zero(@moduli, residue)
  for k in 0..width { digits[k] = digits_of(digits[k]) }
  digits
}

inline fn digits_of(n: i32) -> Halves { halves.pack(halves.low_digit(n), halves.high_digit(n)) }

inline fn value_of(digits: Halves) -> i32 { low_of(digits) +% (high_of(digits) <<% digit_bits) }

// The result is loose.
pub inline fn Tiling.residue(self, split: Split) -> Wide {
  var loose = [u32(0); width]
  for k in 0..width { loose[k] = u32.wrap(value_of(split[k]) +% @primes[k]) }

  lanes.widen(loose)
}

pub inline fn Tiling.splits(self, residues: lanes.Strip) -> Splits {
  var splits: Splits = [[0; width]; tile]
  for j in 0..tile { splits[j] = @split(residues[j]) }
  splits
}

pub inline fn Tiling.factors(self, splits: Splits) -> Factors {
  var factors = Factors { low: [0; tile * width], high: [0; tile * width] }
  for pair in 0..2 {
    plain = halves.joined(splits[2 * pair], splits[2 * pair + 1])
    var values: Vector = [0; vector_size]
    for k in 0..vector_size { values[k] = value_of(plain[k]) }
    shifted = @reduce_pair([0; vector_size], values)
    for k in 0..vector_size {
      factors.low[pair * vector_size + k] = halves.pack(plain[k], shifted[k])
    }

    for k in 0..vector_size {
      factors.high[pair * vector_size + k] = halves.pack(high_of(plain[k]), high_of(shifted[k]))
    }
  }

  factors
}

// Starts the sums at these residues.
pub inline fn start_row(edit row: Row, splits: Splits) {
  for pair in 0..2 {
    both = halves.joined(splits[2 * pair], splits[2 * pair + 1])
    var low: Vector = [0; vector_size], high: Vector = [0; vector_size]
    for k in 0..vector_size { low[k] = low_of(both[k]) }
    for k in 0..vector_size { high[k] = high_of(both[k]) }
    row[2 * pair] = low
    row[2 * pair + 1] = high
  }
}

// Adds the residue times each of the factors.
pub inline fn add_multiples(edit row: Row, split: Split, factors: Factors) {
  var twice = halves.zeros
  for k in 0..vector_size { twice[k] = split[k % width] }
  for pair in 0..2 {
    halves.add_products(edit row[2 * pair], twice, half_of(factors.low, pair))
    halves.add_products(edit row[2 * pair + 1], twice, half_of(factors.high, pair))
  }
}

inline fn half_of(four: [Halves; tile * width], pair: Size) -> Vector {
  require pair < 2

  var two = halves.zeros
  for k in 0..vector_size { two[k] = four[pair * vector_size + k] }
  two
}

// Makes room in the sums without changing their residues.
pub inline fn Tiling.fold(self, edit sums: Tile) {
  for i in 0..tile {
    for pair in 0..2 {
      var high = lower_halves(sums[i][2 * pair + 1])
      halves.add_products(edit high, sums[i][2 * pair + 1], @high_of_top)
      halves.add_products(edit high, sums[i][2 * pair], [4 << 16; vector_size])
      var low = lower_halves(sums[i][2 * pair])
      halves.add_products(edit low, sums[i][2 * pair + 1], @low_of_top)
      sums[i][2 * pair] = low
      sums[i][2 * pair + 1] = high
    }
  }
}

inline fn lower_halves(sums: Vector) -> Vector {
  var lower: Vector = [0; vector_size]
  for k in 0..vector_size { lower[k] = sums[k] & 0xffff }
  lower
}

// Adds `splits[step][i] * factors[step][j]` to each `totals[i][j]`. They have to start folded, and
// they end so.
pub inline fn Tiling.add_products(self, edit totals: Tile, splits: [Splits], factors: [Factors]) {
  require splits.size == factors.size

  // These stay in registers only if they're made from a literal, and copied one at a time.
  var sums: Tile = [[[0; vector_size]; 4]; tile]
  for i in 0..tile {
    for v in 0..4 { sums[i][v] = totals[i][v] }
  }

  for start in 0..splits.size by products_per_fold {
    for step in start..min(start + products_per_fold, splits.size) {
      for i in 0..tile { add_multiples(edit sums[i], splits[step][i], factors[step]) }
    }

    @fold(edit sums)
  }

  for i in 0..tile {
    for v in 0..4 { totals[i][v] = sums[i][v] }
  }
}

// The same for four rows of residues.
pub inline fn Tiling.add_products_to(
  self,
  edit rows: [Splits],
  splits: [Splits],
  factors: [Factors],
) {
  require rows.size == tile, splits.size == factors.size

  var sums: Tile = [[[0; vector_size]; 4]; tile]
  for i in 0..tile { start_row(edit sums[i], rows[i]) }
  @add_products(edit sums, splits, factors)
  for i in 0..tile { rows[i] = @reduce(sums[i]) }
}

// Adds `rows[i][step] * factors[step][j]` to each `sums[i][j]`, which is four products.
pub inline fn add_tile_product(edit sums: Tile, rows: [Splits], factors: [Factors]) {
  require rows.size == tile, factors.size == tile

  for step in 0..tile {
    for i in 0..tile { add_multiples(edit sums[i], rows[i][step], factors[step]) }
  }
}

// Adding this to a float below 2^22 rounds it to a whole number, which is then in its low bits.
const rounder = F32(3 << 22)

// A quotient is below 2^18, so a float finds it to within 1 / 32. The remainder is then small
// enough that it doesn't matter if the arithmetic for it wraps.
pub inline fn Tiling.reduce(self, row: Row) -> Splits {
  var splits = zero_splits
  for pair in 0..2 {
    both = @reduce_pair(row[2 * pair], row[2 * pair + 1])
    for k in 0..width { splits[2 * pair][k] = both[k] }
    for k in 0..width { splits[2 * pair + 1][k] = both[width + k] }
  }

  splits
}

inline fn Tiling.reduce_pair(self, low: Vector, high: Vector) -> Vector {
  var both = halves.zeros
  for k in 0..vector_size {
    rounded = F32(high[k] +% (low[k] >> digit_bits)).mul_add(@reciprocals[k], rounder)
    quotient = i32.wrap(rounded.bits() -% rounder.bits())
    both[k] = digits_of(low[k] +% (high[k] <<% digit_bits) -% quotient *% @primes[k])
  }

  both
}
