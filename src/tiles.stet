// Sums of products of residues, in tiles of four by four, at one instruction for each product.
//
// One factor is *split* into its two digits. The other is given both as itself and times 2^14, so
// the product is the first's halves times those two. The residues here aren't in Montgomery's form.

part proofs/tiles

import ./modular { congruent, sizes_multiply }
import ./halves {
  Factor, Halves, Vector, are_digits, dot, is_exact, digit_bits, high_of, low_of, vector_size,
}
import ./lanes { Lanes, Moduli, Wide, tile, width }

// A residue that's within 1.07 * 2^27 of zero, as its two digits.
pub type Split { digits: [Halves; width] }
  claim every k in 0..width { are_within(@digits[k], 1 << (digit_bits - 1)) }

pub type Splits = [Split; tile]

// Four residues and each of them times 2^14, with their low digits apart from their high ones.
pub type Factors { low: [Halves; tile * width], high: [Halves; tile * width] }
  claim every at in 0..tile * width {
    are_within(@low[at], largest_digit) and are_within(@high[at], largest_digit)
  }

pub const zero_splits: Splits = [Split { digits: [0; width] }; tile]
pub const zero_factors = Factors { low: [0; tile * width], high: [0; tile * width] }

// Four sums, two to a vector. They're the low and the high sums of the first two, and then of the
// others. A high sum counts 2^14 times.
pub type Row = [Vector; 4]
pub type Tile = [Row; tile]

pub const zero_tile: Tile = [[halves.zeros; 4]; tile]

// A product adds less than 2.22 * 2^26 to a sum, and a folded sum is below 4.01 * 2^26.
pub const products_per_fold = 12

// The number of products in each of a tile's sums since they were started or folded. It's never
// computed, but whoever adds more has to prove from it that there's room.
pub type Added = ProofOnly<Size>

// A split's high digit is at most this, and its low digit is at most 2^13.
const largest_digit = 8765
const largest_split = largest_digit << digit_bits
const largest_product = ((1 << (digit_bits - 1)) + largest_digit) * largest_digit
const largest_folded = 269_000_000

spec fn are_within(digits: Halves, largest_low: Int) -> Bool {
  Int(low_of(digits)).abs() <= largest_low and Int(high_of(digits)).abs() <= largest_digit
}

// Whether the sums are no larger than folded ones with this many products added.
pub spec fn row_is_within(row: Row, products: Int) -> Bool {
  every v in 0..4 {
    every k in 0..vector_size {
      Int(row[v][k]).abs() <= largest_folded + products * largest_product
    }
  }
}

pub spec fn is_within(sums: Tile, products: Int) -> Bool {
  every i in 0..tile { row_is_within(sums[i], products) }
}

// What the tiles need to know about the primes.
pub type Tiling {
  pub readonly moduli: Moduli,
  primes: Vector,
  // 2^14 divided by each prime.
  reciprocals: [F32; vector_size],
  // The digits of 2^30, which is what a 1 in the upper half of a high sum is worth.
  low_of_top: Vector,
  high_of_top: Vector,
}
  claim every k in 0..vector_size { @primes[k] == @moduli.primes[k % width] }
  claim every k in 0..vector_size {
    is_top(@low_of_top[k], @high_of_top[k], @moduli.primes[k % width])
  }

pub simd fn Tiling.new(moduli: Moduli) -> Tiling {
  claim result.moduli == moduli

  var primes = halves.zeros, reciprocals = [F32(0); vector_size]
  for k in 0..vector_size {
    primes[k] = i32(moduli.primes[k % width])
    reciprocals[k] = F32(F64(1 << digit_bits) / F64(primes[k]))
  }

  worth = moduli.decode(moduli.encode(1 << (digit_bits + 16)))
  top = Factor.of(moduli, lanes.zero, worth)
  prove every k in 0..width { is_top(top.low[k], top.high[k], moduli.primes[k]) }

  Tiling {
    moduli,
    primes,
    reciprocals,
    low_of_top: halves.joined(top.low, top.low),
    high_of_top: halves.joined(top.high, top.high),
  }
}

pub inline fn Tiling.split(self, residue: Lanes) -> Split {
  proved require @moduli.is_tight(residue)

  nearest = halves.nearest_to_zero(@moduli, residue)
  var digits: [Halves; width] = [0; width]
  for k in 0..width { digits[k] = digits_of(nearest[k]) }
  Split { digits }
}

inline fn digits_of(n: i32) -> Halves {
  proved require Int(n).abs() <= largest_split
  claim are_within(result, 1 << (digit_bits - 1))

  halves.pack(halves.low_digit(n), halves.high_digit(n))
}

inline fn value_of(digits: Halves) -> i32 { low_of(digits) +% (high_of(digits) <<% digit_bits) }

pub inline fn Tiling.residue(self, split: Split) -> Wide {
  claim @moduli.is_loose(result)

  var loose = [u32(0); width]
  for k in 0..width {
    value = u32.wrap(value_of(split.digits[k]))
    loose[k] = min(value, value +% 2 *% u32.wrap(@primes[k]))
  }

  lanes.widen(loose)
}

pub inline fn Tiling.splits(self, residues: lanes.Strip) -> Splits {
  proved require every j in 0..tile { @moduli.is_tight(residues[j]) }

  var splits = zero_splits
  for j in 0..tile { splits[j] = @split(residues[j]) }
  splits
}

pub inline fn Tiling.factors(self, splits: Splits) -> Factors {
  var low: [Halves; tile * width] = [0; tile * width]
  var high: [Halves; tile * width] = [0; tile * width]
  for pair in 0..2 {
    plain = halves.joined(splits[2 * pair].digits, splits[2 * pair + 1].digits)
    var values: Vector = [0; vector_size]
    for k in 0..vector_size { values[k] = value_of(plain[k]) }
    shifted = @reduce_pair([0; vector_size], values)
    for k in 0..vector_size {
      low[pair * vector_size + k] = halves.pack(plain[k], shifted[k])
    }

    for k in 0..vector_size {
      high[pair * vector_size + k] = halves.pack(high_of(plain[k]), high_of(shifted[k]))
    }
  }

  Factors { low, high }
}

// Starts the sums at these residues.
pub inline fn start_tile(edit sums: Tile, rows: [Splits]) {
  require rows.size == tile
  claim is_within(sums, 0)

  for i in 0..tile { start_row(edit sums[i], rows[i]) }
}

inline fn start_row(edit row: Row, splits: Splits) {
  claim row_is_within(row, 0)

  for pair in 0..2 {
    both = halves.joined(splits[2 * pair].digits, splits[2 * pair + 1].digits)
    var low: Vector = [0; vector_size], high: Vector = [0; vector_size]
    for k in 0..vector_size { low[k] = low_of(both[k]) }
    for k in 0..vector_size { high[k] = high_of(both[k]) }
    row[2 * pair] = low
    row[2 * pair + 1] = high
  }
}

// Adds the residue times each of the factors.
inline fn add_multiples(edit row: Row, added: Added, split: Split, factors: Factors) {
  proved require added < products_per_fold, row_is_within(row, added)
  claim row_is_within(row, added + 1)
  claim every v in 0..4 {
    every k in 0..vector_size {
      row[v][k] == (old row)[v][k] + dot(split.digits[k % width], factors.for_sum(v, k))
    }
  }

  var twice = halves.zeros
  for k in 0..vector_size { twice[k] = split.digits[k % width] }
  for pair in 0..2 {
    invariant every v in 0..2 * pair {
      every k in 0..vector_size {
        is_exact((old row)[v][k] + dot(split.digits[k % width], factors.for_sum(v, k)), row[v][k])
      }
    }

    halves.add_products(edit row[2 * pair], twice, half_of(factors.low, pair))
    halves.add_products(edit row[2 * pair + 1], twice, half_of(factors.high, pair))
  }

  prove every v in 0..4 {
    every k in 0..vector_size {
      dot(split.digits[k % width], factors.for_sum(v, k)).abs() <= largest_product
    }
  } by {
    product_is_small(split.digits[k % width], factors.for_sum(v, k))
  }
}

inline fn half_of(four: [Halves; tile * width], pair: Size) -> Vector {
  require pair < 2
  claim every k in 0..vector_size { result[k] == four[pair * vector_size + k] }

  var two = halves.zeros
  for k in 0..vector_size { two[k] = four[pair * vector_size + k] }
  two
}

// Makes room in the sums without changing their residues.
pub inline fn Tiling.fold(self, edit sums: Tile, edit added: Added) {
  claim added == 0 and is_within(sums, 0)

  for i in 0..tile { @fold_row(edit sums[i]) }

  added = proof_only(0)
}

inline fn Tiling.fold_row(self, edit row: Row) {
  claim row_is_within(row, 0)

  for pair in 0..2 {
    (low, high) = @folded(row[2 * pair], row[2 * pair + 1])
    row[2 * pair] = low
    row[2 * pair + 1] = high
  }
}

inline fn Tiling.folded(self, low: Vector, high: Vector) -> (Vector, Vector) {
  claim every k in 0..vector_size {
    is_fold_of(result.0[k], result.1[k], low[k], high[k], @moduli.primes[k % width])
  }

  var new_high = lower_halves(high)
  halves.add_products(edit new_high, high, @high_of_top)
  spec partway = new_high
  halves.add_products(edit new_high, low, [4 << 16; vector_size])
  var new_low = lower_halves(low)
  halves.add_products(edit new_low, high, @low_of_top)
  prove every k in 0..vector_size {
    is_fold_of(new_low[k], new_high[k], low[k], high[k], @moduli.primes[k % width])
  } by {
    folds_a_lane(
      low[k],
      high[k],
      @low_of_top[k],
      @high_of_top[k],
      partway[k],
      new_low[k],
      new_high[k],
      @moduli.primes[k % width],
    )
  }

  (new_low, new_high)
}

inline fn lower_halves(sums: Vector) -> Vector {
  claim every k in 0..vector_size { result[k] == sums[k] & 0xffff }

  var lower: Vector = [0; vector_size]
  for k in 0..vector_size { lower[k] = sums[k] & 0xffff }
  lower
}

// Adds `splits[step][i] * factors[step][j]` to each `totals[i][j]`. They have to start folded, and
// they end so.
pub inline fn Tiling.add_products(self, edit totals: Tile, splits: [Splits], factors: [Factors]) {
  require splits.size == factors.size
  proved require is_within(totals, 0)
  claim is_within(totals, 0)

  // These stay in registers only if they're made from a literal, and copied one at a time.
  var sums: Tile = [[[0; vector_size]; 4]; tile]
  copy_tile(edit sums, totals)

  for start in 0..splits.size by products_per_fold {
    var added: Added = proof_only(0)
    for step in start..min(start + products_per_fold, splits.size) {
      // The sums have grown by one product for each step since they were folded.
      invariant added == step - start and is_within(sums, added)

      add_step(edit sums, edit added, splits[step], factors[step])
    }

    @fold(edit sums, edit added)
  }

  copy_tile(edit totals, sums)
}

inline fn copy_tile(edit to: Tile, from: Tile) {
  claim every i in 0..tile {
    every v in 0..4 { to[i][v] == from[i][v] }
  }

  for i in 0..tile {
    for v in 0..4 { to[i][v] = from[i][v] }
  }
}

// Adds one product to each sum.
inline fn add_step(edit sums: Tile, edit added: Added, splits: Splits, factors: Factors) {
  proved require added < products_per_fold, is_within(sums, added)
  claim added == old added + 1 and is_within(sums, added)

  for i in 0..tile { add_multiples(edit sums[i], added, splits[i], factors) }

  added = proof_only(added + 1)
}

// The same for four rows of residues.
pub inline fn Tiling.add_products_to(
  self,
  edit rows: [Splits],
  splits: [Splits],
  factors: [Factors],
) {
  require rows.size == tile, splits.size == factors.size

  var sums: Tile = [[[0; vector_size]; 4]; tile]
  start_tile(edit sums, rows)
  @add_products(edit sums, splits, factors)
  for i in 0..tile { rows[i] = @reduce(sums[i]) }
}

// Adds `rows[i][step] * factors[step][j]` to each `sums[i][j]`, which is four products.
pub inline fn add_tile_product(
  edit sums: Tile,
  edit added: Added,
  rows: [Splits],
  factors: [Factors],
) {
  require rows.size == tile, factors.size == tile
  proved require added + tile <= products_per_fold, is_within(sums, added)
  claim added == old added + tile and is_within(sums, added)

  for step in 0..tile {
    add_step(
      edit sums,
      edit added,
      [rows[0][step], rows[1][step], rows[2][step], rows[3][step]],
      factors[step],
    )
  }
}

// Adding this to a float below 2^22 rounds it to a whole number, which is then in its low bits.
const rounder = F32(3 << 22)

// A quotient is below 2^18, so a float finds it to within 1 / 32. The remainder is then small
// enough that it doesn't matter if the arithmetic for it wraps.
pub inline fn Tiling.reduce(self, row: Row) -> Splits {
  proved require row_is_within(row, products_per_fold)

  (first, second) = (@reduce_pair(row[0], row[1]), @reduce_pair(row[2], row[3]))
  [split_at(first, 0), split_at(first, width), split_at(second, 0), split_at(second, width)]
}

inline fn split_at(both: Vector, from: Size) -> Split {
  require from <= width
  proved require every k in 0..vector_size { are_within(both[k], 1 << (digit_bits - 1)) }

  var digits: [Halves; width] = [0; width]
  for k in 0..width { digits[k] = both[from + k] }
  Split { digits }
}

inline fn Tiling.reduce_pair(self, low: Vector, high: Vector) -> Vector {
  proved require every k in 0..vector_size {
    (Int(high[k]) + (low[k] >> digit_bits)).abs() < 1 << 31
  }

  claim every k in 0..vector_size { are_within(result[k], 1 << (digit_bits - 1)) }

  var remainders = halves.zeros, both = halves.zeros, is_too_large = false
  for k in 0..vector_size {
    rounded = F32(high[k] +% (low[k] >> digit_bits)).mul_add(@reciprocals[k], rounder)
    quotient = i32.wrap(rounded.bits() -% rounder.bits())
    remainders[k] = low[k] +% (high[k] <<% digit_bits) -% quotient *% @primes[k]
  }

  // The prover can't follow a float's rounding this closely, so this is checked as it runs.
  for k in 0..vector_size {
    is_too_large |= u32.wrap(remainders[k] +% largest_split) > 2 * largest_split
  }

  if is_too_large { panic("a float finds each quotient to within 1 / 32") }
  for k in 0..vector_size { both[k] = digits_of(remainders[k]) }
  both
}
