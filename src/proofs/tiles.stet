// Why a tile's sums have room for their products, and why folding keeps their residues.

part of tiles

// The factor whose products go to position k of vector v in a row.
spec fn Factors.for_sum(self, v: Int, k: Int) -> Halves {
  require 0 <= v < 4, 0 <= k < vector_size

  if v % 2 == 0 { @low[v / 2 * vector_size + k] } else { @high[v / 2 * vector_size + k] }
}

proof fn product_is_small(split: Halves, factor: Halves) {
  require are_within(split, 1 << (digit_bits - 1)), are_within(factor, largest_digit)
  claim dot(split, factor).abs() <= largest_product
}

// Whether the upper halves are the digits of 2^30, and the lower ones are zero.
spec fn is_top(low: Halves, high: Halves, prime: Int) -> Bool {
  opaque

  low_of(low) == 0 and low_of(high) == 0 and are_digits(high_of(low), high_of(high), 1 << 30, prime)
}

spec fn is_fold_of(new_low: Int, new_high: Int, low: Int, high: Int, prime: Int) -> Bool {
  max(new_low.abs(), new_high.abs()) <= largest_folded
    and have_one_residue(new_low, new_high, low, high, prime)
}

spec fn have_one_residue(new_low: Int, new_high: Int, low: Int, high: Int, prime: Int) -> Bool {
  opaque

  congruent(new_low + new_high * (1 << digit_bits), low + high * (1 << digit_bits), prime)
}

proof fn folds_a_lane(
  low: i32,
  high: i32,
  low_of_top: Halves,
  high_of_top: Halves,
  partway: i32,
  new_low: i32,
  new_high: i32,
  prime: Int,
) {
  require is_top(low_of_top, high_of_top, prime)
  require is_exact((high & 0xffff) + dot(high, high_of_top), partway)
  require is_exact(partway + dot(low, 4 << 16), new_high)
  require is_exact((low & 0xffff) + dot(high, low_of_top), new_low)
  claim is_fold_of(new_low, new_high, low, high, prime)
}
