// Why the vector loops and Karatsuba's method both give each coefficient of a product.

part of convolution

spec fn padded_term(padded: Padded, n: Int) -> Int {
  if 0 <= n < block_size { padded[width + n] } else { 0 }
}

spec fn has_zero_ends(padded: Padded) -> Bool {
  every k in 0..padded.size { width <= k < width + block_size or padded[k] == 0 }
}

spec fn pads(padded: Padded, block: Block) -> Bool {
  has_zero_ends(padded) and every k in 0..block_size { padded[width + k] == block[k] }
}

spec fn product_at(product: Product, n: Int) -> Int {
  if 0 <= n < 2 * block_size { product[n / width][n % width] } else { 0 }
}

// What the terms at `shift` in the first `count` vectors of `a` add to coefficient n.
spec fn of_shift(a: Block, b: Padded, n: Int, shift: Int, count: Int) -> Int {
  require 0 <= shift < width, 0 <= count <= vectors
  decreases count

  if count == 0 { return 0 }
  at = (count - 1) * width + shift
  of_shift(a, b, n, shift, count - 1) + a[at] * padded_term(b, n - at)
}

spec fn of_shifts(a: Block, b: Padded, n: Int, shifts: Int) -> Int {
  require 0 <= shifts <= width
  decreases shifts

  if shifts == 0 { return 0 }
  of_shifts(a, b, n, shifts - 1) + of_shift(a, b, n, shifts - 1, vectors)
}

spec fn has_shifts(product: Product, a: Block, b: Padded, shifts: Int) -> Bool {
  require 0 <= shifts <= width

  every w in 0..2 * vectors {
    every k in 0..width {
      wraps_to(of_shifts(a, b, w * width + k, shifts), product[w][k])
    }
  }
}

// What the first `shifts` terms in each of `count` vectors add, starting at term `from` of `a`.
spec fn of_vectors(a: [Block], b: [Block], n: Int, from: Int, shifts: Int, count: Int) -> Int {
  decreases max(count, 0)

  if count <= 0 { return 0 }
  start = from + (count - 1) * width
  of_vectors(a, b, n, from, shifts, count - 1)
    + partial(a, b, n, start + shifts)
    - partial(a, b, n, start)
}

proof fn shift_adds_its_terms(
  a: [Block],
  i: Int,
  b: Block,
  padded: Padded,
  n: Int,
  shift: Int,
  count: Int,
) {
  require 0 <= i < a.size, pads(padded, b), 0 <= shift < width, 0 <= count <= vectors
  decreases count
  claim of_vectors(a, [b], n, i * block_size, shift + 1, count)
    == of_vectors(a, [b], n, i * block_size, shift, count)
      + of_shift(a[i], padded, n - i * block_size, shift, count)

  if count == 0 { return }
  shift_adds_its_terms(a, i, b, padded, n, shift, count - 1)
}

proof fn shifts_add_their_terms(a: [Block], i: Int, b: Block, padded: Padded, n: Int, shifts: Int) {
  require 0 <= i < a.size, pads(padded, b), 0 <= shifts <= width
  decreases shifts
  claim of_shifts(a[i], padded, n - i * block_size, shifts)
    == of_vectors(a, [b], n, i * block_size, shifts, vectors)

  if shifts == 0 {} else {
    shifts_add_their_terms(a, i, b, padded, n, shifts - 1)
    shift_adds_its_terms(a, i, b, padded, n, shifts - 1, vectors)
  }
}

proof fn block_adds_its_terms(
  a: [Block],
  i: Int,
  b: Block,
  padded: Padded,
  product: Product,
  n: Int,
) {
  require 0 <= i < a.size, pads(padded, b), has_shifts(product, a[i], padded, width)
  claim wraps_to(
    partial(a, [b], n, (i + 1) * block_size) - partial(a, [b], n, i * block_size),
    product_at(product, n - i * block_size),
  )

  at = n - i * block_size
  if 0 <= at < 2 * block_size { shifts_add_their_terms(a, i, b, padded, n, width) }
}

// Terms add nothing if they're past the end of `a`, or if `b` has no partners for them.
pub proof fn no_terms(a: [Block], b: [Block], n: Int, from: Int, to: Int) {
  require 0 <= from <= to
  require from >= a.size * block_size
    or b.size == 0
    or n < from
    or n - to + 1 >= b.size * block_size
  decreases to - from
  claim partial(a, b, n, to) == partial(a, b, n, from)

  if to > from { no_terms(a, b, n, from, to - 1) }
}

proof fn one_more_block(a: [Block], b: [Block], j: Int, n: Int, count: Int) {
  require 0 <= j < b.size, count >= 0
  decreases count
  claim partial(a, b[..j + 1], n, count)
    == partial(a, b[..j], n, count) + partial(a, [b[j]], n - j * block_size, count)

  if count == 0 { return }
  one_more_block(a, b, j, n, count - 1)
}

spec fn holds_product(sums: [SumBlock], a: [Block], b: [Block]) -> Bool {
  sums.size == a.size + b.size
    and every n in 0..sums.size * block_size { wraps_to(coefficient(a, b, n), sum_at(sums, n)) }
}

spec fn is_sum_of_halves(sum: [Block], factor: [Block], half: Int) -> Bool {
  sum.size == half and half <= factor.size <= 2 * half and every n in 0..half * block_size {
    term(sum, n) == term(factor, n) + term(factor, n + half * block_size)
  }
}

// Karatsuba's formula, for halves of `step` coefficients.
spec fn joined(low: [SumBlock], whole: [SumBlock], high: [SumBlock], step: Int, n: Int) -> Int {
  middle = sum_at(whole, n - step) - sum_at(low, n - step) - sum_at(high, n - step)
  sum_at(low, n) + middle + sum_at(high, n - 2 * step)
}

pub proof fn limits_fall(fewer: Int, more: Int) {
  require 0 <= fewer <= more
  decreases more
  claim limit_for(fewer) >= limit_for(more)

  if fewer >= karatsuba_blocks { limits_fall((fewer + 1) / 2, (more + 1) / 2) }
}

proof fn halves_fit(factor: [Block], sum: [Block], longest: Int) {
  spec half = (longest + 1) / 2

  require longest >= karatsuba_blocks, half <= factor.size <= longest
  require is_below(factor, limit_for(longest))
  require if is_below(factor, 1 << 31) { is_sum_of_halves(sum, factor, half) }

  claim is_sum_of_halves(sum, factor, half) and is_below(sum, limit_for(half))
  claim is_below(factor[..half], limit_for(half))
  claim is_below(factor[half..], limit_for(longest - half))

  limits_fall(longest - half, half)
}

proof fn karatsuba(
  a: [Block],
  b: [Block],
  a_sum: [Block],
  b_sum: [Block],
  half: Int,
  n: Int,
  count: Int,
) {
  spec step = half * block_size

  require is_sum_of_halves(a_sum, a, half), is_sum_of_halves(b_sum, b, half), 0 <= count <= step
  decreases count

  claim partial(a, b, n, count) + partial(a, b, n, step + count) - partial(a, b, n, step)
    == partial(a[..half], b[..half], n, count)
      + partial(a_sum, b_sum, n - step, count)
      - partial(a[..half], b[..half], n - step, count)
      - partial(a[half..], b[half..], n - step, count)
      + partial(a[half..], b[half..], n - 2 * step, count)

  if count == 0 { return }
  karatsuba(a, b, a_sum, b_sum, half, n, count - 1)
  karatsuba_for_a_term(a, b, a_sum, b_sum, half, count - 1, n - (count - 1))
}

proof fn karatsuba_for_a_term(
  a: [Block],
  b: [Block],
  a_sum: [Block],
  b_sum: [Block],
  half: Int,
  i: Int,
  j: Int,
) {
  spec step = half * block_size

  require is_sum_of_halves(a_sum, a, half), is_sum_of_halves(b_sum, b, half), 0 <= i < step

  claim term(a, i) * term(b, j) + term(a, step + i) * term(b, j - step)
    == term(a[..half], i) * term(b[..half], j)
      + term(a_sum, i) * term(b_sum, j - step)
      - term(a[..half], i) * term(b[..half], j - step)
      - term(a[half..], i) * term(b[half..], j - step)
      + term(a[half..], i) * term(b[half..], j - 2 * step)
}

// A product's sums are right beyond its ends too, where they're zero.
proof fn holds_everywhere(sums: [SumBlock], a: [Block], b: [Block], n: Int, count: Int) {
  require holds_product(sums, a, b), count >= a.size * block_size
  claim wraps_to(partial(a, b, n, count), sum_at(sums, n))
}

proof fn parts_make_product(
  a: [Block],
  b: [Block],
  a_sum: [Block],
  b_sum: [Block],
  low: [SumBlock],
  whole: [SumBlock],
  high: [SumBlock],
  half: Int,
  n: Int,
) {
  spec step = half * block_size

  require is_sum_of_halves(a_sum, a, half), is_sum_of_halves(b_sum, b, half)
  require holds_product(low, a[..half], b[..half]), holds_product(high, a[half..], b[half..])
  require holds_product(whole, a_sum, b_sum)

  claim wraps_to(coefficient(a, b, n), joined(low, whole, high, step, n))

  karatsuba(a, b, a_sum, b_sum, half, n, step)
  no_terms(a, b, n, a.size * block_size, 2 * step)
  holds_everywhere(low, a[..half], b[..half], n, step)
  holds_everywhere(low, a[..half], b[..half], n - step, step)
  holds_everywhere(whole, a_sum, b_sum, n - step, step)
  holds_everywhere(high, a[half..], b[half..], n - step, step)
  holds_everywhere(high, a[half..], b[half..], n - 2 * step, step)
}
