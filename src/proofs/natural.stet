// How a number's limbs relate to its value.

part of natural

proof fn places_grow(a: Int, b: Int) {
  require 0 <= a <= b
  claim place(a) <= place(b)
}

pub proof fn shorter_is_less(a: [Limb], b: [Limb]) {
  require b.last() != 0
  claim if a.size < b.size { value_of(a) < value_of(b) }

  if a.size < b.size { places_grow(a.size, b.size - 1) }
}

pub proof fn place_of_sum(a: Int, b: Int) {
  require a >= 0, b >= 0
  claim place(a + b) == place(a) * place(b)

  if b > 0 { place_of_sum(a, b - 1) }
}

proof fn zeros_are_nothing(limbs: [Limb]) {
  require every limb in limbs { limb == 0 }
  claim value_of(limbs) == 0
}

proof fn one_limb_differs(a: [Limb], b: [Limb], at: Int) {
  require a.size == b.size, 0 <= at < a.size, every i in 0..a.size { i == at or a[i] == b[i] }
  decreases a.size
  claim value_of(a) == value_of(b) + (a[at] - b[at]) * place(at)

  top = a.size - 1
  if at < top { one_limb_differs(a[..top], b[..top], at) }
}

pub proof fn one_sum_differs(a: [u64], b: [u64], at: Int) {
  require a.size == b.size, 0 <= at < a.size, every i in 0..a.size { i == at or a[i] == b[i] }
  decreases a.size
  claim total_of(a) == total_of(b) + (a[at] - b[at]) * place(at)

  top = a.size - 1
  if at < top { one_sum_differs(a[..top], b[..top], at) }
}

pub proof fn top_places_are_zero(sums: [u64], size: Int) {
  require 0 <= size <= sums.size, total_of(sums) < place(size)
  decreases sums.size
  claim total_of(sums[..size]) == total_of(sums)

  if size == sums.size { return }
  places_grow(size, sums.size - 1)
  top_places_are_zero(sums[..sums.size - 1], size)
}

proof fn value_of_parts(limbs: [Limb], at: Int) {
  require 0 <= at <= limbs.size
  decreases limbs.size
  claim value_of(limbs) == value_of(limbs[..at]) + value_of(limbs[at..]) * place(at)

  if at == limbs.size { return }
  value_of_parts(limbs[..limbs.size - 1], at)
  place_of_sum(at, limbs.size - 1 - at)
}

pub proof fn lowest_limb(limbs: [Limb]) {
  require limbs.size > 0
  claim value_of(limbs) == limbs[0] + base * value_of(limbs[1..])
}

proof fn product_fits(a: [Limb], b: [Limb], size: Int) {
  require a.size + b.size <= size
  claim value_of(a) * value_of(b) < place(size)

  place_of_sum(a.size, b.size)
}

// The number that has the first `count` sums in its places.
spec fn worth(sums: [SumBlock], count: Int) -> Int {
  decreases max(count, 0)
  claim result >= 0

  if count <= 0 {
    0
  } else {
    worth(sums, count - 1) + sum_at(sums, count - 1) * place(count - 1)
  }
}

proof fn top_sums_are_zero(sums: [SumBlock], size: Int, count: Int) {
  require 0 <= size <= count, worth(sums, count) < place(size)
  decreases count
  claim worth(sums, count) == worth(sums, size)

  if count == size { return }
  places_grow(size, count - 1)
  top_sums_are_zero(sums, size, count - 1)
}

spec fn limb_at(limbs: [Limb], n: Int) -> Int {
  if 0 <= n < limbs.size { limbs[n] } else { 0 }
}

spec fn has_limbs(blocks: [Block], limbs: [Limb]) -> Bool {
  blocks.size == limbs.size.ceil_div(block_size)
    and every n in 0..blocks.size * block_size { term(blocks, n) == limb_at(limbs, n) }
}

// A coefficient has a product for each limb of `a` that has a partner in `b`.
proof fn partial_is_small(
  a_blocks: [Block],
  a: [Limb],
  b_blocks: [Block],
  b: [Limb],
  n: Int,
  count: Int,
) {
  require has_limbs(a_blocks, a), has_limbs(b_blocks, b), count >= 0
  decreases count
  claim partial(a_blocks, b_blocks, n, count)
    <= max(min(min(count, a.size), n + 1) - max(n + 1 - b.size, 0), 0) * largest_product

  if count == 0 { return }
  partial_is_small(a_blocks, a, b_blocks, b, n, count - 1)
  prove term(a_blocks, count - 1) == limb_at(a, count - 1)
  prove term(b_blocks, n - (count - 1)) == limb_at(b, n - (count - 1))
}

// The number that has the first `count` coefficients in its places, from the first `terms` of `a`.
spec fn partial_worth(a: [Block], b: [Block], terms: Int, count: Int) -> Int {
  decreases max(count, 0)

  if count <= 0 { return 0 }
  partial_worth(a, b, terms, count - 1) + partial(a, b, count - 1, terms) * place(count - 1)
}

proof fn one_more_term(a: [Block], b_blocks: [Block], b: [Limb], at: Int, count: Int) {
  require has_limbs(b_blocks, b), at >= 0, count >= 0
  decreases count
  claim partial_worth(a, b_blocks, at + 1, count)
    == partial_worth(a, b_blocks, at, count)
      + term(a, at) * place(at) * value_of(b[..max(min(count - at, b.size), 0)])

  if count == 0 { return }
  one_more_term(a, b_blocks, b, at, count - 1)
  partner = count - 1 - at
  prove partial(a, b_blocks, count - 1, at + 1)
    == partial(a, b_blocks, count - 1, at) + term(a, at) * limb_at(b, partner)
  if 0 <= partner < b.size { place_of_sum(at, partner) }
}

proof fn terms_make_product(
  a_blocks: [Block],
  a: [Limb],
  b_blocks: [Block],
  b: [Limb],
  terms: Int,
  count: Int,
) {
  require has_limbs(a_blocks, a), has_limbs(b_blocks, b), 0 <= terms <= count - b.size
  decreases terms
  claim partial_worth(a_blocks, b_blocks, terms, count)
    == value_of(a[..min(terms, a.size)]) * value_of(b)

  if terms == 0 {
    prove every n in 0..count + 1 { partial_worth(a_blocks, b_blocks, 0, n) == 0 }
    return
  }

  terms_make_product(a_blocks, a, b_blocks, b, terms - 1, count)
  one_more_term(a_blocks, b_blocks, b, terms - 1, count)
}

proof fn coefficients_add_product(
  before: [SumBlock],
  after: [SumBlock],
  a_blocks: [Block],
  a: [Limb],
  b_blocks: [Block],
  b: [Limb],
) {
  spec count = after.size * block_size

  require has_limbs(a_blocks, a),
    has_limbs(b_blocks, b),
    a_blocks.size + b_blocks.size <= after.size
  require every n in 0..count {
    sum_at(after, n) == sum_at(before, n) + coefficient(a_blocks, b_blocks, n)
  }

  claim worth(after, count) == worth(before, count) + value_of(a) * value_of(b)

  terms = a_blocks.size * block_size
  terms_make_product(a_blocks, a, b_blocks, b, terms, count)
  prove every n in 0..count + 1 {
    worth(after, n) == worth(before, n) + partial_worth(a_blocks, b_blocks, terms, n)
  }
}
