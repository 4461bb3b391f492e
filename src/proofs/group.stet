// Why a group's places hold its product and its sums, and why the cofactors' inverses are right.

part of group

// The first `count` shares, each times place k of its cofactor.
pub spec fn column(cofactors: [Places], shares: [u32], k: Int, count: Int) -> Int {
  require 0 <= k < limb_count, count <= min(cofactors.size, shares.size)
  decreases max(count, 0)

  if count <= 0 {
    0
  } else {
    column(cofactors, shares, k, count - 1) + shares[count - 1] * cofactors[count - 1][k]
  }
}

// The lowest `size` columns, each in its place.
spec fn columns(cofactors: [Places], shares: [u32], size: Int, count: Int) -> Int {
  require size <= limb_count, count <= min(cofactors.size, shares.size)
  decreases max(size, 0)

  if size <= 0 { return 0 }
  columns(cofactors, shares, size - 1, count)
    + column(cofactors, shares, size - 1, count) * place(size - 1)
}

proof fn one_more_share(cofactors: [Places], shares: [u32], size: Int, at: Int) {
  require 0 <= size <= limb_count, 0 <= at < min(cofactors.size, shares.size)
  decreases size
  claim columns(cofactors, shares, size, at + 1)
    == columns(cofactors, shares, size, at) + shares[at] * total_of(cofactors[at][..size])

  if size > 0 { one_more_share(cofactors, shares, size - 1, at) }
}

proof fn columns_combine(
  cofactors: [Places],
  primes: [Prime],
  shares: [u32],
  size: Int,
  count: Int,
) {
  require are_cofactors(cofactors, primes, size),
    shares.size == primes.size,
    0 <= count <= primes.size
  decreases count
  claim columns(cofactors, shares, size, count) * product_of(primes[..count])
    == combined(primes[..count], shares[..count]) * product_of(primes)

  if count == 0 {
    prove every n in 0..size + 1 { columns(cofactors, shares, n, 0) == 0 }
    return
  }

  at = count - 1
  columns_combine(cofactors, primes, shares, size, at)
  one_more_share(cofactors, shares, size, at)
  prove total_of(cofactors[at][..size]) * primes[at] == product_of(primes)
}

pub proof fn sums_combine(
  cofactors: [Places],
  primes: [Prime],
  shares: [u32],
  sums: Places,
  size: Int,
) {
  require are_cofactors(cofactors, primes, size), shares.size == primes.size
  require every k in 0..limb_count { sums[k] == column(cofactors, shares, k, primes.size) }
  claim total_of(sums[..size]) == combined(primes, shares)

  columns_combine(cofactors, primes, shares, size, primes.size)
  prove every n in 0..size + 1 {
    total_of(sums[..n]) == columns(cofactors, shares, n, primes.size)
  }
}

pub proof fn product_fits(primes: [Prime]) {
  require primes.size <= most_primes
  claim most_primes * product_of(primes) < place(limb_count)

  chinese.product_is_small(primes, most_primes)
}

// What the primes other than lane k's multiply a residue by, since each product is also reduced.
spec fn scaled(moduli: Moduli, k: Lane, primes: [Prime]) -> Int {
  last = primes.last() else return 1
  scaled(moduli, k, primes[..primes.size - 1])
    * moduli.shrunk(k, if last == moduli.primes[k] { 1 } else { last })
}

proof fn scaled_of_both(moduli: Moduli, k: Lane, a: [Prime], b: [Prime]) {
  decreases b.size
  claim scaled(moduli, k, a + b) == scaled(moduli, k, a) * scaled(moduli, k, b)

  if b.size == 0 { return }
  scaled_of_both(moduli, k, a, b[..b.size - 1])
}

proof fn radix_undoes_scaling(moduli: Moduli, k: Lane, primes: [Prime]) {
  spec radix = moduli.shrunk(k, moduli.radix[k])

  decreases primes.size

  claim moduli.agree(
    k,
    radix.power(primes.size) * scaled(moduli, k, primes),
    cofactor(primes, moduli.primes[k]),
  )

  if primes.size == 0 { return }
  top = primes.size - 1
  radix_undoes_scaling(moduli, k, primes[..top])
  prove moduli.agree(k, moduli.shrunk(k, radix), 1) by { lanes.constants(moduli, k) }
  factor = if primes[top] == moduli.primes[k] { 1 } else { primes[top] }
  prove radix.power(primes.size) * scaled(moduli, k, primes)
    == radix.power(top) * scaled(moduli, k, primes[..top]) * factor * moduli.shrunk(k, radix)
  prove cofactor(primes, moduli.primes[k]) == cofactor(primes[..top], moduli.primes[k]) * factor
}

// The product of what the first `count` of these are the forms of.
spec fn joint(moduli: Moduli, k: Lane, forms: [Wide; width], count: Int) -> Int {
  require count <= width
  decreases max(count, 0)

  if count <= 0 {
    1
  } else {
    joint(moduli, k, forms, count - 1) * moduli.shrunk(k, forms[count - 1][k])
  }
}

proof fn joint_of_ones(moduli: Moduli, k: Lane, forms: [Wide; width], count: Int) {
  require 0 <= count <= width, every j in 0..width { forms[j][k] == moduli.one[k] }
  decreases count
  claim moduli.agree(k, joint(moduli, k, forms, count), 1)

  if count == 0 { return }
  joint_of_ones(moduli, k, forms, count - 1)
  prove moduli.agree(k, moduli.shrunk(k, forms[count - 1][k]), 1) by { lanes.constants(moduli, k) }
}

proof fn joint_grows(
  moduli: Moduli,
  k: Lane,
  before: [Wide; width],
  after: [Wide; width],
  primes: [Prime],
  count: Int,
) {
  require 0 <= count <= width, primes.size == width
  require every j in 0..width {
    primes[j] != moduli.primes[k]
      and moduli.agree(k, after[j][k], moduli.shrunk(k, before[j][k] * primes[j]))
  }

  decreases count
  claim moduli.agree(
    k,
    joint(moduli, k, after, count),
    joint(moduli, k, before, count) * scaled(moduli, k, primes[..count]),
  )

  if count == 0 { return }
  top = count - 1
  joint_grows(moduli, k, before, after, primes, top)
  prove moduli.agree(k, after[top][k], moduli.shrunk(k, before[top][k] * primes[top]))
}

proof fn parts_make_cofactor(
  moduli: Moduli,
  k: Lane,
  primes: [Prime],
  start: Int,
  end: Int,
  whole: Int,
) {
  require 0 <= start <= end <= whole <= primes.size
  claim moduli.agree(
    k,
    moduli.shrunk(k, moduli.radix[k]).power(primes.size)
      * scaled(moduli, k, primes[..start] + primes[end..whole])
      * scaled(moduli, k, primes[start..end] + primes[whole..]),
    cofactor(primes, moduli.primes[k]),
  )

  radix_undoes_scaling(moduli, k, primes)
  scaled_of_both(moduli, k, primes[..start], primes[start..end])
  scaled_of_both(moduli, k, primes[..end], primes[end..whole])
  scaled_of_both(moduli, k, primes[..whole], primes[whole..])
}

proof fn takes_a_batch(
  moduli: Moduli,
  k: Lane,
  before: Int,
  after: Int,
  taken: [Prime],
  batch: [Prime],
) {
  require moduli.agree(k, before, scaled(moduli, k, taken))
  require moduli.agree(k, after, before * scaled(moduli, k, batch))
  claim moduli.agree(k, after, scaled(moduli, k, taken + batch))

  scaled_of_both(moduli, k, taken, batch)
}

proof fn cofactor_has_a_form(moduli: Moduli, k: Lane, primes: [Prime], form: Int) {
  require are_prime(primes),
    moduli.agree(k, moduli.shrunk(k, form), cofactor(primes, moduli.primes[k]))
  claim form != 0

  lanes.constants(moduli, k)
  chinese.cofactor_is_no_multiple(primes, moduli.primes[k])
}

pub spec fn is_share(share: Int, remainder: Int, primes: [Prime], own: Int) -> Bool {
  share < own and gives_remainder(share, remainder, primes, own)
}

spec fn gives_remainder(share: Int, remainder: Int, primes: [Prime], own: Int) -> Bool {
  opaque

  congruent(share * cofactor(primes, own), remainder, own)
}

pub spec fn are_batch_shares(
  shares: Lanes,
  remainders: Lanes,
  primes: [Prime],
  batch: Int,
) -> Bool {
  every k in 0..width {
    if 0 <= batch * width + k < primes.size {
      is_share(shares[k], remainders[k], primes, primes[batch * width + k])
    }
  }
}

pub spec fn are_shares(shares: [u32], primes: [Prime], remainders: [List<Lanes>], i: Int) -> Bool {
  shares.size == primes.size and every at in 0..primes.size {
    is_share(shares[at], cell(remainders, i, at), primes, primes[at])
  }
}

pub proof fn shares_rebuild(
  n: Int,
  shares: [u32],
  primes: [Prime],
  remainders: [List<Lanes>],
  i: Int,
) {
  require goes_down(primes), are_shares(shares, primes, remainders, i)
  require congruent(n, combined(primes, shares), product_of(primes)),
    2 * n.abs() <= product_of(primes)
  claim is_rebuilt(n, primes, remainders, i)

  prove every at in 0..primes.size { congruent(n, cell(remainders, i, at), primes[at]) } by {
    chinese.same_remainder(primes, at, n, combined(primes, shares))
    chinese.combined_has_remainder(primes, shares, at)
  }
}
