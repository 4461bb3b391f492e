// The Chinese remainder theorem for a few primes, whose product fits in two vectors of limbs.

part proofs/group

import ./integer { Integer }
import ./lanes { Lane, Lanes, Moduli, Wide, width }
import ./modular { congruent }
import ./natural { base, place, total_of }
import ./primes { Prime, are_prime, goes_down, prime_bits, prime_limit, product_of }
import ./proofs/chinese { cofactor, combined }

// Even the sum of 15 multiples of the product fits in 16 limbs.
pub const most_primes = 15
pub const limb_count = 16

// A number's places, lowest first, before any carries.
pub type Places = [u64; limb_count]

// A share for each prime, and then some that aren't used.
pub type Shares = [u32; 2 * width]

pub type Group {
  pub readonly product: Places,
  // For each prime, the product of the others.
  pub cofactors: List<Places>,
}

pub spec fn are_limbs(places: [u64]) -> Bool {
  every k in 0..places.size { places[k] < base }
}

// Whether there are remainders of `count` numbers, for each batch of the primes.
pub spec fn is_table(remainders: [List<Lanes>], primes: [Prime], count: Int) -> Bool {
  remainders.size == primes.size.ceil_div(width)
    and every of_batch in remainders { of_batch.size == count }
}

// What the table has for number i and the prime at this position.
pub spec fn cell(table: [List<Lanes>], i: Int, at: Int) -> u32 {
  if 0 <= at and at / width < table.size and 0 <= i < table[at / width].size {
    table[at / width][i][at % width]
  } else {
    0
  }
}

// Whether `n` has the remainders of number i, and is within half of the primes' product of zero.
pub spec fn is_rebuilt(n: Int, primes: [Prime], remainders: [List<Lanes>], i: Int) -> Bool {
  2 * n.abs() <= product_of(primes)
    and every at in 0..primes.size { congruent(n, cell(remainders, i, at), primes[at]) }
}

pub spec fn are_rebuilt(
  numbers: [Integer],
  primes: [Prime],
  remainders: [List<Lanes>],
  count: Int,
) -> Bool {
  numbers.size == count
    and every i in 0..count { is_rebuilt(numbers[i].value(), primes, remainders, i) }
}

// Whether the lowest `size` places hold the cofactors.
pub spec fn are_cofactors(cofactors: [Places], primes: [Prime], size: Int) -> Bool {
  cofactors.size == primes.size and 0 <= size <= limb_count and every at in 0..primes.size {
    total_of(cofactors[at][..size]) * primes[at] == product_of(primes)
  }
}

pub fn Group.new(primes: [Prime]) -> Group {
  require primes.size <= most_primes
  proved require goes_down(primes)
  claim are_limbs(result.product) and total_of(result.product) == product_of(primes)
  claim are_cofactors(result.cofactors, primes, limb_count)
  claim every at in 0..primes.size { are_limbs(result.cofactors[at]) }

  var product: Places = [0; limb_count]
  product[0] = 1
  for at, prime in primes {
    invariant are_limbs(product) and total_of(product) == product_of(primes[..at])

    proof product_fits(primes[..at + 1])
    multiply(edit product, prime)
  }

  var cofactors = List<Places>()
  cofactors.reserve(primes.size)
  for at, prime in primes {
    invariant cofactors.size == at and every done in 0..at {
      are_limbs(cofactors[done]) and total_of(cofactors[done]) * primes[done] == product_of(primes)
    }

    proof chinese.cofactor_of_member(primes, at)
    cofactors.push(quotient(product, prime))
  }

  Group { product, cofactors }
}

inline fn multiply(edit n: Places, factor: Prime) {
  proved require are_limbs(n), total_of(n) * factor < place(limb_count)
  claim are_limbs(n) and total_of(n) == total_of(old n) * factor

  var carry: u64 = 0
  for at in 0..limb_count {
    invariant are_limbs(n) and every later in at..limb_count { n[later] == (old n)[later] }
    invariant total_of(n[..at]) + carry * place(at) == total_of((old n)[..at]) * factor

    total = n[at] * u64(factor) + carry
    (n[at], carry) = (total % base, total / base)
  }
}

fn quotient(n: Places, divisor: Prime) -> Places {
  proved require are_limbs(n), congruent(total_of(n), 0, divisor)
  claim are_limbs(result) and total_of(result) * divisor == total_of(n)

  var limbs = copy n, remainder: u64 = 0
  for at in reverse 0..limb_count {
    invariant remainder < divisor and are_limbs(limbs) and limbs[..at] == n[..at]
    invariant (total_of(limbs) - total_of(n[..at])) * divisor + remainder * place(at)
      == total_of(n) - total_of(n[..at])

    spec before = limbs
    total = remainder * base + n[at]
    (limbs[at], remainder) = (total / u64(divisor), total % u64(divisor))
    proof natural.one_sum_differs(limbs, before, at)
  }

  limbs
}

// Returns the sum of each prime's share times its cofactor.
pub inline fn Group.sum(self, shares: Shares) -> Places {
  require @cofactors.size <= most_primes
  proved require every at in 0..@cofactors.size {
    shares[at] < prime_limit and every k in 0..limb_count { @cofactors[at][k] < 1 << 32 }
  }

  claim every k in 0..limb_count {
    result[k] == column(@cofactors, shares[..@cofactors.size], k, @cofactors.size)
      and result[k] <= most_primes * (1 << 60)
  }

  var sums: Places = [0; limb_count]
  for at, of_prime in @cofactors {
    invariant every k in 0..limb_count {
      sums[k] == column(@cofactors, shares[..@cofactors.size], k, at) and sums[k] <= at * (1 << 60)
    }

    add_multiple(edit sums, shares[at], of_prime)
  }

  sums
}

inline fn add_multiple(edit sums: Places, factor: u32, n: Places) {
  proved require factor < prime_limit
  proved require every k in 0..limb_count { n[k] < 1 << 32 and sums[k] < 15 * (1 << 60) }
  claim every k in 0..limb_count {
    sums[k] == (old sums)[k] + factor * n[k] and sums[k] <= (old sums)[k] + (1 << 60)
  }

  for k in 0..limb_count { sums[k] = sums[k] +% u64(factor) * u64(u32.wrap(n[k])) }
}

// Whether these are the moduli of that batch of the primes.
pub spec fn are_of_batch(moduli: Moduli, primes: [Prime], batch: Int) -> Bool {
  0 <= batch * width < primes.size
    and moduli.is_for(primes[batch * width..min((batch + 1) * width, primes.size)])
}

pub spec fn invert_cofactors(inverses: Lanes, primes: [Prime], batch: Int) -> Bool {
  0 <= batch * width < primes.size and every k in 0..width {
    own = primes[batch * width + if batch * width + k < primes.size { k } else { 0 }]
    inverses[k] < own and inverts_cofactor(inverses[k], primes, own)
  }
}

pub spec fn inverts_cofactor(form: Int, primes: [Prime], own: Int) -> Bool {
  congruent(form * lanes.shrinkage(own) * cofactor(primes, own), 1, own)
}

// For each prime of one batch, returns the inverse of the product of all the other primes.
pub simd fn inverse_cofactors(moduli: Moduli, primes: [Prime], batch: Size) -> Lanes {
  proved require are_prime(primes), goes_down(primes), are_of_batch(moduli, primes, batch)
  claim invert_cofactors(result, primes, batch)

  // The primes aren't in Montgomery's form, so each product is short by a factor of 2^32.
  scale = lanes.widen(moduli.power(moduli.radix, primes.size))
  whole = primes.size / width * width
  (start, end) = (min(batch * width, whole), min((batch + 1) * width, whole))
  of_others = times_other_batches(moduli, scale, primes[..whole], batch)
  cofactors = moduli.tighten(times_each(moduli, of_others, primes[start..end] + primes[whole..]))
  prove every k in 0..width {
    moduli.agree(k, moduli.shrunk(k, cofactors[k]), cofactor(primes, moduli.primes[k]))
  } by {
    parts_make_cofactor(moduli, k, primes, start, end, whole)
    prove moduli.agree(
      k,
      moduli.shrunk(k, of_others[k]),
      moduli.shrunk(k, moduli.radix[k]).power(primes.size)
        * scaled(moduli, k, primes[..start] + primes[end..whole]),
    )
  }

  prove every k in 0..width { cofactors[k] != 0 } by {
    cofactor_has_a_form(moduli, k, primes, cofactors[k])
  }

  inverses = moduli.invert(cofactors)
  prove every k in 0..width { inverts_cofactor(inverses[k], primes, moduli.primes[k]) }
  inverses
}

// Only the inverses are in Montgomery's form, so a product with one is an ordinary remainder.
pub inline fn shares_of_batch(
  moduli: Moduli,
  remainders: Lanes,
  inverses: Lanes,
  primes: ProofOnly<List<Prime>>,
  batch: ProofOnly<Size>,
) -> Lanes {
  proved require are_of_batch(moduli, primes, batch), invert_cofactors(inverses, primes, batch)
  claim are_batch_shares(result, remainders, primes, batch)

  found = moduli.multiply(remainders, inverses)

  found
}

// Separate products don't have to wait for each other.
inline fn times_other_batches(moduli: Moduli, n: Wide, primes: [Prime], batch: Size) -> Wide {
  spec start = min(batch * width, primes.size)
  spec end = min((batch + 1) * width, primes.size)
  proved require moduli.is_loose(n), primes.size % width == 0
  proved require every at in 0..primes.size {
    every k in 0..width { start <= at < end or primes[at] != moduli.primes[k] }
  }

  claim moduli.is_loose(result)
  claim every k in 0..width {
    moduli.agree(
      k,
      moduli.shrunk(k, result[k]),
      moduli.shrunk(k, n[k]) * scaled(moduli, k, primes[..start] + primes[end..]),
    )
  }

  var products: [Wide; width] = [lanes.widen(moduli.one); width]
  spec var taken = List<Prime>()
  prove every k in 0..width { moduli.agree(k, joint(moduli, k, products, width), 1) } by {
    joint_of_ones(moduli, k, products, width)
  }

  for other in 0..primes.size / width {
    invariant taken == primes[..min(other * width, start)] + primes[end..max(other * width, end)]
    invariant every k in 0..width {
      moduli.agree(k, joint(moduli, k, products, width), scaled(moduli, k, taken))
    }

    if other == batch { continue }
    of_other = primes[other * width..][..width]
    spec before = products
    multiply_each(moduli, edit products, of_other)
    prove every k in 0..width {
      moduli.agree(k, joint(moduli, k, products, width), scaled(moduli, k, taken + of_other))
    } by {
      takes_a_batch(
        moduli,
        k,
        joint(moduli, k, before, width),
        joint(moduli, k, products, width),
        taken,
        of_other,
      )
    }

    spec taken += of_other
  }

  var total = copy n
  for j in 0..width {
    invariant every k in 0..width {
      moduli.agree(
        k,
        moduli.shrunk(k, total[k]),
        moduli.shrunk(k, n[k]) * joint(moduli, k, products, j),
      )
    }

    total = moduli.times(total, products[j])
  }

  total
}

inline fn multiply_each(moduli: Moduli, edit products: [Wide; width], primes: [Prime]) {
  require primes.size == width
  proved require moduli.are_loose(products)
  proved require every j in 0..width {
    every k in 0..width { primes[j] != moduli.primes[k] }
  }

  claim moduli.are_loose(products)
  claim every k in 0..width {
    moduli.agree(
      k,
      joint(moduli, k, products, width),
      joint(moduli, k, old products, width) * scaled(moduli, k, primes),
    )
  }

  for j in 0..width {
    invariant every done in 0..j {
      every k in 0..width {
        moduli.agree(k, products[done][k], moduli.shrunk(k, (old products)[done][k] * primes[done]))
      }
    }

    products[j] = moduli.times(products[j], [u64(primes[j]); width])
  }

  prove every k in 0..width {
    moduli.agree(
      k,
      joint(moduli, k, products, width),
      joint(moduli, k, old products, width) * scaled(moduli, k, primes),
    )
  } by {
    joint_grows(moduli, k, old products, products, primes, width)
  }
}

// Each lane leaves out its own prime.
inline fn times_each(moduli: Moduli, n: Wide, primes: [Prime]) -> Wide {
  proved require moduli.is_loose(n)
  claim moduli.is_loose(result)
  claim every k in 0..width {
    moduli.agree(k, moduli.shrunk(k, result[k]), moduli.shrunk(k, n[k]) * scaled(moduli, k, primes))
  }

  var total = copy n
  for at, prime in primes {
    invariant every k in 0..width {
      moduli.agree(
        k,
        moduli.shrunk(k, total[k]),
        moduli.shrunk(k, n[k]) * scaled(moduli, k, primes[..at]),
      )
    }

    var factor: Wide = [u64(prime); width]
    for k in 0..width {
      factor[k] = if factor[k] == moduli.primes[k] { 1 } else { factor[k] }
    }

    total = moduli.times(total, factor)
  }

  total
}
