// The Chinese remainder theorem for a few primes, whose product fits in two vectors of limbs.

import ./lanes { Lanes, Moduli, Wide, width }
import ./natural { base }
import ./primes { Prime }

// Even the sum of 15 multiples of the product fits in 16 limbs.
pub const most_primes = 15
pub const limb_count = 16

// A number's places, lowest first, before any carries.
pub type Places = [u64; limb_count]

pub type Group {
  pub readonly product: Places,
  // For each prime, the product of the others.
  pub cofactors: List<Places>,
}

pub fn Group.new(primes: [Prime]) -> Group {
  require primes.size <= most_primes

  var product: Places = [0; limb_count]
  product[0] = 1
  for prime in primes {
    var carry: u64 = 0
    for edit limb in product {
      total = limb * u64(prime) + carry
      (limb, carry) = (total % base, total / base)
    }
  }

  Group { product, cofactors: primes.map(prime => quotient(product, u64(prime))) }
}

fn quotient(n: Places, divisor: u64) -> Places {
  var limbs = copy n, remainder: u64 = 0
  for at in reverse 0..limb_count {
    total = remainder * base + n[at]
    (limbs[at], remainder) = (total / divisor, total % divisor)
  }

  limbs
}

// Returns the sum of each prime's share times its cofactor.
pub inline fn Group.sum(self, share: fn(Size) -> u32) -> Places {
  var sums: Places = [0; limb_count]
  for at, cofactor in @cofactors {
    factor = share(at)
    for k in 0..limb_count {
      sums[k] = sums[k] +% u64(factor) * u64(u32.wrap(cofactor[k]))
    }
  }

  sums
}

// For each prime of one batch, returns the inverse of the product of all the other primes.
pub simd fn inverse_cofactors(moduli: Moduli, primes: [Prime], batch: Size) -> Lanes {
  claim moduli.is_tight(result)

  // The primes aren't in Montgomery's form, so each product is short by a factor of 2^32.
  var cofactors = lanes.widen(moduli.power(moduli.radix, primes.size))

  // Separate products don't have to wait for each other.
  var products: [Wide; width] = [lanes.widen(moduli.one); width]
  for other in 0..primes.size / width {
    if other == batch { continue }
    of_other = primes[other * width..][..width]
    for k in 0..width {
      products[k] = moduli.times(products[k], [u64(of_other[k]); width])
    }
  }

  for k in 0..width { cofactors = moduli.times(cofactors, products[k]) }

  whole = primes.size / width * width
  for prime in primes[min(batch * width, whole)..min((batch + 1) * width, whole)]
      + primes[whole..] {
    var factor: Wide = [u64(prime); width]
    for k in 0..width {
      factor[k] = if factor[k] == moduli.primes[k] { 1 } else { factor[k] }
    }

    cofactors = moduli.times(cofactors, factor)
  }

  moduli.invert(moduli.tighten(cofactors))
}
