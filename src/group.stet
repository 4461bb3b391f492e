// The Chinese remainder theorem for a few primes, whose product fits in two vectors of limbs.

import ./natural { base }
import ./primes { Prime }

// Even the sum of 15 multiples of the product fits in 16 limbs.
pub const most_primes = 15
pub const limb_count = 16

// A number's places, lowest first, before any carries.
pub type Places = [u64; limb_count]

pub type Group {
  pub readonly product: Places,
  // For each prime, the product of the others.
  cofactors: List<Places>,
}

pub fn Group.new(primes: [Prime]) -> Group {
  require primes.size <= most_primes

  var product: Places = [0; limb_count]
  product[0] = 1
  for prime in primes {
    var carry: u64 = 0
    for edit limb in product {
      total = limb * u64(prime) + carry
      (limb, carry) = (total % base, total / base)
    }
  }

  Group { product, cofactors: primes.map(prime => quotient(product, u64(prime))) }
}

fn quotient(n: Places, divisor: u64) -> Places {
  var limbs = copy n, remainder: u64 = 0
  for at in reverse 0..limb_count {
    total = remainder * base + n[at]
    (limbs[at], remainder) = (total / divisor, total % divisor)
  }

  limbs
}

// Returns the sum of each prime's share times its cofactor.
pub inline fn Group.sum(self, share: fn(Size) -> u32) -> Places {
  var sums: Places = [0; limb_count]
  for at, cofactor in @cofactors {
    factor = share(at)
    for k in 0..limb_count {
      sums[k] = sums[k] +% u64(factor) * u64(u32.wrap(cofactor[k]))
    }
  }

  sums
}
