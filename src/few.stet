// Rebuilds numbers from their remainders for the first few primes. Small matrices need no more, and
// for them the setting up would take longer than the work, so it's done when the package is built.

import ./batch { moduli_of }
import ./group { Group, limb_count }
import ./integer { Integer }
import ./lanes { Lanes, Moduli, width }
import ./natural { Limb, Natural, base }
import ./primes { Prime, are_prime, goes_down }

// The sum of shares times cofactors then leaves its last place free.
const most_primes = 14

// That place adds up each share divided by its prime, with this many bits after the point. That's
// how many times the product goes into the sum, too low by less than `fraction_error`.
const fraction_bits = 59
const fraction_error = most_primes << primes.prime_bits
const fraction_place = limb_count - 1

pub type Basis {
  primes: List<Prime>,
  // For each batch.
  inverse_cofactors: List<Lanes>,
  group: Group,
  // The product has this many limbs, and so has an answer, as its ten's complement.
  size: Int where 1 <= it <= fraction_place,
  // The ten's complement of the product.
  negated_product: group.Places,
}
  claim @group.cofactors.size == @primes.size and 1 <= @primes.size <= most_primes
  claim every at in 0..@primes.size {
    every k in 0..limb_count { @group.cofactors[at][k] < 1 << 32 }
  }
  claim @inverse_cofactors.size == @primes.size.ceil_div(width)
  claim every at in 0..@inverse_cofactors.size {
    group.invert_cofactors(@inverse_cofactors[at], @primes, at)
  }

const bases: List<Basis> = List.filled_by(most_primes, at => Basis.new(primes.first(at + 1)))

fn Basis.new(chosen: [Prime]) -> Basis {
  require 1 <= chosen.size <= most_primes
  proved require are_prime(chosen), goes_down(chosen)

  var of_primes = Group.new(chosen)
  for at, prime in chosen {
    of_primes.cofactors[at][fraction_place] = u64((1 << fraction_bits) / prime)
  }

  top = of_primes.product.find_last_where(limb => limb != 0) else panic("a product isn't zero")
  var negated_product = copy of_primes.product
  for at in 0..=top {
    negated_product[at] = base - 1 - negated_product[at] + u64(at == 0)
  }

  inverse_cofactors = List.filled_by(chosen.size.ceil_div(width), at => {
    group.inverse_cofactors(Moduli.new(chosen.chunk_up_to(at, width)), chosen, at)
  })

  Basis { primes: chosen, inverse_cofactors, group: of_primes, size: top + 1, negated_product }
}

// Returns the numbers nearest to zero that have these remainders. Returns none for other primes, or
// if a number is so close to half of the product that the fraction doesn't show which way it goes.
pub simd fn from_remainders(
  chosen: [Prime],
  remainders: [List<Lanes>],
  count: Size,
) -> List<Integer>? {
  proved require are_prime(chosen)
  claim if result is some(numbers) { numbers.size == count }

  basis = try bases.get(chosen.size - 1)
  if basis.primes != chosen { return none }

  moduli = [
    moduli_of(chosen.first_items(width)),
    moduli_of(chosen[(chosen.size - 1) / width * width..]),
  ]
  var numbers = List<Integer>(), shares: group.Shares = [0; 2 * width], limbs = [u32(0); limb_count]
  numbers.reserve(count)
  for i in 0..count {
    for at, inverses in basis.inverse_cofactors {
      shares[at * width..][..width].copy_from(moduli[at].multiply(remainders[at][i], inverses))
    }

    places = basis.group.sum(shares)
    rounded = places[fraction_place] + (1 << (fraction_bits - 1))
    quotient = rounded >> fraction_bits
    if (rounded + fraction_error) >> fraction_bits != quotient { return none }

    var carry: u64 = 0
    for at in 0..basis.size {
      total = places[at] +% quotient *% basis.negated_product[at] +% carry
      limbs[at] = u32(total % base)
      carry = total / base
    }

    numbers.push(from_complement(edit limbs[..basis.size]))
  }

  numbers
}

// Reads a ten's complement. Signs are often random, so this doesn't branch on them.
inline fn from_complement(edit limbs: [u32]) -> Integer {
  is_negative = limbs[limbs.size - 1] >= base / 2
  (offset, sign) = (u32(is_negative) * (base - 1), 1 -% 2 * u32(is_negative))
  var size: Size = 0, carry = u32(is_negative)
  for at in 0..limbs.size {
    limbs[at] = offset +% sign *% limbs[at] +% carry
    carry = 0
    if limbs[at] == base { (limbs[at], carry) = (0, 1) }
    size = max(size, (at + 1) * Int(limbs[at] != 0))
  }

  if size <= 1 {
    return Integer.of(Int(limbs[0]) * (1 - 2 * Int(is_negative)))
  }

  integer.with_sign(is_negative, Natural.of_limbs(List<Limb>.filled_by(size, at => limbs[at])))
}
