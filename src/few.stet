// Rebuilds numbers from their remainders for the first few primes. Small matrices need no more, and
// for them the setting up would take longer than the work, so it's done when the package is built.

part proofs/few

import ./batch { moduli_of }
import ./group { Group, Places, limb_count }
import ./integer { Integer }
import ./lanes { Lanes, Moduli, width }
import ./modular { congruent }
import ./natural { Limb, Natural, base, place, total_of, value_of }
import ./primes { Prime, are_prime, goes_down, prime_limit, product_of }
import ./proofs/chinese { combined }

// The sum of shares times cofactors then leaves its last place free.
const most_primes = 14

// That place adds up each share divided by its prime, with this many bits after the point. That's
// how many times the product goes into the sum, too low by less than `fraction_error`.
const fraction_bits = 59
const fraction_error = most_primes << primes.prime_bits
const fraction_place = limb_count - 1

pub type Basis {
  primes: List<Prime>,
  // For each batch.
  inverse_cofactors: List<Lanes>,
  group: Group,
  // The product has this many limbs, and so has an answer, as its ten's complement.
  size: Int where 1 <= it <= fraction_place,
  // The ten's complement of the product.
  negated_product: Places,
}
  claim goes_down(@primes) and 1 <= @primes.size <= most_primes
  claim group.are_cofactors(@group.cofactors, @primes, @size)
    and have_fractions(@group.cofactors, @primes)
  claim is_complement(@negated_product, product_of(@primes), @size)
  claim @inverse_cofactors.size == @primes.size.ceil_div(width)
  claim every at in 0..@inverse_cofactors.size {
    group.invert_cofactors(@inverse_cofactors[at], @primes, at)
  }

const bases: List<Basis> = List.filled_by(most_primes, at => Basis.new(primes.first(at + 1)))

fn Basis.new(chosen: [Prime]) -> Basis {
  require 1 <= chosen.size <= most_primes
  proved require are_prime(chosen), goes_down(chosen)

  var of_primes = Group.new(chosen)
  top = of_primes.product.find_last_where(limb => limb != 0) else panic("a product isn't zero")
  if top >= fraction_place { panic("the product leaves its last place free") }
  proof has_size(of_primes.product, top + 1)
  negated_product = complement(of_primes.product, top + 1)

  spec whole = of_primes.cofactors
  for at, prime in chosen {
    invariant of_primes.cofactors.size == chosen.size and every i in 0..chosen.size {
      of_primes.cofactors[i][..fraction_place] == whole[i][..fraction_place]
        and (i >= at or of_primes.cofactors[i][fraction_place] == (1 << fraction_bits) / chosen[i])
    }

    of_primes.cofactors[at][fraction_place] = u64((1 << fraction_bits) / prime)
  }

  prove every at in 0..chosen.size {
    total_of(of_primes.cofactors[at][..top + 1]) * chosen[at] == product_of(chosen)
  } by {
    natural.top_places_are_zero(whole[at], top + 1)
  }

  prove every at in 0..chosen.size { (1 << fraction_bits) / chosen[at] < 1 << 32 } by {
    fraction_fits(chosen[at])
  }

  inverse_cofactors = List.filled_by(chosen.size.ceil_div(width), at => {
    group.inverse_cofactors(Moduli.new(chosen.chunk_up_to(at, width)), chosen, at)
  })

  Basis { primes: chosen, inverse_cofactors, group: of_primes, size: top + 1, negated_product }
}

fn complement(n: Places, size: Size) -> Places {
  require 1 <= size <= limb_count
  proved require group.are_limbs(n), total_of(n[..size]) < place(size)
  claim is_complement(result, total_of(n[..size]), size)

  var negated = copy n
  for at in 0..size {
    invariant at == 0 or total_of(negated[..at]) == place(at) - total_of(n[..at])

    negated[at] = base - 1 - n[at] + u64(at == 0)
  }

  negated
}

// Returns the numbers nearest to zero that have these remainders. Returns none for other primes, or
// if a number is so close to half of the product that the fraction doesn't show which way it goes.
pub simd fn from_remainders(
  chosen: [Prime],
  remainders: [List<Lanes>],
  count: Size,
) -> List<Integer>? {
  proved require are_prime(chosen)
  claim if result is some(numbers) { group.are_rebuilt(numbers, chosen, remainders, count) }

  basis = try bases.get(chosen.size - 1)
  if basis.primes != chosen { return none }
  basis.from_remainders(remainders, count)
}

inline fn Basis.from_remainders(self, remainders: [List<Lanes>], count: Size) -> List<Integer>? {
  proved require are_prime(@primes)
  claim if result is some(numbers) { group.are_rebuilt(numbers, @primes, remainders, count) }

  moduli = [
    moduli_of(@primes.first_items(width)),
    moduli_of(@primes[(@primes.size - 1) / width * width..]),
  ]
  var numbers = List<Integer>()
  var shares: group.Shares = [0; 2 * width]
  var limbs: [Limb; limb_count] = [0; limb_count]
  numbers.reserve(count)
  for i in 0..count {
    @find_shares(moduli, remainders, i, edit shares)
    number = try @combine(shares, edit limbs)
    proof group.shares_rebuild(number.value(), shares[..@primes.size], @primes, remainders, i)
    numbers.push(number)
  }

  numbers
}

inline fn Basis.find_shares(
  self,
  moduli: [Moduli; 2],
  remainders: [List<Lanes>],
  i: Size,
  edit shares: group.Shares,
) {
  proved require every batch in 0..@inverse_cofactors.size {
    group.are_of_batch(moduli[batch], @primes, batch)
  }

  claim group.are_shares(shares[..@primes.size], @primes, remainders, i)

  for batch, inverses in @inverse_cofactors {
    of_batch = group.shares_of_batch(
      moduli[batch],
      remainders[batch][i],
      inverses,
      proof_only(@primes),
      proof_only(batch),
    )
    for k in 0..width { shares[batch * width + k] = of_batch[k] }
  }
}

// The limbs are scratch space.
inline fn Basis.combine(self, shares: group.Shares, edit limbs: [Limb; limb_count]) -> Integer? {
  spec sum = combined(@primes, shares[..@primes.size])
  proved require every at in 0..@primes.size { shares[at] < @primes[at] }
  claim if result is some(n) {
    congruent(n.value(), sum, product_of(@primes)) and 2 * n.value().abs() <= product_of(@primes)
  }

  places = @group.sum(shares)
  rounded = places[fraction_place] + (1 << (fraction_bits - 1))
  quotient = rounded >> fraction_bits
  if (rounded + fraction_error) >> fraction_bits != quotient { return none }

  proof group.sums_combine(@group.cofactors, @primes, shares[..@primes.size], places, @size)
  proof fractions_add_up(@group.cofactors, @primes, shares[..@primes.size], @primes.size)
  proof quotient_is_nearest(sum, product_of(@primes), places[fraction_place], quotient)
  add_multiple(places, quotient, @negated_product, edit limbs[..@size])
  spec complemented = value_of(limbs[..@size])
  number = from_complement(edit limbs[..@size])
  proof complement_decides(
    number.value(),
    complemented,
    sum,
    quotient,
    product_of(@primes),
    place(@size),
  )
  number
}

// Sets the limbs to the lowest ones of `places + factor * n`.
inline fn add_multiple(places: Places, factor: u64, n: Places, edit limbs: [Limb]) {
  require limbs.size <= limb_count
  proved require factor < 32,
    every k in 0..limb_count { places[k] <= 15 * (1 << 60) and n[k] <= base }
  claim congruent(
    value_of(limbs),
    total_of(places[..limbs.size]) + factor * total_of(n[..limbs.size]),
    place(limbs.size),
  )

  var carry: u64 = 0
  for at in 0..limbs.size {
    invariant carry < 1 << 40
    invariant value_of(limbs[..at]) + carry * place(at)
      == total_of(places[..at]) + factor * total_of(n[..at])

    total = places[at] +% factor *% n[at] +% carry
    limbs[at] = u32(total % base)
    carry = total / base
  }
}

// Reads a ten's complement. Signs are often random, so this doesn't branch on them.
inline fn from_complement(edit limbs: [Limb]) -> Integer {
  spec given = value_of(old limbs)
  spec whole = place((old limbs).size)
  claim result.value() == if 2 * given >= whole { given - whole } else { given }

  is_negative = limbs[limbs.size - 1] >= base / 2
  proof top_limb_decides(limbs)
  (offset, sign) = (u32(is_negative) * (base - 1), 1 -% 2 * u32(is_negative))
  var size: Size = 0, carry = u32(is_negative)
  for at in 0..limbs.size {
    invariant size <= at and carry <= u32(is_negative) and limbs[at..] == (old limbs)[at..]
    invariant value_of(limbs[..size]) == value_of(limbs[..at])
    invariant value_of(limbs[..at]) + carry * place(at)
      == if is_negative {
        place(at) - value_of((old limbs)[..at])
      } else {
        value_of((old limbs)[..at])
      }

    var limb = offset +% sign *% limbs[at] +% carry
    prove limb == if is_negative { base - 1 - (old limbs)[at] + carry } else { (old limbs)[at] }
    carry = 0
    if limb == base { (limb, carry) = (0, 1) }
    limbs[at] = limb
    size = max(size, (at + 1) * Int(limb != 0))
  }

  if size <= 1 {
    return Integer.of(Int(if size == 0 { 0 } else { limbs[0] }) * (1 - 2 * Int(is_negative)))
  }

  integer.with_sign(is_negative, Natural.of_limbs(copy limbs[..size]))
}
