// Rebuilds numbers from their remainders, by the Chinese remainder theorem.
//
// A prime's *cofactor* is the product of all the others, and its *share* of a number is the
// remainder divided by that cofactor, modulo the prime. The sum of each share times its cofactor
// has all the right remainders. It's added up in a tree, so most of the work is long products.

import parallel
import ./few
import ./group { Group, Places }
import ./integer { Integer }
import ./lanes { Lanes, Moduli, width }
import ./natural { Natural, base }
import ./primes { Chosen, Prime, are_prime }

// With fewer primes than this, the work isn't worth handing to another core.
const primes_for_a_core = 128

// Returns the numbers nearest to zero that have these remainders. `remainders[batch][i]` has those
// of number i, for the batch of primes that starts at `batch * width`.
pub fn from_remainders(
  chosen: Chosen,
  take remainders: List<List<Lanes>>,
  count: Size,
) -> List<Integer> {
  require remainders.size == chosen.primes.size.ceil_div(width)

  primes = chosen.primes
  if few.from_remainders(primes, remainders, count) is some(numbers) { return numbers }

  if primes.size < primes_for_a_core {
    for batch, edit of_batch in remainders { make_shares(edit of_batch, primes, batch) }
  } else {
    remainders.parallel_each((batch, edit of_batch) => make_shares(edit of_batch, primes, batch))
  }

  Subtotal { product, sums } = add_up(primes, remainders, count, 0, primes.size)
  sums.map(sum => nearest_to_zero(sum, product))
}

simd fn make_shares(edit remainders: [Lanes], primes: [Prime], batch: Size) {
  proved require are_prime(primes)

  moduli = Moduli.new(primes.chunk_up_to(batch, width))
  inverses = group.inverse_cofactors(moduli, primes, batch)

  // Only the inverses are in Montgomery's form, so a product with one is an ordinary remainder.
  for edit remainder in remainders { remainder = moduli.multiply(remainder, inverses) }
}

// The product of some of the primes, and for each number, the sum of their shares times their
// cofactors in that product.
type Subtotal { product: Natural, sums: List<Natural> }

fn add_up(primes: [Prime], shares: [List<Lanes>], count: Size, from: Size, to: Size) -> Subtotal {
  require from <= to <= primes.size
  decreases to - from

  if to - from <= group.most_primes { return add_up_group(primes, shares, count, from, to) }

  middle = from + ((to - from) / 2).round_up(group.most_primes)
  if to - from < primes_for_a_core {
    low = add_up(primes, shares, count, from, middle)
    high = add_up(primes, shares, count, middle, to)
    return Subtotal {
      product: low.product.times(high.product),
      sums: List.filled_by(count, i => joined_sum(low, high, i)),
    }
  }

  (low, high) = parallel.both_complete(
    () => add_up(primes, shares, count, from, middle),
    () => add_up(primes, shares, count, middle, to),
  )

  (product, sums) = parallel.both_complete(
    () => low.product.times(high.product),
    () => parallel.filled_by(count, i => joined_sum(low, high, i)),
  )

  Subtotal { product, sums }
}

fn joined_sum(low: Subtotal, high: Subtotal, i: Size) -> Natural {
  natural.sum_of_products(low.sums[i], high.product, high.sums[i], low.product)
}

simd fn add_up_group(
  primes: [Prime],
  shares: [List<Lanes>],
  count: Size,
  from: Size,
  to: Size,
) -> Subtotal {
  of_primes = Group.new(primes[from..to])
  var sums = List<Natural>()
  for i in 0..count {
    sums.push(carried(of_primes.sum(at => shares[(from + at) / width][i][(from + at) % width])))
  }

  Subtotal { product: carried(of_primes.product), sums }
}

fn carried(places: Places) -> Natural {
  natural.carried(places.size, proof_only(places[..]), at => places[at])
}

// Returns the number nearest to zero that differs from `n` by a multiple of the modulus. The
// quotient has to fit in 32 bits.
fn nearest_to_zero(n: Natural, modulus: Natural) -> Integer {
  // The leading limbs give the nearest multiple, or if two are about as near, one of them.
  lower = max(modulus.limbs.size - 3, 0)
  quotient = (leading(n, lower) / leading(modulus, lower)).round().to_int()
    else panic("a modulus isn't zero")
  multiple = modulus.times_word(u32(quotient))

  is_below = n.is_less_than(multiple)
  distance = if is_below { multiple.minus(n) } else { n.minus(multiple) }
  other_way = modulus.minus(distance)
  if other_way.is_less_than(distance) {
    integer.with_sign(not is_below, other_way)
  } else {
    integer.with_sign(is_below, distance)
  }
}

// The value of the limbs from `lower` up.
fn leading(n: Natural, lower: Size) -> F64 {
  var value = 0.0
  for at in reverse lower..n.limbs.size { value = value * F64(base) + F64(n.limbs[at]) }
  value
}
