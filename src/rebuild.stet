// Rebuilds numbers from their remainders, by the Chinese remainder theorem.
//
// A prime's *cofactor* is the product of all the others, and its *share* of a number is the
// remainder divided by that cofactor, modulo the prime. The sum of each share times its cofactor
// has all the right remainders. It's added up in a tree, so most of the work is long products.

part proofs/rebuild

import parallel
import ./few
import ./group { Group, Places }
import ./integer { Integer }
import ./lanes { Lanes, Moduli, width }
import ./modular { congruent }
import ./natural { Natural }
import ./primes { Chosen, Prime, are_prime, goes_down, product_of, product_of_parts }
import ./proofs/chinese { cofactor, combined }

// With fewer primes than this, the work isn't worth handing to another core.
const primes_for_a_core = 128

// Returns the numbers nearest to zero that have these remainders. `remainders[batch][i]` has those
// of number i, for the batch of primes that starts at `batch * width`.
pub fn from_remainders(
  chosen: Chosen,
  take remainders: List<List<Lanes>>,
  count: Size,
) -> List<Integer> {
  require remainders.size == chosen.primes.size.ceil_div(width)
  require remainders.all(of_batch => of_batch.size == count)
  claim group.are_rebuilt(result, chosen.primes, old remainders, count)

  few.from_remainders(chosen.primes, remainders, count) else from_any(chosen, remainders, count)
}

fn from_any(chosen: Chosen, take remainders: List<List<Lanes>>, count: Size) -> List<Integer> {
  proved require group.is_table(remainders, chosen.primes, count)
  claim group.are_rebuilt(result, chosen.primes, old remainders, count)

  primes = chosen.primes
  make_all_shares(edit remainders, primes)
  prove every i in 0..count {
    group.are_shares(shares_of(remainders, i, 0, primes.size), primes, old remainders, i)
  }

  shares = Shares { primes, table: remainders, count }
  Subtotal { product, sums } = add_up(shares, 0, primes.size)
  numbers = sums.map(sum => nearest_to_zero(sum, product))
  prove every i in 0..count {
    group.is_rebuilt(numbers[i].value(), primes, old remainders, i)
  } by {
    group.shares_rebuild(
      numbers[i].value(),
      shares_of(remainders, i, 0, primes.size),
      primes,
      old remainders,
      i,
    )
  }

  numbers
}

fn make_all_shares(edit remainders: [List<Lanes>], primes: [Prime]) {
  proved require are_prime(primes),
    goes_down(primes),
    remainders.size == primes.size.ceil_div(width)
  claim every batch in 0..remainders.size {
    are_shares_of(remainders[batch], (old remainders)[batch], primes, batch)
  }

  if primes.size < primes_for_a_core {
    for batch, edit of_batch in remainders { make_shares(edit of_batch, primes, batch) }
  } else {
    remainders.parallel_each((batch, edit of_batch) => make_shares(edit of_batch, primes, batch))
  }
}

simd fn make_shares(edit remainders: [Lanes], primes: [Prime], batch: Size) {
  proved require are_prime(primes), goes_down(primes), batch * width < primes.size
  claim are_shares_of(remainders, old remainders, primes, batch)

  moduli = Moduli.new(primes.chunk_up_to(batch, width))
  inverses = group.inverse_cofactors(moduli, primes, batch)
  for edit remainder in remainders {
    remainder =
      group.shares_of_batch(moduli, remainder, inverses, proof_only(primes), proof_only(batch))
  }
}

// `table[batch][i]` has the shares of number i.
type Shares { primes: [Prime], table: [List<Lanes>], count: Size }
  claim goes_down(@primes)
  claim every i in 0..@count {
    every at in 0..@primes.size { group.cell(@table, i, at) < @primes[at] }
  }

// The product of some of the primes, and for each number, the sum of their shares times their
// cofactors in that product.
type Subtotal { product: Natural, sums: List<Natural> }

fn add_up(shares: Shares, from: Size, to: Size) -> Subtotal {
  require from <= to <= shares.primes.size
  decreases to - from
  claim result.is_for(shares, from, to)

  if to - from <= group.most_primes { return add_up_group(shares, from, to) }

  middle = from + ((to - from) / 2).round_up(group.most_primes)
  if to - from < primes_for_a_core {
    // allow(deep-input): each level halves the primes.
    (low, high) = (add_up(shares, from, middle), add_up(shares, middle, to))
    whole = Subtotal {
      product: low.product.times(high.product),
      sums: List.filled_by(shares.count, i => joined_sum(low, high, i)),
    }

    proof halves_make_whole(whole, low, high, shares, from, middle, to)
    return whole
  }

  (low, high) =
    parallel.both_complete(() => add_up(shares, from, middle), () => add_up(shares, middle, to))

  (product, sums) = parallel.both_complete(
    () => low.product.times(high.product),
    () => parallel.filled_by(shares.count, i => joined_sum(low, high, i)),
  )

  whole = Subtotal { product, sums }
  proof halves_make_whole(whole, low, high, shares, from, middle, to)
  whole
}

fn joined_sum(low: Subtotal, high: Subtotal, i: Size) -> Natural {
  natural.sum_of_products(low.sums[i], high.product, high.sums[i], low.product)
}

simd fn add_up_group(shares: Shares, from: Size, to: Size) -> Subtotal {
  require from <= to <= shares.primes.size, to - from <= group.most_primes
  claim result.is_for(shares, from, to)

  own = shares.primes[from..to]
  of_primes = Group.new(own)
  proof group.product_fits(own)
  var sums = List<Natural>()
  for i in 0..shares.count {
    of_number = gathered(shares.table, i, from, to)
    places = of_primes.sum(of_number)
    proof group.sums_combine(
      of_primes.cofactors,
      own,
      of_number[..own.size],
      places,
      group.limb_count,
    )
    proof chinese.combined_is_small(own, of_number[..own.size])
    sums.push(carried(places))
  }

  Subtotal { product: carried(of_primes.product), sums }
}

inline fn gathered(shares: [List<Lanes>], i: Size, from: Size, to: Size) -> group.Shares {
  require from <= to <= from + group.most_primes
  claim result[..to - from] == shares_of(shares, i, from, to)

  var of_number: group.Shares = [0; 2 * width]
  for at in from..to { of_number[at - from] = shares[at / width][i][at % width] }

  of_number
}

fn carried(places: Places) -> Natural {
  proved require natural.total_of(places) < natural.place(group.limb_count)
  claim result.value() == natural.total_of(places)

  natural.carried(places.size, proof_only(places[..]), at => places[at])
}

// Returns the number nearest to zero that differs from `n` by a multiple of the modulus. The
// quotient has to fit in 32 bits.
fn nearest_to_zero(n: Natural, modulus: Natural) -> Integer {
  claim modulus.value() == 0 or congruent(result.value(), n.value(), modulus.value())
  claim 2 * result.value().abs() <= modulus.value()

  // The leading limbs give the nearest multiple, or if two are about as near, one of them.
  lower = max(modulus.limbs.size - 3, 0)
  quotient =
    (n.leading(lower) / modulus.leading(lower)).round().to_int() else panic("a modulus isn't zero")
  multiple = modulus.times_word(u32(quotient))

  is_below = n.is_less_than(multiple)
  distance = if is_below { multiple.minus(n) } else { n.minus(multiple) }
  other_way = modulus.minus(distance)
  if other_way.is_less_than(distance) {
    integer.with_sign(not is_below, other_way)
  } else {
    integer.with_sign(is_below, distance)
  }
}
