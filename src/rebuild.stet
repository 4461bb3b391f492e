// Rebuilds numbers from their remainders, by Garner's form of the Chinese remainder theorem.
//
// A number is first found in a mixed radix, as d0 + d1 * p0 + d2 * p0 * p1 and so on, where each
// digit is below its own prime. That needs only arithmetic in lanes.

import ./integer { Integer }
import ./lanes { Lanes, Moduli, width }
import ./natural { Natural }
import ./primes { Chosen, Prime }

// Returns the numbers nearest to zero that have these remainders. `remainders[batch][i]` has those
// of number i, for the batch of primes that starts at `batch * width`.
pub fn from_remainders(chosen: Chosen, remainders: [List<Lanes>], count: Size) -> List<Integer> {
  require remainders.size == chosen.primes.size.ceil_div(width)

  primes = chosen.primes
  var digits = List.filled(count, List<u32>())
  for batch, of_batch in remainders {
    push_digits(
      edit digits,
      primes[..min((batch + 1) * width, primes.size)],
      batch * width,
      of_batch,
    )
  }

  var product = Natural.of(1)
  for prime in primes { product.multiply_add(u32(prime), 0) }
  digits.map(of_number => nearest_to_zero(evaluate(of_number, primes), product))
}

// Gives each number its digits for the primes from `start` on.
simd fn push_digits(edit digits: [List<u32>], primes: [Prime], start: Size, remainders: [Lanes]) {
  moduli = Moduli.new(primes[start..])

  // A digit's place is the product of the primes before it.
  var places = List<Lanes>(), place = moduli.one
  for prime in primes {
    places.push(place)
    place = moduli.multiply(place, moduli.encode(u32(prime)))
  }

  var own_places = copy moduli.one
  for k in 0..primes.size - start { own_places[k] = places[start + k][k] }
  inverse_places = moduli.invert(own_places)

  // Only the places are in Montgomery's form, so a product with one is an ordinary remainder.
  for i, edit known in digits {
    var reached = moduli.sum_of_products(start, at => ([known[at]; width], places[at]))
    for k in 0..primes.size - start {
      missing = moduli.add(remainders[i], moduli.negate(reached))
      digit = moduli.multiply(missing, inverse_places)[k]
      known.push(digit)
      reached = moduli.add(reached, moduli.multiply([digit; width], places[start + k]))
    }
  }
}

// Horner's rule.
fn evaluate(digits: [u32], primes: [Prime]) -> Natural {
  require digits.size == primes.size

  var n = Natural.of(0)
  for at, digit in reverse digits { n.multiply_add(u32(primes[at]), digit) }
  n
}

// Returns `n` or `n - modulus`, whichever is nearer to zero.
fn nearest_to_zero(take n: Natural, modulus: Natural) -> Integer {
  below = modulus.minus(n)
  if below.is_less_than(n) { integer.with_sign(true, below) } else { integer.with_sign(false, n) }
}
