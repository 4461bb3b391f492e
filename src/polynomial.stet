// Products of polynomials in every lane. Their coefficients go from the lowest power up.

import ./lanes { Lanes, Moduli, width }

// Adds the factor times each term to the sum beside it.
pub simd fn add_multiple(moduli: Moduli, edit sums: [Lanes], factor: Lanes, terms: [Lanes]) {
  require sums.size == terms.size
  proved require moduli.are_tight(sums), moduli.is_tight(factor)
  claim moduli.are_tight(sums)

  for at, edit sum in sums { sum = moduli.add(sum, moduli.multiply(terms[at], factor)) }
}

// The first polynomial and the product are ordinary remainders, and the second is in forms.
pub fn product(moduli: Moduli, remainders: [Lanes], forms: [Lanes]) -> List<Lanes> {
  proved require moduli.are_tight(forms)

  var sums = List.filled(remainders.size + forms.size - 1, lanes.zero)
  for degree, form in forms {
    add_multiple(moduli, edit sums[degree..][..remainders.size], form, remainders)
  }

  sums
}

// These are all ordinary remainders.
pub fn product_of_all(moduli: Moduli, factors: [List<Lanes>]) -> List<Lanes> {
  var total: List<Lanes> = [[1; width]]
  for factor in factors {
    total =
      product(moduli, total, factor.map(remainder => moduli.multiply(remainder, moduli.radix)))
  }

  total
}

// Multiplies the coefficient of x^k by `factor^(degree - k)`, which multiplies every root by the
// factor. That's a form, and the rest are ordinary remainders.
pub fn scaled(moduli: Moduli, remainders: [Lanes], factor: Lanes, degree: Size) -> List<Lanes> {
  proved require moduli.is_tight(factor)

  var found = copy remainders, power = moduli.power(factor, degree + 1 - remainders.size)
  for at in reverse 0..found.size {
    found[at] = moduli.multiply(found[at], power)
    power = moduli.multiply(power, factor)
  }

  found
}
