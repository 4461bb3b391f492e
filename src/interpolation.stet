// The determinant of a square of polynomials, from its values at the whole numbers around zero.

import ./lanczos { Polynomial }
import ./lanes { Lanes, Moduli, Wide, tile, width }
import ./moments { Moments }
import ./pivots { Outcome, Pivots }
import ./small { Grid }
import ./tiles { Factors, Splits, Tiling }

// The remainders are those of the coefficients of det(xI - A), lowest first. Returns none if the
// moments couldn't be eliminated.
pub simd fn characteristic_polynomial(found: Moments, moduli: Moduli) -> Outcome? {
  claim if result is some(outcome) { outcome.moduli == moduli }

  (tiling, shape) = (Tiling.new(moduli), found.shape)
  var pivots = Pivots.new()
  polynomial = try lanczos.last_polynomial(found, tiling, edit pivots)
  var remainders = determinant(polynomial, tiling, edit pivots)

  // The padding multiplied the polynomial by x^k + 1.
  remainders.truncate(shape.size + 1)
  if shape.padding() > 0 {
    for at in shape.padding()..remainders.size {
      remainders[at] = moduli.add(remainders[at], moduli.negate(remainders[at - shape.padding()]))
    }
  }

  Outcome.new(moduli, pivots, remainders)
}

// Returns the ordinary remainders of its coefficients, lowest first.
pub simd fn determinant(
  polynomial: Polynomial,
  tiling: Tiling,
  edit pivots: Pivots,
) -> List<Lanes> {
  claim tiling.moduli.are_tight(result)

  degree = polynomial[0].size - polynomial.size * tile
  interpolate(values_around_zero(polynomial, degree / 2, tiling, edit pivots), tiling.moduli)
}

// Returns the determinants at `-reach..=reach`. The even and odd terms are added up apart, so that
// they serve for both x and -x.
simd fn values_around_zero(
  polynomial: Polynomial,
  reach: Size,
  tiling: Tiling,
  edit pivots: Pivots,
) -> List<Lanes> {
  claim tiling.moduli.are_tight(result)

  (moduli, block) = (tiling.moduli, polynomial.size * tile)
  terms = polynomial[0].size / block
  evens = terms.ceil_div(2)
  coefficients = evens_first(polynomial, tiling)
  var values = List.filled(2 * reach + 1, lanes.zero)
  var powers = List.filled(terms, tiles.zero_splits)
  var grids = List.filled_by(2 * tile, _ => Grid.zero(block))
  for first in 0..=reach by tile {
    invariant moduli.are_tight(values) and every grid in grids { moduli.are_loose(grid.cells) }

    put_powers(edit powers, first, tiling)
    for at, of_strip in coefficients {
      var even = tiles.zero_tile
      tiling.add_products(edit even, powers[..evens], of_strip[..evens])
      var of_even = [tiles.zero_splits; tile]
      for i in 0..tile { of_even[i] = tiling.reduce(even[i]) }

      var odd = tiles.zero_tile
      tiling.add_products(edit odd, powers[evens..], of_strip[evens..])
      for i in 0..tile {
        of_odd = tiling.reduce(odd[i])
        for j in 0..tile {
          (a, b) = (tiling.residue(of_even[i][j]), tiling.residue(of_odd[j]))
          grids[2 * i].cells[at * tile + j] = moduli.loose_sum(a, b)
          grids[2 * i + 1].cells[at * tile + j] = moduli.loose_sum(a, moduli.minus(b))
        }
      }
    }

    for x in first..min(first + tile, reach + 1) {
      values[reach + x] = grids[2 * (x - first)].determinant(moduli, edit pivots)
      values[reach - x] = grids[2 * (x - first) + 1].determinant(moduli, edit pivots)
    }
  }

  values
}

// Where a term goes, when the even ones come first.
inline fn position(degree: Size, terms: Size) -> Size {
  degree / 2 + degree % 2 * terms.ceil_div(2)
}

// `[(row * block + column) / tile][position of the term]`.
simd fn evens_first(polynomial: Polynomial, tiling: Tiling) -> List<List<Factors>> {
  block = polynomial.size * tile
  terms = polynomial[0].size / block
  var coefficients =
    List.filled_by(block * block / tile, _ => List.filled(terms, tiles.zero_factors))
  for at, edit of_strip in coefficients {
    for degree in 0..terms {
      splits = polynomial[at % polynomial.size][degree * block + at / polynomial.size]
      of_strip[position(degree, terms)] = tiling.factors(splits)
    }
  }

  coefficients
}

// Finds the powers of four numbers, from `first` on.
simd fn put_powers(edit powers: [Splits], first: Size, tiling: Tiling) {
  moduli = tiling.moduli
  var raised: [Wide; tile] = [[1; width]; tile], forms: [Wide; tile] = [[0; width]; tile]
  for i in 0..tile { forms[i] = lanes.widen(moduli.encode(u32(first + i))) }
  for degree in 0..powers.size {
    edit splits = powers[position(degree, powers.size)]
    for i in 0..tile {
      splits[i] = tiling.split(moduli.tighten(raised[i]))
      raised[i] = moduli.times(raised[i], forms[i])
    }
  }
}

// Returns the coefficients of the polynomial that has these values at `-reach..=reach`, by Newton's
// formula. There have to be fewer values than any prime.
simd fn interpolate(values: [Lanes], moduli: Moduli) -> List<Lanes> {
  require values.size % 2 == 1
  proved require moduli.are_tight(values)
  claim moduli.are_tight(result)

  degree = values.size - 1
  var differences = List<Wide>.filled(values.size, [0; width])
  for at, value in values { differences[at] = lanes.widen(value) }
  for order in 1..=degree {
    var before = copy differences[order - 1]
    for edit difference in differences[order..] {
      before = replace(edit difference, moduli.loose_sum(difference, moduli.minus(before)))
    }
  }

  var factorial = moduli.one
  for n in 1..=degree {
    factorial = moduli.multiply(factorial, moduli.encode(u32(n)))
  }

  // Horner's rule, in place. Each difference is divided by the factorial of its order.
  var inverse = moduli.invert(factorial)
  one = lanes.widen(moduli.one)
  for order in reverse 0..=degree {
    invariant moduli.are_loose(differences) and moduli.is_tight(inverse)

    point = moduli.add(moduli.encode(u32(order)), moduli.negate(moduli.encode(u32(degree / 2))))
    negated_point = moduli.minus(lanes.widen(point))
    edit terms = differences[order..]
    terms[0] = moduli.times(terms[0], lanes.widen(inverse))
    for at in 0..terms.size - 1 {
      terms[at] = moduli.combine(terms[at], one, terms[at + 1], negated_point)
    }

    inverse = moduli.multiply(inverse, moduli.encode(u32(order)))
  }

  var coefficients = List.filled(values.size, lanes.zero)
  for at, term in differences { coefficients[at] = moduli.tighten(term) }
  coefficients
}
