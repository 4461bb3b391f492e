// Takes big integers into the lanes.

import ./integer { Integer }
import ./lanes { Lanes, Moduli, width }
import ./natural { base }

// A number's residue is the sum of its limbs, each times the weight of its place.
pub type Reducer { pub readonly moduli: Moduli, weights: List<Lanes> }

// The reducer takes numbers of up to `longest` limbs.
pub simd fn Reducer.new(moduli: Moduli, longest: Size) -> Reducer {
  step = moduli.encode(base)
  var weights = List<Lanes>(), weight = moduli.radix
  for _ in 0..longest {
    weights.push(weight)
    weight = moduli.multiply(weight, step)
  }

  Reducer { moduli, weights }
}

pub inline fn Reducer.residue(self, n: Integer) -> Lanes {
  magnitude = @moduli.sum_of_products(n.limb_count(), at => ([n.limb(at); width], @weights[at]))

  // Signs are often random, so a branch here would be mispredicted half the time.
  [magnitude, @moduli.negate(magnitude)][Int(n.is_negative)]
}
