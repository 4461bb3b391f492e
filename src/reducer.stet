// Takes big integers into the lanes.

import ./integer { Integer }
import ./lanes { Lanes, Moduli, Sums, products_per_fold, width }
import ./natural { Limb }

const half_bits = natural.limb_bits / 2
const limbs_per_fold = products_per_fold / 2

// A number's residue is the sum of its half limbs, each times the weight of its place.
pub type Reducer { pub readonly moduli: Moduli, weights: List<Weights> }

type Weights { low: Lanes, high: Lanes }

// The reducer takes numbers of up to `longest` limbs.
pub simd fn Reducer.new(moduli: Moduli, longest: Size) -> Reducer {
  step = moduli.encode(1 << half_bits)
  var weights = List<Weights>(), low = moduli.radix
  for _ in 0..longest {
    high = moduli.multiply(low, step)
    weights.push(Weights { low, high })
    low = moduli.multiply(high, step)
  }

  Reducer { moduli, weights }
}

pub inline fn Reducer.residue(self, n: Integer) -> Lanes {
  magnitude = match n.magnitude.limbs {
    [] => lanes.zero
    [limb] => @short_residue(limb)
    else => @long_residue(n.magnitude.limbs)
  }

  // Signs are often random, so a branch here would be mispredicted half the time.
  [magnitude, @moduli.negate(magnitude)][Int(n.is_negative)]
}

inline fn Reducer.short_residue(self, limb: Limb) -> Lanes {
  var sums: Sums = [0; width]
  add_limb(edit sums, limb, @weights[0])
  @moduli.reduce(sums)
}

simd fn Reducer.long_residue(self, limbs: [Limb]) -> Lanes {
  require limbs.size <= @weights.size

  var sums: Sums = [0; width]
  for start in 0..limbs.size by limbs_per_fold {
    for at in start..min(start + limbs_per_fold, limbs.size) {
      add_limb(edit sums, limbs[at], @weights[at])
    }

    @moduli.fold(edit sums)
  }

  @moduli.reduce(sums)
}

inline fn add_limb(edit sums: Sums, limb: Limb, weights: Weights) {
  lanes.add_product(edit sums, [u32(limb % (1 << half_bits)); width], weights.low)
  lanes.add_product(edit sums, [u32(limb >> half_bits); width], weights.high)
}
