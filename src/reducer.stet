// Takes big integers into the lanes.

import ./halves { Factor, Vector, digit_bits, vector_size }
import ./lanes { Moduli, Strip, Sums, Wide, tile, width }
import ./packed { Bundle, Packed, Radix, largest_digit }

// This many pairs of digits, times digits of weights, fit in a sum of 32 bits.
const run = (1 << 31) / (2 * largest_digit * (1 << (digit_bits - 1)))

// A longer number is taken in stretches of this many pairs, by Horner's rule.
const stretch = 4 * run

// A number's residue is the sum of its digits, each times the weight of its place.
pub type Reducer {
  pub readonly moduli: Moduli,
  // The low digits of each pair of weights, and then their high digits.
  weights: List<Vector>,
  // The form of what a 1 is worth after a whole stretch.
  stride: Wide,
}

// The reducer takes bundles of up to `longest` pairs of digits.
pub simd fn Reducer.new(moduli: Moduli, radix: Radix, longest: Size) -> Reducer {
  step = moduli.encode(u32(radix))
  double_step = moduli.multiply(step, step)
  var weights = List.filled(min(longest, stretch), halves.zeros), weight = moduli.radix
  for edit of_pair in weights {
    invariant moduli.is_tight(weight)

    factor = Factor.of(moduli, weight, moduli.multiply(weight, step))
    of_pair = halves.joined(factor.low, factor.high)
    weight = moduli.multiply(weight, double_step)
  }

  Reducer { moduli, weights, stride: lanes.widen(moduli.decode(weight)) }
}

pub fn Reducer.for_matrix(matrix: Packed, moduli: Moduli) -> Reducer {
  Reducer.new(moduli, packed.decimal_radix, matrix.longest)
}

// Gives the bundle's numbers to `put`, in fours, with the position of each four.
pub inline fn Reducer.reduce(self, bundle: Bundle, put: fn(Size, Strip)) {
  var residues: [Wide; vector_size] = [[0; width]; vector_size]
  @find_residues(bundle, edit residues)
  for i in 0..tile {
    var strip: Strip = [lanes.zero; tile]
    for j in 0..tile { strip[j] = @moduli.tighten(residues[i * tile + j]) }
    put(i, strip)
  }
}

// The residues have to start at zero.
simd fn Reducer.find_residues(self, bundle: Bundle, edit residues: [Wide; vector_size]) {
  // A stretch adds up to less than 2^48 either way, so this multiple keeps the sums positive.
  var lift: Sums = [0; width]
  for k in 0..width { lift[k] = @moduli.primes[k] <<% 21 }

  for at in reverse 0..bundle.size.ceil_div(stretch) {
    pairs = bundle.chunk_up_to(at, stretch)
    for i in 0..vector_size {
      var sums = copy lift
      lanes.add_wide_product(edit sums, residues[i], @stride)
      residues[i] = sums
    }

    for start in 0..pairs.size by run {
      end = min(start + run, pairs.size)
      add_run(edit residues, pairs[start..end], @weights[start..end])
    }

    for i in 0..vector_size { residues[i] = @moduli.shrink(residues[i]) }
  }
}

inline fn add_run(edit totals: [Sums; vector_size], pairs: [Vector], weights: [Vector]) {
  require pairs.size == weights.size

  var sums: [Vector; vector_size] = [halves.zeros; vector_size]
  for at in 0..pairs.size {
    weight = copy weights[at]
    for i in 0..vector_size {
      halves.add_products(edit sums[i], [pairs[at][i]; vector_size], weight)
    }
  }

  for i in 0..vector_size { add_both_digits(edit totals[i], sums[i]) }
}

inline fn add_both_digits(edit totals: Sums, sums: Vector) {
  for k in 0..width {
    totals[k] = totals[k] +% u64.wrap(Int(sums[k]) +% (Int(sums[width + k]) <<% digit_bits))
  }
}
