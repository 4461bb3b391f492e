// Takes big integers into the lanes.

part proofs/reducer

import ./halves {
  Factor, Halves, Vector, are_digits, digit_bits, dot, high_of, low_of, vector_size,
}
import ./lanes { Lane, Lanes, Moduli, Strip, Sums, Wide, tile, width }
import ./modular { congruent }
import ./packed { Bundle, Packed, Radix, has_small_digits, largest_digit, number_in, worth }

// This many pairs of digits, times digits of weights, fit in a sum of 32 bits.
const run = (1 << 31) / (2 * largest_digit * (1 << (digit_bits - 1)))

// A longer number is taken in stretches of this many pairs, by Horner's rule.
const stretch = 4 * run

// A stretch adds up to less than 2^48 either way. The prime times 2 to this power keeps it
// positive.
const lift_bits = 21

// A number's residue is the sum of its digits, each times the weight of its place.
pub type Reducer {
  pub readonly moduli: Moduli,
  // The low digits of each pair of weights, and then their high digits.
  weights: List<Vector>,
  // The form of what a 1 is worth after a whole stretch.
  stride: Wide,
  pub readonly radix: ProofOnly<Radix>,
}
  claim every place in 0..@weights.size { are_weights(@weights[place], @moduli, @radix, place) }
  claim @weights.size <= stretch and @moduli.is_loose(@stride)
  claim every k in 0..width {
    @moduli.agree(k, @moduli.shrunk(k, @stride[k]), worth(@radix, @weights.size))
  }

// The reducer takes bundles of up to `longest` pairs of digits.
pub simd fn Reducer.new(moduli: Moduli, radix: Radix, longest: Size) -> Reducer {
  claim result.moduli == moduli and result.radix == radix

  step = moduli.encode(u32(radix))
  double_step = moduli.multiply(step, step)
  var weights = List.filled(min(longest, stretch), halves.zeros), weight = moduli.radix
  prove every k in 0..width { is_weight(weight[k], moduli, k, 1) } by { first_weight(moduli, k) }
  for place, edit of_pair in weights {
    of_pair =
      next_weights(moduli, edit weight, step, double_step, proof_only(radix), proof_only(place))
  }

  stride = lanes.widen(moduli.decode(weight))
  prove every k in 0..width {
    moduli.agree(k, moduli.shrunk(k, stride[k]), worth(radix, weights.size))
  } by {
    last_weight(moduli, k, weight[k], stride[k], worth(radix, weights.size))
  }

  Reducer { moduli, weights, stride, radix: proof_only(radix) }
}

// Returns the digits of a pair of weights, and moves on to the first of the next pair.
inline fn next_weights(
  moduli: Moduli,
  edit weight: Lanes,
  step: Lanes,
  double_step: Lanes,
  radix: ProofOnly<Radix>,
  place: ProofOnly<Size>,
) -> Vector {
  proved require moduli.is_tight(weight), moduli.is_tight(step), moduli.is_tight(double_step)
  proved require every k in 0..width {
    is_weight(weight[k], moduli, k, worth(radix, place))
      and moduli.agree(k, moduli.shrunk(k, step[k]), radix)
      and moduli.agree(k, double_step[k], moduli.shrunk(k, step[k] * step[k]))
  }

  claim are_weights(result, moduli, radix, place) and moduli.is_tight(weight)
  claim every k in 0..width { is_weight(weight[k], moduli, k, worth(radix, place + 1)) }

  for_high = moduli.multiply(weight, step)
  factor = Factor.of(moduli, weight, for_high)
  weight = moduli.multiply(weight, double_step)
  prove every k in 0..width {
    weighs(factor.low[k], factor.high[k], moduli, k, radix, place)
      and is_weight(weight[k], moduli, k, worth(radix, place + 1))
  } by {
    weight_grows(moduli, k, (old weight)[k], worth(radix, place), step[k], radix, for_high[k])

    weight_grows(
      moduli,
      k,
      (old weight)[k],
      worth(radix, place),
      double_step[k],
      radix * radix,
      weight[k],
    )
    digits_weigh(
      factor.low[k],
      factor.high[k],
      moduli,
      k,
      radix,
      place,
      (old weight)[k],
      for_high[k],
    )
  }

  halves.joined(factor.low, factor.high)
}

pub fn Reducer.for_matrix(matrix: Packed, moduli: Moduli) -> Reducer {
  claim result.moduli == moduli and result.radix == packed.decimal_radix

  Reducer.new(moduli, packed.decimal_radix, matrix.longest)
}

// Returns the forms of all the entries, in rows, without the padding.
pub simd fn residues(matrix: Packed, moduli: Moduli) -> List<List<Lanes>> {
  claim every at in 0..result.size { moduli.are_tight(result[at]) }

  reducer = Reducer.for_matrix(matrix, moduli)
  var rows = List.filled_by(
    matrix.size.round_up(tile),
    _ => List.filled(matrix.column_count.round_up(tile), lanes.zero),
  )
  for t, of_rows in matrix.bundles {
    for u, bundle in of_rows {
      reducer.reduce(bundle, (i, strip) => {
        edit entries = rows[t * tile + i][u * tile..][..tile]
        for j in 0..tile { entries[j] = strip[j] }
      })
    }
  }

  rows.truncate(matrix.size)
  for edit row in rows { row.truncate(matrix.column_count) }
  rows
}

// Gives the bundle's numbers to `put`, in fours, with the position of each four.
pub inline fn Reducer.reduce(self, bundle: Bundle, put: fn(Size, Strip)) {
  proved require has_small_digits(bundle)

  var residues: [Wide; vector_size] = [[0; width]; vector_size]
  @find_residues(bundle, edit residues)
  for i in 0..tile { put(i, @strip_at(residues, i, proof_only(bundle))) }
}

// Whether this is the form of the bundle's number at that position.
pub spec fn Reducer.is_form(self, residue: Int, k: Lane, bundle: [Vector], at: Int) -> Bool {
  opaque

  require 0 <= at < vector_size

  @moduli.agree(k, @moduli.shrunk(k, residue), number_in(bundle, at, @radix))
}

inline fn Reducer.strip_at(
  self,
  residues: [Wide; vector_size],
  i: Size,
  bundle: ProofOnly<Bundle>,
) -> Strip {
  require i < tile
  proved require @are_forms(residues, bundle)
  claim every j in 0..tile { @moduli.is_tight(result[j]) }
  claim every j in 0..tile {
    every k in 0..width { @is_form(result[j][k], k, bundle, i * tile + j) }
  }

  var strip: Strip = [lanes.zero; tile]
  for j in 0..tile {
    strip[j] = @moduli.tighten(residues[i * tile + j])
    prove every k in 0..width { @is_form(strip[j][k], k, bundle, i * tile + j) } by {
      same_form(self, k, residues[i * tile + j][k], strip[j][k], bundle, i * tile + j)
    }
  }

  strip
}

simd fn Reducer.find_residues(self, bundle: Bundle, edit residues: [Wide; vector_size]) {
  require bundle.size <= @weights.size or @weights.size == stretch
  proved require has_small_digits(bundle), residues == [[0; width]; vector_size]
  claim @are_forms(residues, bundle)

  var lift: Sums = [0; width]
  for k in 0..width { lift[k] = @moduli.primes[k] <<% lift_bits }

  for at in reverse 0..bundle.size.ceil_div(stretch) {
    invariant @are_forms(residues, bundle[min(at * stretch, bundle.size)..])

    pairs = bundle.chunk_up_to(at, stretch)
    spec rest = bundle[at * stretch..]
    @prepend(pairs, lift, edit residues, proof_only(rest))
  }
}

// Takes the forms of the numbers that follow the pairs to those of the whole numbers.
inline fn Reducer.prepend(
  self,
  pairs: [Vector],
  lift: Sums,
  edit residues: [Wide; vector_size],
  whole: ProofOnly<Bundle>,
) {
  proved require pairs.size <= min(whole.size, @weights.size), pairs == whole[..pairs.size]
  proved require pairs.size == whole.size or pairs.size == @weights.size
  proved require has_small_digits(pairs), @are_forms(residues, whole[pairs.size..])
  proved require every k in 0..width { lift[k] == @moduli.primes[k] * (1 << lift_bits) }
  claim @are_forms(residues, whole)

  for i in 0..vector_size {
    invariant every later in i..vector_size { residues[later] == (old residues)[later] }
    invariant every done in 0..i {
      every k in 0..width {
        residues[done][k] == lift[k] + (old residues)[done][k] * @stride[k]
      }
    }

    var sums = copy lift
    lanes.add_wide_product(edit sums, residues[i], @stride)
    residues[i] = sums
  }

  spec lifted = residues
  prove every i in 0..vector_size {
    every k in 0..width { 1 << 48 <= lifted[i][k] < 1 << 59 }
  } by {
    modular.sizes_multiply((old residues)[i][k], @stride[k], 1 << 29, 1 << 29)
  }

  add_stretch(edit residues, pairs, @weights)
  spec sums = residues
  for i in 0..vector_size {
    invariant every later in i..vector_size { residues[later] == sums[later] }
    invariant every done in 0..i { @is_loose_form(residues[done], whole, done) }

    prove every k in 0..width { sums[i][k] < @moduli.primes[k] * (1 << 32) } by {
      stretch_fits((old residues)[i][k], @stride[k], @moduli.primes[k], sums[i][k])
    }

    residues[i] = @moduli.shrink(residues[i])
    prove every k in 0..width { @is_form(residues[i][k], k, whole, i) } by {
      horner_step(self, k, whole, pairs.size, i, (old residues)[i][k], sums[i][k], residues[i][k])
    }
  }
}

inline fn add_stretch(edit totals: [Sums; vector_size], pairs: [Vector], weights: [Vector]) {
  proved require pairs.size <= min(weights.size, stretch), are_in_range(pairs, weights)
  proved require every i in 0..vector_size {
    every k in 0..width { 1 << 48 <= totals[i][k] < 1 << 59 }
  }

  claim have_added(totals, old totals, pairs, weights, pairs.size)

  for at in 0..pairs.size.ceil_div(run) {
    invariant have_added(totals, old totals, pairs, weights, min(at * run, pairs.size))

    (start, end) = (at * run, min((at + 1) * run, pairs.size))
    spec before = totals
    add_run(edit totals, pairs[start..end], weights[start..end])
  }
}

inline fn add_run(edit totals: [Sums; vector_size], pairs: [Vector], weights: [Vector]) {
  require pairs.size == weights.size
  proved require pairs.size <= run, are_in_range(pairs, weights)
  proved require every i in 0..vector_size {
    every k in 0..width { 1 << 46 <= totals[i][k] < 1 << 60 }
  }

  claim have_added(totals, old totals, pairs, weights, pairs.size)

  var sums: [Vector; vector_size] = [halves.zeros; vector_size]
  for at in 0..pairs.size {
    weight = copy weights[at]
    for i in 0..vector_size {
      invariant every j in 0..vector_size { are_dots(sums[j], pairs, weights, j, at + Int(j < i)) }

      spec before = sums[i]
      halves.add_products(edit sums[i], [pairs[at][i]; vector_size], weight)
      proof adds_a_dot(before, sums[i], pairs, weights, i, at)
    }
  }

  for i in 0..vector_size { add_both_digits(edit totals[i], sums[i]) }
}

inline fn add_both_digits(edit totals: Sums, sums: Vector) {
  proved require every k in 0..width { 1 << 46 <= totals[k] < 1 << 60 }
  claim every k in 0..width {
    totals[k] == (old totals)[k] + sums[k] + sums[width + k] * (1 << digit_bits)
  }

  for k in 0..width {
    totals[k] = totals[k] +% u64.wrap(Int(sums[k]) +% (Int(sums[width + k]) <<% digit_bits))
  }
}
