// Why a number's digits times their weights add up to its form, and why those sums don't wrap.

part of reducer

const largest_dot = 2 * largest_digit * (1 << (digit_bits - 1))
const largest_weighted = largest_dot * (1 + (1 << digit_bits))

// A weight is reduced twice on its way to being read, once with the sum and once as a form.
spec fn is_weight(weight: Int, moduli: Moduli, k: Lane, of: Int) -> Bool {
  opaque

  moduli.agree(k, moduli.shrunk(k, moduli.shrunk(k, weight)), of)
}

spec fn is_short(digits: Halves) -> Bool {
  max(Int(low_of(digits)).abs(), Int(high_of(digits)).abs()) <= 1 << (digit_bits - 1)
}

spec fn weighs(low: Halves, high: Halves, moduli: Moduli, k: Lane, radix: Int, place: Int) -> Bool {
  is_short(low)
    and is_short(high)
    and is_weight(low_of(low) + low_of(high) * (1 << digit_bits), moduli, k, worth(radix, place))
    and is_weight(
      high_of(low) + high_of(high) * (1 << digit_bits),
      moduli,
      k,
      worth(radix, place) * radix,
    )
}

spec fn are_weights(weights: Vector, moduli: Moduli, radix: Int, place: Int) -> Bool {
  (every m in 0..vector_size { is_short(weights[m]) }) and every k in 0..width {
    weighs(weights[k], weights[width + k], moduli, k, radix, place)
  }
}

spec fn Reducer.is_loose_form(self, residue: Wide, bundle: [Vector], at: Int) -> Bool {
  require 0 <= at < vector_size

  @moduli.is_loose(residue) and every k in 0..width { @is_form(residue[k], k, bundle, at) }
}

spec fn Reducer.are_forms(self, residues: [Wide; vector_size], bundle: [Vector]) -> Bool {
  every at in 0..vector_size { @is_loose_form(residues[at], bundle, at) }
}

proof fn first_weight(moduli: Moduli, k: Lane) {
  claim is_weight(moduli.radix[k], moduli, k, 1)

  lanes.constants(moduli, k)
}

proof fn last_weight(moduli: Moduli, k: Lane, weight: Int, stride: Int, of: Int) {
  require is_weight(weight, moduli, k, of), moduli.agree(k, stride, moduli.shrunk(k, weight))
  claim moduli.agree(k, moduli.shrunk(k, stride), of)
}

proof fn weight_grows(
  moduli: Moduli,
  k: Lane,
  weight: Int,
  of: Int,
  form: Int,
  factor: Int,
  next: Int,
) {
  require is_weight(weight, moduli, k, of), moduli.agree(k, moduli.shrunk(k, form), factor)
  require moduli.agree(k, next, moduli.shrunk(k, weight * form))
  claim is_weight(next, moduli, k, of * factor)
}

proof fn digits_weigh(
  low: Halves,
  high: Halves,
  moduli: Moduli,
  k: Lane,
  radix: Int,
  place: Int,
  for_low: Int,
  for_high: Int,
) {
  require is_weight(for_low, moduli, k, worth(radix, place))
  require is_weight(for_high, moduli, k, worth(radix, place) * radix)
  require are_digits(low_of(low), low_of(high), for_low, moduli.primes[k])
  require are_digits(high_of(low), high_of(high), for_high, moduli.primes[k])
  claim weighs(low, high, moduli, k, radix, place)
}

proof fn same_form(reducer: Reducer, k: Lane, form: Int, same: Int, bundle: [Vector], at: Int) {
  require 0 <= at < vector_size,
    reducer.is_form(form, k, bundle, at),
    reducer.moduli.agree(k, same, form)
  claim reducer.is_form(same, k, bundle, at)
}

spec fn are_in_range(pairs: [Vector], weights: [Vector]) -> Bool {
  has_small_digits(pairs) and every place in 0..weights.size {
    every m in 0..vector_size { is_short(weights[place][m]) }
  }
}

// The first `count` pairs of number i, times position m of their weights.
spec fn dots(pairs: [Vector], weights: [Vector], i: Int, m: Int, count: Int) -> Int {
  require 0 <= i < vector_size, 0 <= m < vector_size, count <= min(pairs.size, weights.size)
  decreases max(count, 0)

  if count <= 0 { return 0 }
  dots(pairs, weights, i, m, count - 1) + dot(pairs[count - 1][i], weights[count - 1][m])
}

// The same for both digits of lane k's weights.
spec fn weighted(pairs: [Vector], weights: [Vector], i: Int, k: Lane, count: Int) -> Int {
  require 0 <= i < vector_size, count <= min(pairs.size, weights.size)

  dots(pairs, weights, i, k, count) + dots(pairs, weights, i, width + k, count) * (1 << digit_bits)
}

spec fn are_dots(sums: Vector, pairs: [Vector], weights: [Vector], i: Int, count: Int) -> Bool {
  require 0 <= i < vector_size, count <= min(pairs.size, weights.size)

  every m in 0..vector_size {
    sums[m] == dots(pairs, weights, i, m, count) and Int(sums[m]).abs() <= count * largest_dot
  }
}

spec fn have_added(
  totals: [Sums; vector_size],
  before: [Sums; vector_size],
  pairs: [Vector],
  weights: [Vector],
  count: Int,
) -> Bool {
  require count <= min(pairs.size, weights.size)

  every i in 0..vector_size {
    every k in 0..width {
      totals[i][k] == before[i][k] + weighted(pairs, weights, i, k, count)
        and weighted(pairs, weights, i, k, count).abs() <= count * largest_weighted
    }
  }
}

proof fn dot_is_small(digits: Halves, weight: Halves) {
  require packed.are_small(digits), is_short(weight)
  claim dot(digits, weight).abs() <= largest_dot
}

proof fn adds_a_dot(
  before: Vector,
  after: Vector,
  pairs: [Vector],
  weights: [Vector],
  i: Int,
  at: Int,
) {
  require 0 <= i < vector_size, 0 <= at < min(pairs.size, weights.size), at < run
  require are_in_range(pairs, weights), are_dots(before, pairs, weights, i, at)
  require every m in 0..vector_size {
    halves.is_exact(before[m] + dot(pairs[at][i], weights[at][m]), after[m])
  }

  claim are_dots(after, pairs, weights, i, at + 1)

  prove every m in 0..vector_size { dot(pairs[at][i], weights[at][m]).abs() <= largest_dot } by {
    dot_is_small(pairs[at][i], weights[at][m])
  }
}

proof fn stretch_fits(residue: Int, stride: Int, prime: Int, sum: Int) {
  require 0 <= residue < 2 * prime, 0 <= stride < 2 * prime, 1 << 27 <= prime < 1 << 28
  require sum <= prime * (1 << lift_bits) + residue * stride + stretch * largest_weighted
  claim sum < prime * (1 << 32)
}

proof fn weight_adds(moduli: Moduli, k: Lane, a: Int, of_a: Int, times: Int, b: Int, of_b: Int) {
  require is_weight(a, moduli, k, of_a), is_weight(b, moduli, k, of_b)
  claim is_weight(a + times * b, moduli, k, of_a + times * of_b)
}

proof fn weighted_is_number(reducer: Reducer, k: Lane, pairs: [Vector], i: Int, count: Int) {
  require 0 <= i < vector_size, 0 <= count <= min(pairs.size, reducer.weights.size)
  decreases count
  claim is_weight(
    weighted(pairs, reducer.weights, i, k, count),
    reducer.moduli,
    k,
    number_in(pairs[..count], i, reducer.radix),
  )

  if count == 0 { return }
  top = count - 1
  weighted_is_number(reducer, k, pairs, i, top)
  (digits, low, high) = (pairs[top][i], reducer.weights[top][k], reducer.weights[top][width + k])
  (sum, number) =
    (weighted(pairs, reducer.weights, i, k, top), number_in(pairs[..top], i, reducer.radix))
  for_low = low_of(low) + low_of(high) * (1 << digit_bits)
  for_high = high_of(low) + high_of(high) * (1 << digit_bits)
  unit = worth(reducer.radix, top)
  weight_adds(reducer.moduli, k, sum, number, low_of(digits), for_low, unit)
  weight_adds(
    reducer.moduli,
    k,
    sum + low_of(digits) * for_low,
    number + low_of(digits) * unit,
    high_of(digits),
    for_high,
    unit * reducer.radix,
  )
}

proof fn horner_step(
  reducer: Reducer,
  k: Lane,
  whole: [Vector],
  count: Int,
  i: Int,
  above: Int,
  sum: Int,
  residue: Int,
) {
  spec moduli = reducer.moduli

  require 0 <= i < vector_size, 0 <= count <= min(whole.size, reducer.weights.size)
  require count == whole.size or count == reducer.weights.size
  require reducer.is_form(above, k, whole[count..], i)
  require sum
    == moduli.primes[k] * (1 << lift_bits)
      + above * reducer.stride[k]
      + weighted(whole[..count], reducer.weights, i, k, count)
  require moduli.agree(k, residue, moduli.shrunk(k, sum))

  claim reducer.is_form(residue, k, whole, i)

  weighted_is_number(reducer, k, whole[..count], i, count)
  packed.number_of_parts(whole, i, reducer.radix, count)
  (low, high) =
    (number_in(whole[..count], i, reducer.radix), number_in(whole[count..], i, reducer.radix))
  parts_join(
    moduli,
    k,
    above,
    high,
    reducer.stride[k],
    worth(reducer.radix, reducer.weights.size),
    weighted(whole[..count], reducer.weights, i, k, count),
    low,
    residue,
  )
}

proof fn parts_join(
  moduli: Moduli,
  k: Lane,
  above: Int,
  high: Int,
  stride: Int,
  unit: Int,
  sum: Int,
  low: Int,
  residue: Int,
) {
  require moduli.agree(k, moduli.shrunk(k, above), high),
    moduli.agree(k, moduli.shrunk(k, stride), unit)
  require is_weight(sum, moduli, k, low)
  require moduli.agree(
    k,
    residue,
    moduli.shrunk(k, moduli.primes[k] * (1 << lift_bits) + above * stride + sum),
  )
  claim moduli.agree(k, moduli.shrunk(k, residue), low + high * unit)

  unfold is_weight(sum, moduli, k, low)
}
