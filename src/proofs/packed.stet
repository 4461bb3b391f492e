// How the digits in a bundle relate to its numbers.

part of packed

spec fn digits_at(bundle: [Vector], place: Int, at: Int) -> Halves {
  require 0 <= at < vector_size

  if 0 <= place < bundle.size { bundle[place][at] } else { 0 }
}

spec fn is_free_from(bundle: [Vector], from: Int) -> Bool {
  every place in 0..bundle.size {
    every at in max(from, 0)..vector_size { bundle[place][at] == 0 }
  }
}

// Whether they differ only in the lowest places of one number.
spec fn differs_only_below(after: [Vector], before: [Vector], at: Int, end: Int) -> Bool {
  after.size >= before.size and every place in 0..after.size {
    every i in 0..vector_size {
      (i == at and place < end) or after[place][i] == digits_at(before, place, i)
    }
  }
}

spec fn signed(n: Integer, magnitude: Int) -> Int {
  if n.is_negative { -magnitude } else { magnitude }
}

proof fn same_digits(short: [Vector], long: [Vector], at: Int) {
  require 0 <= at < vector_size, short.size <= long.size
  require every place in 0..long.size { long[place][at] == digits_at(short, place, at) }
  decreases long.size
  claim number_in(short, at, decimal_radix) == number_in(long, at, decimal_radix)

  if long.size > 0 {
    same_digits(short[..min(short.size, long.size - 1)], long[..long.size - 1], at)
  }
}

proof fn worth_is_place(place: Int) {
  decreases max(place, 0)
  claim worth(decimal_radix, place) == natural.place(place)

  if place > 0 { worth_is_place(place - 1) }
}

proof fn takes_a_limb(
  before: [Vector],
  after: [Vector],
  at: Int,
  n: Integer,
  place: Int,
  carried: Int,
  carry: Int,
) {
  require 0 <= at < vector_size,
    0 <= place < n.limbs().size <= before.size,
    before.size == after.size
  require every lower in 0..place { after[lower][at] == before[lower][at] }
  require number_in(before[..place], at, decimal_radix)
    == signed(n, natural.value_of(n.limbs()[..place]) - carried * natural.place(place))
  require pair_value(after[place][at], decimal_radix)
    == signed(n, n.limbs()[place] + carried - carry * base)
  claim number_in(after[..place + 1], at, decimal_radix)
    == signed(n, natural.value_of(n.limbs()[..place + 1]) - carry * natural.place(place + 1))

  same_digits(before[..place], after[..place], at)
  worth_is_place(place)
}

pub proof fn worth_of_sum(radix: Int, a: Int, b: Int) {
  require a >= 0, b >= 0
  claim worth(radix, a + b) == worth(radix, a) * worth(radix, b)

  if b > 0 { worth_of_sum(radix, a, b - 1) }
}

pub proof fn number_of_parts(bundle: [Vector], at: Int, radix: Int, cut: Int) {
  require 0 <= at < vector_size, 0 <= cut <= bundle.size
  decreases bundle.size
  claim number_in(bundle, at, radix)
    == number_in(bundle[..cut], at, radix) + number_in(bundle[cut..], at, radix) * worth(radix, cut)

  if cut == bundle.size { return }
  number_of_parts(bundle[..bundle.size - 1], at, radix, cut)
  worth_of_sum(radix, cut, bundle.size - 1 - cut)
}
