// Why a row's sums and carries fit in 32 bits.

part of dense

spec fn magnitude(entries: Halves) -> Int {
  Int(low_of(entries)).abs() + Int(high_of(entries)).abs()
}

// What the magnitudes of one row's first `count` pairs add up to.
spec fn norm(panel: Panel, side: Int, m: Int, count: Int) -> Int {
  require 0 <= side < 2, 0 <= m < vector_size, count <= panel.size * vector_size
  decreases max(count, 0)
  claim result >= 0

  if count <= 0 { return 0 }
  norm(panel, side, m, count - 1) + magnitude(pair_at(panel, count - 1)[side][m])
}

spec fn pair_at(panel: Panel, at: Int) -> Pair {
  require 0 <= at < panel.size * vector_size

  panel[at / vector_size][at % vector_size]
}

spec fn leaves_room(sum: Int, bits: DigitBits) -> Bool {
  sum + (1 << (bits - 1)) + (1 << (31 - bits)) < 1 << 31
}

spec fn is_safe_panel(panel: Panel, bits: DigitBits) -> Bool {
  every side in 0..2 {
    every m in 0..vector_size {
      leaves_room(norm(panel, side, m, panel.size * vector_size) * (1 << (bits - 1)), bits)
    }
  }
}

spec fn are_within(digits: Halves, largest: Int) -> Bool {
  Int(low_of(digits)).abs() <= largest and Int(high_of(digits)).abs() <= largest
}

spec fn is_short(digits: Vector, bits: DigitBits) -> Bool {
  every k in 0..vector_size { are_within(digits[k], 1 << (bits - 1)) }
}

spec fn are_short(places: [Vector], bits: DigitBits) -> Bool {
  every place in 0..places.size { is_short(places[place], bits) }
}

spec fn is_short_vector(vector: BigVector, bits: DigitBits) -> Bool {
  every at in 0..vector.size { are_short(vector[at], bits) }
}

spec fn is_carry(n: Int, bits: DigitBits) -> Bool { n.abs() <= 1 << (31 - bits) }

spec fn are_carries(carries: Pair, bits: DigitBits) -> Bool {
  every side in 0..2 {
    every k in 0..vector_size { is_carry(carries[side][k], bits) }
  }
}

spec fn all_leave_room(sums: Pair, bits: DigitBits) -> Bool {
  every side in 0..2 {
    every m in 0..vector_size { leaves_room(Int(sums[side][m]).abs(), bits) }
  }
}

// Whether the sums are no larger than the first `count` pairs of their rows could make them.
spec fn are_sums(sums: Pair, panel: Panel, count: Int, bits: DigitBits) -> Bool {
  count <= panel.size * vector_size and every side in 0..2 {
    every m in 0..vector_size {
      Int(sums[side][m]).abs() <= norm(panel, side, m, count) * (1 << (bits - 1))
    }
  }
}

spec fn is_split(total: Int, digit: Int, carry: Int, bits: DigitBits) -> Bool {
  total == digit + carry * (1 << bits)
    and -(1 << (bits - 1)) <= digit < 1 << (bits - 1)
    and is_carry(carry, bits)
}

proof fn splits(sum: i32, carried: i32, digit: i32, carry: i32, bits: DigitBits) {
  require leaves_room(Int(sum).abs(), bits), is_carry(carried, bits)
  require carry == (sum +% carried +% i32(1 << (bits - 1))) >> bits,
    digit == sum +% carried -% (carry <<% bits)
  claim is_split(sum + carried, digit, carry, bits)
}

proof fn part_leaves_room(panel: Panel, side: Int, m: Int, count: Int, bits: DigitBits) {
  require 0 <= side < 2,
    0 <= m < vector_size,
    0 <= count <= panel.size * vector_size,
    is_safe_panel(panel, bits)
  claim leaves_room(norm(panel, side, m, count) * (1 << (bits - 1)), bits)

  prove every end in count..panel.size * vector_size + 1 {
    norm(panel, side, m, count) <= norm(panel, side, m, end)
  }
}

proof fn sums_leave_room(sums: Pair, panel: Panel, count: Int, bits: DigitBits) {
  require count >= 0, are_sums(sums, panel, count, bits), is_safe_panel(panel, bits)
  claim all_leave_room(sums, bits)
}

proof fn dot_is_small(entries: Halves, digits: Halves, largest: Int) {
  require are_within(digits, largest)
  claim dot(entries, digits).abs() <= magnitude(entries) * largest

  modular.sizes_multiply(low_of(entries), low_of(digits), Int(low_of(entries)).abs(), largest)
}

proof fn products_fit(sums: Pair, panel: Panel, at: Int, digits: Halves, bits: DigitBits) {
  require 0 <= at < panel.size * vector_size, is_safe_panel(panel, bits)
  require are_sums(sums, panel, at, bits), are_within(digits, 1 << (bits - 1))
  claim every side in 0..2 {
    every m in 0..vector_size {
      largest = norm(panel, side, m, at + 1) * (1 << (bits - 1))
      (sums[side][m] + dot(pair_at(panel, at)[side][m], digits)).abs() <= largest < 1 << 31
    }
  } by {
    dot_is_small(pair_at(panel, at)[side][m], digits, 1 << (bits - 1))
    part_leaves_room(panel, side, m, at + 1, bits)
  }
}
