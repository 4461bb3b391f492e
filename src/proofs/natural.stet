// How a number's limbs relate to its value.

part of natural

proof fn place_is_shift(at: Int) {
  require at >= 0
  claim place(at) == 1 << (limb_bits * at)

  if at > 0 { place_is_shift(at - 1) }
}

proof fn places_grow(a: Int, b: Int) {
  require 0 <= a <= b
  claim place(a) <= place(b)
}

proof fn shorter_is_less(a: [Limb], b: [Limb]) {
  require b.last() != 0
  claim if a.size < b.size { value_of(a) < value_of(b) }

  if a.size < b.size { places_grow(a.size, b.size - 1) }
}

pub proof fn top_two_limbs_bound(limbs: [Limb]) {
  require limbs.size >= 2

  spec lower = limbs.size - 2
  claim value_of(limbs)
    <= (limbs[lower + 1] * base + limbs[lower] + Int(lower > 0)) * (1 << (lower * limb_bits))

  place_is_shift(lower)
}
