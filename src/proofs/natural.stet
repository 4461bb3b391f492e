// How a number's limbs relate to its value.

part of natural

proof fn places_grow(a: Int, b: Int) {
  require 0 <= a <= b
  claim place(a) <= place(b)
}

proof fn shorter_is_less(a: [Limb], b: [Limb]) {
  require b.last() != 0
  claim if a.size < b.size { value_of(a) < value_of(b) }

  if a.size < b.size { places_grow(a.size, b.size - 1) }
}

pub proof fn place_of_sum(a: Int, b: Int) {
  require a >= 0, b >= 0
  claim place(a + b) == place(a) * place(b)

  if b > 0 { place_of_sum(a, b - 1) }
}
