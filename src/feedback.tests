import random
import ./extended { Shape }
import ./plain { number }
import ./profiles
import ./samples
import ./dense
import ./sparse
import ./lanczos
import ./interpolation

type LongCount = Int where 1 <= it <= 9

test "the answers are right with long entries anywhere" (count: LongCount, seed: Int) {
  var rng = random.new(seed)
  size = 10 + rng.below(10)
  var rows = samples.draw(size, :bytes, :general, seed)
  for _ in 0..count {
    rows[rng.below(size - 1)][rng.below(size)] = number(-1001).pow(2 + rng.below(20))
  }

  matrix = plain.to_matrix(rows)
  profile = profiles.of(matrix, count).first_where(of_cut => of_cut.entry_bits <= 8)
    else panic("the last row has only bytes")
  shape = Shape { size, block: 4, long: profile.long }
  digits = dense.digits_for(profile, shape) else panic("the rest are short")
  bits = sparse.digit_bits_for(profile, shape) else panic("the rest are short")
  found = each(dense.moments(matrix, shape, digits), sparse.moments(matrix, shape, bits))

  moduli = samples.first_moduli()
  determinant = lanczos.determinant(found, moduli) else panic("it wasn't finished")
  polynomial =
    interpolation.characteristic_polynomial(found, moduli) else panic("it wasn't finished")
  expect samples.checked_lanes_set_aside(determinant, [plain.determinant(rows)]) != lanes.all_lanes
  expect samples.checked_lanes_set_aside(polynomial, plain.characteristic_polynomial(rows))
    != lanes.all_lanes
}
