import ./samples { first_primes }

fn square_of(moduli: Moduli, rows: List<List<Int>>) -> Square {
  Square { size: rows.size, cells: rows.flatten().map(n => lanes.widen(moduli.encode(u32(n)))) }
}

fn identity(size: Size) -> List<List<Int>> {
  List.filled_by(size, i => List.filled_by(size, j => Int(i == j)))
}

test "a square times its negated inverse is minus the identity" {
  (moduli, size) = (samples.first_moduli(), each(4, 16))

  // The zeros on the diagonal make it swap rows.
  a = square_of(moduli, List.filled_by(size, i => {
    List.filled_by(size, j => if i == j { 0 } else { (i + 2).pow(7) * (j + 3) % 268_435_000 })
  }))

  var pivots = Pivots.new()
  (inverse, _) = negated_inverse(moduli, a, edit pivots) else panic("it isn't singular")
  expect pivots.set_aside() == 0
  expect multiply_add(moduli, a, inverse, square_of(moduli, identity(size))).cells
    .all(cell => moduli.tighten(cell) == lanes.zero)
}

test "a square that's singular in one lane sets it aside, and one that is in all has no inverse" {
  moduli = samples.first_moduli()
  var rows = identity(4), pivots = Pivots.new()
  rows[2][2] = first_primes[3]
  expect negated_inverse(moduli, square_of(moduli, rows), edit pivots) is not none
  expect pivots.set_aside() == 0b0000_1000

  rows[2] = rows[1]
  expect negated_inverse(moduli, square_of(moduli, rows), edit pivots) is none
}
