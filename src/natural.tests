import big { Nat }

// Carries and borrows only travel far through limbs that are empty or full.
type Piece = empty | full | other(Limb)
type Pieces = List<Piece> where it.size <= 6

fn natural_of(pieces: [Piece]) -> Natural {
  Natural.of_limbs(pieces.map(piece => match piece {
    :empty => 0
    :full => base - 1
    :other(limb) => limb
  }))
}

// The same number in std's type. It also checks that the number is in its one form.
fn Natural.plain(self) -> Nat {
  expect @limbs.last() != 0

  var total = Nat.zero()
  for limb in reverse @limbs { total = total.mul(small(base)).add(small(limb)) }
  total
}

fn small(n: u32) -> Nat { Nat.from_u64(n) }

test "a number keeps the value that it's made from" (n: u64) {
  expect Natural.of(n).plain() == Nat.from_u64(n)
  expect Natural.of(n).is_zero() == (n == 0)
}

test "comparing and subtracting agree with std" (first: Pieces, second: Pieces) {
  (a, b) = (natural_of(first), natural_of(second))
  expect not a.is_less_than(a) and a.minus(a).is_zero()
  match a.plain().checked_sub(b.plain()) {
    some(difference) => expect not a.is_less_than(b) and a.minus(b).plain() == difference
    none => expect a.is_less_than(b)
  }
}

test "multiplying by a word agrees with std" (pieces: Pieces, factor: u32, addend: u32) {
  if factor == 0 { return }

  start = natural_of(pieces)
  var n = copy start
  n.multiply_add(factor, addend)
  expect n.plain() == start.plain().mul(small(factor)).add(small(addend))
}

test "a carry runs through every full limb" {
  var n = natural_of([:full, :full, :full])
  n.multiply_add(1, 1)
  expect n.limbs == [0, 0, 0, 1]
  expect n.minus(Natural.of(1)) == natural_of([:full, :full, :full])
}
