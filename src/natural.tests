import big { Nat }
import random

// Carries and borrows only travel far through limbs that are empty or full.
type Piece = empty | full | other(Limb)
type Pieces = List<Piece> where it.size <= 6

fn natural_of(pieces: [Piece]) -> Natural {
  Natural.of_limbs(pieces.map(piece => match piece {
    :empty => 0
    :full => base - 1
    :other(limb) => limb
  }))
}

// The same number in std's type. It also checks that the number is in its one form.
fn Natural.plain(self) -> Nat {
  expect @limbs.last() != 0

  var total = Nat.zero()
  for limb in reverse @limbs { total = total.mul(small(base)).add(small(limb)) }
  total
}

fn small(n: u32) -> Nat { Nat.from_u64(n) }

test "a number keeps the value that it's made from" (n: u64) {
  expect Natural.of(n).plain() == Nat.from_u64(n)
  expect Natural.of(n).is_zero() == (n == 0)
}

test "comparing and subtracting agree with std" (first: Pieces, second: Pieces) {
  (a, b) = (natural_of(first), natural_of(second))
  expect not a.is_less_than(a) and a.minus(a).is_zero()
  match a.plain().checked_sub(b.plain()) {
    some(difference) => expect not a.is_less_than(b) and a.minus(b).plain() == difference
    none => expect a.is_less_than(b)
  }
}

test "a carry runs through every full limb" {
  n = natural_of([:full, :full, :full]).plus(Natural.of(1))
  expect n.limbs == [0, 0, 0, 1]
  expect n.minus(Natural.of(1)) == natural_of([:full, :full, :full])
}

test "sums and products agree with std" (first: Pieces, second: Pieces) {
  (a, b) = (natural_of(first), natural_of(second))
  expect a.plus(b).plain() == a.plain().add(b.plain())
  expect a.times(b).plain() == a.plain().mul(b.plain())
  expect sum_of_products(a, b, b, b).plain() == a.plain().add(b.plain()).mul(b.plain())
}

test "a difference of multiples undoes a product" (pieces: Pieces, factor: u32) {
  n = natural_of(pieces)
  multiple = n.times_word(factor)
  expect difference_of_multiples(multiple.plus(n), 1, n, factor) == n
  expect difference_of_multiples(n, factor, multiple, 1).is_zero()
}

fn drawn(size: Size, edit rng: random.Rng) -> Natural {
  Natural.of_limbs(List.filled_by(size, _ => u32([0, base - 1, rng.below(base)][rng.below(3)])))
}

test "factors that have to be split have std's product" {
  var rng = random.new(1)
  (a, b) = (drawn(each(0, 1, 64, 65, 200), edit rng), drawn(each(65, 128, 150), edit rng))
  expect product(a.limbs, b.limbs, 64).plain() == a.plain().mul(b.plain())
}

test "the largest limbs don't overflow the longest sums" {
  size = each(most_terms, most_terms + 1)
  full = List<Limb>.filled(size, base - 1)

  // This is like 999 * 999, which is 998001.
  expect product(full, full, most_terms).limbs
    == List<Limb>.filled(1, 1) + List<Limb>.filled(size - 1, 0) + [base - 2] + full[1..]
}
