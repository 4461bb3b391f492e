import big
import ./plain { from_estimate, number }
import ../support/numbers { to_integer }

// An estimate is never below the exact number, and is above it by at most 1 part in 2^50.
fn expect_just_above(estimate: Estimate, exact: big.Integer) {
  expect from_estimate(estimate).compare(exact) >= 0
  expect from_estimate(estimate).compare(exact.add(exact.shr(50))) <= 0
}

// A number with its leading bits anywhere, and either zeros or ones below them.
data Drawn { leading: u64, shift: u8, has_ones: Bool }

fn Drawn.plain(self) -> big.Integer {
  big.Nat.from_u64(@leading)
    .to_integer()
    .add_int(Int(@has_ones))
    .shl(@shift)
    .sub_int(Int(@has_ones))
}

fn Drawn.estimate(self) -> Estimate { Estimate.of(to_integer(@plain())) }

test "estimates, their sums and their products are just above the truth" (a: Drawn, b: Drawn) {
  expect_just_above(a.estimate(), a.plain())
  expect_just_above(a.estimate().plus(b.estimate()), a.plain().add(b.plain()))
  expect_just_above(a.estimate().times(b.estimate()), a.plain().mul(b.plain()))
}

test "a square root is rounded up, by at most 1 and 1 part in 2^26" (a: Drawn) {
  root = from_estimate(a.estimate().square_root())
  expect root.mul(root).compare(a.plain()) >= 0

  below = a.plain().magnitude.sqrt().to_integer()
  expect root.compare(below.add(below.shr(26)).add_int(1)) <= 0
}

test "small numbers are exact" (n: u16) {
  estimate = Estimate.exactly(n)
  expect from_estimate(estimate.times(estimate).square_root()) == number(n)
}

test "comparisons are exact" (a: Drawn, b: Drawn, factors: List<u16>) {
  (x, y) = (a.estimate(), each(a, b).estimate())
  expect x.is_less_than(y) == (from_estimate(x).compare(from_estimate(y)) < 0)

  var product = Bracket.one()
  for factor in factors { product = product.times(factor) }
  [low, high] =
    product.plain_ends().map(end => end.compare(from_estimate(x)) > 0) else panic("it has two")
  expect product.exceeds(x) == if low == high { some(low) } else { none }
}

fn Bracket.plain_ends(self) -> List<big.Integer> {
  [@low, @high].map(
    end => number(Int(end >> 48)).shl(48).add_int(Int(end % (1 << 48))).shl(@exponent)
  )
}

test "a bracket is close around a product" (factors: List<u32>) {
  var product = Bracket.one(), exact = number(1)
  for factor in factors {
    (product, exact) = (product.times(factor / 4), exact.mul_int(factor / 4))
  }

  [low, high] = product.plain_ends() else panic("it has two")
  expect low.compare(exact) <= 0 and low.compare(exact.sub(exact.shr(80))) >= 0
  expect high.compare(exact) >= 0 and high.compare(exact.add(exact.shr(80))) <= 0
}

test "a bracket that has the other number inside it doesn't guess" {
  expect Bracket { low: 6, high: 7, exponent: 1 }.exceeds(Estimate.exactly(each(12, 13))) is none
}

test "an estimate can be written out in full" (a: Drawn) {
  expect integer.with_sign(false, a.estimate().to_natural())
    == to_integer(from_estimate(a.estimate()))
}
