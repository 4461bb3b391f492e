// The greatest common divisor, by Lehmer's form of Euclid's algorithm. It takes as many steps as it
// can on the leading digits alone, and then applies them to the whole numbers at once.

import ./division
import ./modular { Whole, divides }
import ./natural { Natural, base, difference_of_multiples }

pub fn greatest_common_divisor(take larger: Natural, take smaller: Natural) -> Natural {
  claim share_divisors(result.value(), 0, (old larger).value(), (old smaller).value())
  claim (result.value() == 0) == ((old larger).value() == 0 and (old smaller).value() == 0)

  loop {
    invariant (larger.value() == 0 and smaller.value() == 0)
      == ((old larger).value() == 0 and (old smaller).value() == 0)
    invariant share_divisors(
      larger.value(),
      smaller.value(),
      (old larger).value(),
      (old smaller).value(),
    )

    if larger.is_less_than(smaller) { swap(edit larger, edit smaller) }
    if smaller.is_zero() { return larger }

    Steps { a, b, c, d } = leading_steps(larger, smaller)
    if b == 0 {
      // The quotient is too long for the leading digits, or they can't tell what it is.
      divided = division.divide(larger, smaller)
      proof steps_keep_divisors(larger.value(), smaller.value(), 1, divided.quotient.value(), 0, 1)
      larger = divided.remainder
    } else {
      proof steps_keep_divisors(larger.value(), smaller.value(), a, b, c, d)
      (larger, smaller) = (
        difference_of_multiples(larger, a, smaller, b),
        difference_of_multiples(smaller, d, larger, c),
      )
    }
  }
}

// Whether the numbers that divide both x and y are just those that divide both u and v.
pub spec fn share_divisors(x: Int, y: Int, u: Int, v: Int) -> Bool {
  every k: Whole {
    (divides(k.value, x) and divides(k.value, y)) == (divides(k.value, u) and divides(k.value, v))
  }
}

// These take x and y to `a * x - b * y` and `d * y - c * x`.
type Steps { a: u32, b: u32, c: u32, d: u32 }
  claim @a * @d - @b * @c == 1

// The steps can be undone in whole numbers, so they lose no common divisor and add none.
proof fn steps_keep_divisors(x: Int, y: Int, a: Int, b: Int, c: Int, d: Int) {
  require a * d - b * c == 1

  spec u = a * x - b * y
  spec v = d * y - c * x
  claim share_divisors(u, v, x, y) and (u == 0 and v == 0) == (x == 0 and y == 0)

  // This undoes them.
  prove x == d * u + b * v and y == c * u + a * v
}

// The digits that are left out change each remainder by less than its larger factor. So while it's
// at least that, the same steps can't make the whole numbers negative. It also keeps the factors
// within the square root of the leading digits.
fn leading_steps(larger: Natural, smaller: Natural) -> Steps {
  var (x, y) = leading_digits(larger, smaller)
  var a = 1, b = 0, c = 0, d = 1
  while y > 0 {
    from_x = x / y
    x %= y
    if x < b + from_x * d { break }
    (a, b) = (a + from_x * c, b + from_x * d)

    from_y = y / x
    y %= x
    if y < d + from_y * b { break }
    (c, d) = (c + from_y * a, d + from_y * b)
  }

  Steps { a: u32(a), b: u32(b), c: u32(c), d: u32(d) }
}

// Divides both by the same number, which leaves the larger up to 18 digits.
fn leading_digits(larger: Natural, smaller: Natural) -> (Int, Int) {
  lower = max(larger.limbs.size - 3, 0)
  scale = (larger.limbs.get(lower + 2) else 0) / 100 + 1
  (Int(three_limbs(larger, lower) / scale), Int(three_limbs(smaller, lower) / scale))
}

fn three_limbs(n: Natural, lower: Size) -> i128 {
  var total: i128 = 0
  for at in reverse lower..n.limbs.size { total = total * base + n.limbs[at] }
  total
}
