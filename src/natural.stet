// Whole numbers of any size that aren't negative, with just the arithmetic that it takes to bound
// an answer and to rebuild it.

// A limb is as wide as two of the primes. So one pass over a number takes in a pair of them, and
// half a limb can be multiplied in a lane like any residue.
pub const limb_bits = 56
pub const base = 1 << limb_bits

pub type Limb = Int where 0 <= it < base

// The lowest limb comes first. The last isn't 0, so each number has one form, and `==` compares
// values.
pub type Natural { pub readonly limbs: List<Limb> }

pub Natural is Equal

pub fn Natural.of(n: u64) -> Natural {
  (high, low) = (Int(n / base), Int(n % base))
  Natural { limbs: if high > 0 { [low, high] } else if low > 0 { [low] } else { [] } }
}

pub fn Natural.is_zero(self) -> Bool { @limbs.is_empty() }

pub fn Natural.is_less_than(self, other: Natural) -> Bool {
  if @limbs.size != other.limbs.size { return @limbs.size < other.limbs.size }
  for at in reverse 0..@limbs.size {
    if @limbs[at] != other.limbs[at] { return @limbs[at] < other.limbs[at] }
  }

  false
}

// Replaces this number with `self * factor + addend`.
pub fn Natural.multiply_add(edit self, factor: Limb, addend: Limb) {
  require factor > 0

  var carry = addend
  for at in 0..@limbs.size {
    (carry, @limbs[at]) = split_product(@limbs[at], factor, carry, 0)
  }

  if carry > 0 { @limbs.push(carry) }
}

// Adds `a * b` to this number.
pub fn Natural.add_product(edit self, a: Natural, b: Natural) {
  for shift, factor in b.limbs { add_multiple(edit @limbs, a.limbs, factor, shift) }
  trim(edit @limbs)
}

pub fn Natural.times(self, other: Natural) -> Natural {
  var product = Natural.of(0)
  product.add_product(self, other)
  product
}

pub fn Natural.minus(self, other: Natural) -> Natural {
  require not @is_less_than(other)

  var limbs = List<Limb>(), borrow = 0
  for at, limb in @limbs {
    difference = limb - borrow - if at < other.limbs.size { other.limbs[at] } else { 0 }
    borrow = Int(difference < 0)
    limbs.push(difference + borrow * base)
  }

  trim(edit limbs)
  Natural { limbs }
}

// Replaces this number with its quotient, and returns the remainder.
pub fn Natural.divide(edit self, divisor: Limb) -> Limb {
  require divisor > 0

  var remainder: Limb = 0
  for at in reverse 0..@limbs.size {
    dividend = i128(remainder) * base + @limbs[at]
    @limbs[at] = Int(dividend / divisor)
    remainder = Int(dividend - i128(@limbs[at]) * divisor)
  }

  trim(edit @limbs)
  remainder
}

// Returns the high and the low limb of `a * b + c + d`.
inline fn split_product(a: Limb, b: Limb, c: Limb, d: Limb) -> (Limb, Limb) {
  total = i128(a) * b + (c + d)
  (Int(total >> limb_bits), Int(total & (base - 1)))
}

// Adds `limbs * factor`, moved up by `shift` limbs, to `total`.
fn add_multiple(edit total: List<Limb>, limbs: [Limb], factor: Limb, shift: Size) {
  end = shift + limbs.size
  total.grow_to(end, 0)

  var carry: Limb = 0
  for at, limb in limbs {
    (carry, total[shift + at]) = split_product(limb, factor, total[shift + at], carry)
  }

  for at in end..total.size {
    if carry == 0 { return }
    (carry, total[at]) = split_product(0, 0, total[at], carry)
  }

  if carry > 0 { total.push(carry) }
}

fn trim(edit limbs: List<Limb>) {
  while limbs.last() == 0 { _ = limbs.pop() }
}
