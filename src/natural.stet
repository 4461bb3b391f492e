// Whole numbers of any size that aren't negative, with just the arithmetic that it takes to bound
// an answer and to rebuild it.

// A limb is as wide as two of the primes. So one pass over a number takes in a pair of them, and
// half a limb can be multiplied in a lane like any residue.
pub const limb_bits = 56
pub const base = 1 << limb_bits

pub type Limb = Int where 0 <= it < base

// The lowest limb comes first. The last isn't 0, so each number has one form, and `==` compares
// values.
pub type Natural { pub readonly limbs: List<Limb> }

pub Natural is Equal

pub fn Natural.of(n: u64) -> Natural {
  (high, low) = (Int(n / base), Int(n % base))
  Natural { limbs: if high > 0 { [low, high] } else if low > 0 { [low] } else { [] } }
}

pub fn Natural.is_zero(self) -> Bool { @limbs.is_empty() }

pub fn Natural.is_less_than(self, other: Natural) -> Bool {
  if @limbs.size != other.limbs.size { return @limbs.size < other.limbs.size }
  for at in reverse 0..@limbs.size {
    if @limbs[at] != other.limbs[at] { return @limbs[at] < other.limbs[at] }
  }

  false
}

// Replaces this number with `self * factor + addend`.
pub fn Natural.multiply_add(edit self, factor: Limb, addend: Limb) {
  require factor > 0

  var carry = addend
  for at in 0..@limbs.size {
    total = i128(@limbs[at]) * factor + carry
    @limbs[at] = Int(total & (base - 1))
    carry = Int(total >> limb_bits)
  }

  if carry > 0 { @limbs.push(carry) }
}

// Returns this number times `2^bits`.
pub fn Natural.shifted_left(self, bits: Size) -> Natural {
  if @is_zero() { return self }

  var shifted = Natural { limbs: List<Limb>.filled(bits / limb_bits, 0) + @limbs }
  shifted.multiply_add(1 << (bits % limb_bits), 0)
  shifted
}

pub fn Natural.minus(self, other: Natural) -> Natural {
  require not @is_less_than(other)

  var limbs = List<Limb>(), borrow = 0
  for at, limb in @limbs {
    difference = limb - borrow - if at < other.limbs.size { other.limbs[at] } else { 0 }
    borrow = Int(difference < 0)
    limbs.push(difference + borrow * base)
  }

  trim(edit limbs)
  Natural { limbs }
}

// Replaces this number with its quotient, and returns the remainder.
pub fn Natural.divide(edit self, divisor: Limb) -> Limb {
  require divisor > 0

  var remainder: Limb = 0
  for at in reverse 0..@limbs.size {
    dividend = i128(remainder) * base + @limbs[at]
    @limbs[at] = Int(dividend / divisor)
    remainder = Int(dividend - i128(@limbs[at]) * divisor)
  }

  trim(edit @limbs)
  remainder
}

fn trim(edit limbs: List<Limb>) {
  while limbs.last() == 0 { _ = limbs.pop() }
}
