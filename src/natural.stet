// Whole numbers of any size that aren't negative, with just the arithmetic that it takes to bound
// an answer and to rebuild it.

part proofs/natural

// A limb is as wide as two of the primes. So one pass over a number takes in a pair of them, and
// half a limb can be multiplied in a lane like any residue.
pub const limb_bits = 56
pub const base = 1 << limb_bits

pub type Limb = Int where 0 <= it < base

// The lowest limb comes first. The last isn't 0, so each number has one form, and `==` compares
// values.
pub type Natural { pub readonly limbs: List<Limb> }
  claim @limbs.last() != 0

pub Natural is Equal

pub spec fn Natural.value(self) -> Int {
  claim result >= 0

  value_of(@limbs)
}

pub spec fn value_of(limbs: [Limb]) -> Int {
  claim 0 <= result < place(limbs.size)

  top = limbs.last() else return 0
  value_of(limbs[..limbs.size - 1]) + top * place(limbs.size - 1)
}

// What a 1 in this limb is worth.
pub spec fn place(at: Int) -> Int {
  decreases max(at, 0)
  claim result > 0

  if at <= 0 { 1 } else { base * place(at - 1) }
}

pub fn Natural.of(n: u64) -> Natural {
  claim result.value() == n

  (high, low) = (Int(n / base), Int(n % base))
  Natural { limbs: if high > 0 { [low, high] } else if low > 0 { [low] } else { [] } }
}

pub fn Natural.is_zero(self) -> Bool {
  claim result == (@value() == 0)

  @limbs.is_empty()
}

pub fn Natural.is_less_than(self, other: Natural) -> Bool {
  claim result == (@value() < other.value())

  proof shorter_is_less(@limbs, other.limbs)
  proof shorter_is_less(other.limbs, @limbs)
  if @limbs.size != other.limbs.size { return @limbs.size < other.limbs.size }
  for at in reverse 0..@limbs.size {
    invariant @value() - other.value() == value_of(@limbs[..at]) - value_of(other.limbs[..at])

    if @limbs[at] != other.limbs[at] { return @limbs[at] < other.limbs[at] }
  }

  false
}

// Replaces this number with `self * factor + addend`.
pub fn Natural.multiply_add(edit self, factor: Limb, addend: Limb) {
  require factor > 0
  claim @value() == (old self).value() * factor + addend

  var carry = addend
  for at in 0..@limbs.size {
    invariant value_of(@limbs[..at]) + carry * place(at)
      == value_of((old @limbs)[..at]) * factor + addend

    total = i128(@limbs[at]) * factor + carry
    @limbs[at] = Int(total & (base - 1))
    carry = Int(total >> limb_bits)
  }

  if carry > 0 { @limbs.push(carry) }
}

pub fn Natural.minus(self, other: Natural) -> Natural {
  require not @is_less_than(other)
  claim result.value() == @value() - other.value()

  proof shorter_is_less(@limbs, other.limbs)
  var limbs = List<Limb>(), borrow = 0
  for at, limb in @limbs {
    invariant limbs.size == at and 0 <= borrow <= 1
    invariant value_of(limbs) - borrow * place(at)
      == value_of(@limbs[..at]) - value_of(other.limbs[..min(at, other.limbs.size)])

    difference = limb - borrow - if at < other.limbs.size { other.limbs[at] } else { 0 }
    borrow = Int(difference < 0)
    limbs.push(difference + borrow * base)
  }

  trim(edit limbs)
  Natural { limbs }
}

// Replaces this number with its quotient, and returns the remainder.
pub fn Natural.divide(edit self, divisor: Limb) -> Limb {
  require divisor > 0

  var remainder: Limb = 0
  for at in reverse 0..@limbs.size {
    dividend = i128(remainder) * base + @limbs[at]
    @limbs[at] = Int(dividend / divisor)
    remainder = Int(dividend - i128(@limbs[at]) * divisor)
  }

  trim(edit @limbs)
  remainder
}

fn trim(edit limbs: List<Limb>) {
  claim value_of(limbs) == value_of(old limbs) and limbs.last() != 0

  while limbs.last() == 0 { _ = limbs.pop() }
}
