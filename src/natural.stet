// Whole numbers of any size that aren't negative, with just the arithmetic that it takes to bound
// an answer and to rebuild it.

part proofs/natural

// Limbs are decimal, so that reading and printing a number take one pass. The lanes don't mind what
// the base is, and a product of two limbs leaves room in 64 bits for a long sum of them.
pub const limb_digits = 8
pub const base = 100_000_000

pub type Limb = u32 where it < base

// The lowest limb comes first. The last isn't 0, so each number has one form, and `==` compares
// values.
pub type Natural { pub readonly limbs: List<Limb> }
  claim @limbs.last() != 0

pub Natural is Equal

pub spec fn Natural.value(self) -> Int {
  claim result >= 0

  value_of(@limbs)
}

pub spec fn value_of(limbs: [Limb]) -> Int {
  claim 0 <= result < place(limbs.size)

  top = limbs.last() else return 0
  value_of(limbs[..limbs.size - 1]) + top * place(limbs.size - 1)
}

// What a 1 in this limb is worth.
pub spec fn place(at: Int) -> Int {
  decreases max(at, 0)
  claim result > 0

  if at <= 0 { 1 } else { base * place(at - 1) }
}

pub fn Natural.of(n: u64) -> Natural {
  claim result.value() == n

  Natural.of_limbs([u32(n % base), u32(n / base % base), u32(n / base / base)])
}

// There may be zeros at the top.
pub fn Natural.of_limbs(take limbs: List<Limb>) -> Natural {
  claim result.value() == value_of(old limbs)

  while limbs.last() == 0 { _ = limbs.pop() }
  Natural { limbs }
}

pub fn Natural.is_zero(self) -> Bool {
  claim result == (@value() == 0)

  @limbs.is_empty()
}

pub fn Natural.is_less_than(self, other: Natural) -> Bool {
  claim result == (@value() < other.value())

  proof shorter_is_less(@limbs, other.limbs)
  proof shorter_is_less(other.limbs, @limbs)
  if @limbs.size != other.limbs.size { return @limbs.size < other.limbs.size }
  for at in reverse 0..@limbs.size {
    invariant @value() - other.value() == value_of(@limbs[..at]) - value_of(other.limbs[..at])

    if @limbs[at] != other.limbs[at] { return @limbs[at] < other.limbs[at] }
  }

  false
}

// Replaces this number with `self * factor + addend`.
pub fn Natural.multiply_add(edit self, factor: u32, addend: u32) {
  require factor > 0
  claim @value() == (old self).value() * factor + addend

  var carry: Int = addend
  for at in 0..@limbs.size {
    invariant 0 <= carry < 1 << 32
    invariant value_of(@limbs[..at]) + carry * place(at)
      == value_of((old @limbs)[..at]) * factor + addend

    total = u64(Int(@limbs[at]) * factor + carry)
    @limbs[at] = u32(total % base)
    carry = Int(total / base)
  }

  if carry > 0 { @limbs.push(u32(carry % base)) }
  if carry >= base { @limbs.push(u32(carry / base)) }
}

pub fn Natural.minus(self, other: Natural) -> Natural {
  require not @is_less_than(other)
  claim result.value() == @value() - other.value()

  proof shorter_is_less(@limbs, other.limbs)
  var limbs = List<Limb>(), borrow = 0
  for at, limb in @limbs {
    invariant limbs.size == at and 0 <= borrow <= 1
    invariant value_of(limbs) - borrow * place(at)
      == value_of(@limbs[..at]) - value_of(other.limbs[..min(at, other.limbs.size)])

    difference = Int(limb) - borrow - if at < other.limbs.size { Int(other.limbs[at]) } else { 0 }
    borrow = Int(difference < 0)
    limbs.push(u32(difference + borrow * base))
  }

  Natural.of_limbs(limbs)
}
