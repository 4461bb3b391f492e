// Whole numbers of any size that aren't negative, with just the arithmetic that it takes to rebuild
// an answer.

part proofs/natural

import ./convolution { Block, SumBlock, block_size }

// Limbs are decimal, so that reading and printing a number take one pass. The lanes don't mind what
// the base is, and a product of two limbs leaves room in 64 bits for a long sum of them.
pub const limb_digits = 8
pub const base = 100_000_000

pub type Limb = u32 where it < base

// The lowest limb comes first. The last isn't 0, so each number has one form, and `==` compares
// values.
pub type Natural { pub readonly limbs: List<Limb> }
  claim @limbs.last() != 0

pub Natural is Equal

pub spec fn Natural.value(self) -> Int {
  claim result >= 0

  value_of(@limbs)
}

pub spec fn value_of(limbs: [Limb]) -> Int {
  claim 0 <= result < place(limbs.size)

  top = limbs.last() else return 0
  value_of(limbs[..limbs.size - 1]) + top * place(limbs.size - 1)
}

// What a 1 in this limb is worth.
pub spec fn place(at: Int) -> Int {
  decreases max(at, 0)
  claim result > 0

  if at <= 0 { 1 } else { base * place(at - 1) }
}

pub fn Natural.of(n: u64) -> Natural {
  claim result.value() == n

  Natural.of_limbs([u32(n % base), u32(n / base % base), u32(n / base / base)])
}

// There may be zeros at the top.
pub fn Natural.of_limbs(take limbs: List<Limb>) -> Natural {
  claim result.value() == value_of(old limbs) and result.limbs.size <= (old limbs).size

  while limbs.last() == 0 { _ = limbs.pop() }
  Natural { limbs }
}

pub fn Natural.is_zero(self) -> Bool {
  claim result == (@value() == 0)

  @limbs.is_empty()
}

pub fn Natural.is_less_than(self, other: Natural) -> Bool {
  claim result == (@value() < other.value())

  proof shorter_is_less(@limbs, other.limbs)
  proof shorter_is_less(other.limbs, @limbs)
  if @limbs.size != other.limbs.size { return @limbs.size < other.limbs.size }
  for at in reverse 0..@limbs.size {
    invariant @value() - other.value() == value_of(@limbs[..at]) - value_of(other.limbs[..at])

    if @limbs[at] != other.limbs[at] { return @limbs[at] < other.limbs[at] }
  }

  false
}

pub fn Natural.minus(self, other: Natural) -> Natural {
  require not @is_less_than(other)
  claim result.value() == @value() - other.value()

  proof shorter_is_less(@limbs, other.limbs)
  var limbs = List<Limb>(), borrow = 0
  limbs.reserve(@limbs.size)
  for at, limb in @limbs {
    invariant limbs.size == at and 0 <= borrow <= 1
    invariant value_of(limbs) - borrow * place(at)
      == value_of(@limbs[..at]) - value_of(other.limbs[..min(at, other.limbs.size)])

    difference = Int(limb) - borrow - if at < other.limbs.size { Int(other.limbs[at]) } else { 0 }
    borrow = Int(difference < 0)
    limbs.push(u32(difference + borrow * base))
  }

  Natural.of_limbs(limbs)
}

pub fn Natural.plus(self, other: Natural) -> Natural {
  tested claim result.value() == @value() + other.value()
  claim result.limbs.size <= max(@limbs.size, other.limbs.size) + 1

  var limbs = List<Limb>.filled(max(@limbs.size, other.limbs.size) + 1, 0)
  add_into(edit limbs, @limbs)
  add_into(edit limbs, other.limbs)
  Natural.of_limbs(limbs)
}

// The sum has to fit in `limbs`.
fn add_into(edit limbs: [Limb], addend: [Limb]) {
  require addend.size <= limbs.size

  var carry: u32 = 0
  for at, limb in addend {
    total = limbs[at] + limb + carry
    carry = u32(total >= base)
    limbs[at] = total - carry * base
  }

  var at = addend.size
  while carry > 0 {
    carry = u32(limbs[at] == base - 1)
    limbs[at] = limbs[at] + 1 - carry * base
    at += 1
  }
}

// A sum of this many products of limbs fits in 64 bits, with its carry.
const most_terms = 1792

pub fn Natural.times(self, other: Natural) -> Natural {
  tested claim result.value() == @value() * other.value()

  product(@limbs, other.limbs, most_terms)
}

// Returns `a * b + c * d`. If that's short enough, both products share one pass of carries.
pub fn sum_of_products(a: Natural, b: Natural, c: Natural, d: Natural) -> Natural {
  tested claim result.value() == a.value() * b.value() + c.value() * d.value()

  size = max(a.limbs.size + b.limbs.size, c.limbs.size + d.limbs.size)
  if size > most_terms { return a.times(b).plus(c.times(d)) }

  var sums = room_for(size + 1)
  add_product(edit sums, a.limbs, b.limbs)
  add_product(edit sums, c.limbs, d.limbs)
  carried_blocks(sums, size + 1)
}

// Karatsuba's method splits the factors until they have at most `longest` limbs.
fn product(a: [Limb], b: [Limb], longest: Size) -> Natural {
  require 4 <= longest <= most_terms
  decreases max(a.size, b.size)

  if max(a.size, b.size) <= longest {
    var sums = room_for(a.size + b.size)
    add_product(edit sums, a, b)
    return carried_blocks(sums, a.size + b.size)
  }

  half = max(a.size, b.size).ceil_div(2)
  (a_low, a_high) = halves(a, half)
  (b_low, b_high) = halves(b, half)
  low = product(a_low.limbs, b_low.limbs, longest)
  high = product(a_high.limbs, b_high.limbs, longest)
  whole = product(a_low.plus(a_high).limbs, b_low.plus(b_high).limbs, longest)

  var limbs = List<Limb>.filled(max(a.size + b.size, 2 * half), 0)
  add_into(edit limbs, low.limbs)
  add_into(edit limbs[half..], whole.minus(low).minus(high).limbs)
  add_into(edit limbs[2 * half..], high.limbs)
  Natural.of_limbs(limbs)
}

fn halves(limbs: [Limb], half: Size) -> (Natural, Natural) {
  at = min(half, limbs.size)
  (Natural.of_limbs(copy limbs[..at]), Natural.of_limbs(copy limbs[at..]))
}

// Each factor is rounded up to whole blocks, which may take one more than their product does.
fn room_for(limbs: Size) -> List<SumBlock> { convolution.zeros(limbs.ceil_div(block_size) + 1) }

fn add_product(edit sums: [SumBlock], a: [Limb], b: [Limb]) {
  (a_blocks, b_blocks) = (in_blocks(a), in_blocks(b))
  convolution.add_product(edit sums[..a_blocks.size + b_blocks.size], a_blocks, b_blocks)
}

simd fn in_blocks(limbs: [Limb]) -> List<Block> {
  var blocks = List<Block>.filled(limbs.size.ceil_div(block_size), [0; block_size])
  for at, edit block in blocks {
    of_block = limbs.chunk_up_to(at, block_size)
    for k in 0..of_block.size { block[k] = of_block[k] }
  }

  blocks
}

fn carried_blocks(sums: [SumBlock], size: Size) -> Natural {
  carried(size, at => sums[at / block_size][at % block_size])
}

// Returns the number that has these sums in its places. It has to fit in `size` limbs.
pub inline fn carried(size: Size, sum_at: fn(Size) -> u64) -> Natural {
  var limbs = List<Limb>.filled(size, 0), carry: u64 = 0
  for at, edit limb in limbs {
    total = sum_at(at) + carry
    limb = u32(total % base)
    carry = total / base
  }

  Natural.of_limbs(limbs)
}
