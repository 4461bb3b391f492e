// Whole numbers of any size that aren't negative, with the arithmetic that it takes to rebuild an
// answer, and that division.stet and euclid.stet are built on.

part proofs/natural

import ./convolution { Block, SumBlock, block_size, coefficient, partial, sum_at, term }

// Limbs are decimal, so that reading and printing a number take one pass. The lanes don't mind what
// the base is, and a product of two limbs leaves room in 64 bits for a long sum of them.
pub const limb_digits = 8
pub const base = 100_000_000

pub type Limb = u32 where it < base

// The lowest limb comes first. The last isn't 0, so each number has one form, and `==` compares
// values.
pub type Natural { pub readonly limbs: List<Limb> }
  claim @limbs.last() != 0

pub Natural is Equal

pub spec fn Natural.value(self) -> Int {
  claim result >= 0

  value_of(@limbs)
}

pub spec fn value_of(limbs: [Limb]) -> Int {
  claim 0 <= result < place(limbs.size)

  top = limbs.last() else return 0
  value_of(limbs[..limbs.size - 1]) + top * place(limbs.size - 1)
}

// What a 1 in this limb is worth.
pub spec fn place(at: Int) -> Int {
  decreases max(at, 0)
  claim result > 0

  if at <= 0 { 1 } else { base * place(at - 1) }
}

pub fn Natural.of(n: u64) -> Natural {
  claim result.value() == n

  Natural.of_limbs([u32(n % base), u32(n / base % base), u32(n / base / base)])
}

// There may be zeros at the top.
pub fn Natural.of_limbs(take limbs: List<Limb>) -> Natural {
  claim result.value() == value_of(old limbs) and result.limbs.size <= (old limbs).size

  while limbs.last() == 0 { _ = limbs.pop() }
  Natural { limbs }
}

pub fn Natural.is_zero(self) -> Bool {
  claim result == (@value() == 0)

  @limbs.is_empty()
}

pub fn Natural.is_less_than(self, other: Natural) -> Bool {
  claim result == (@value() < other.value())

  proof shorter_is_less(@limbs, other.limbs)
  proof shorter_is_less(other.limbs, @limbs)
  if @limbs.size != other.limbs.size { return @limbs.size < other.limbs.size }
  for at in reverse 0..@limbs.size {
    invariant @value() - other.value() == value_of(@limbs[..at]) - value_of(other.limbs[..at])

    if @limbs[at] != other.limbs[at] { return @limbs[at] < other.limbs[at] }
  }

  false
}

// About the value of the limbs from `lower` up.
pub fn Natural.leading(self, lower: Size) -> F64 {
  var value = 0.0
  for at in reverse lower..@limbs.size { value = value * F64(base) + F64(@limbs[at]) }
  value
}

pub fn Natural.minus(self, other: Natural) -> Natural {
  require not @is_less_than(other)
  claim result.value() == @value() - other.value()

  proof shorter_is_less(@limbs, other.limbs)
  var limbs = List<Limb>(), borrow = 0
  limbs.reserve(@limbs.size)
  for at, limb in @limbs {
    invariant limbs.size == at and 0 <= borrow <= 1
    invariant value_of(limbs) - borrow * place(at)
      == value_of(@limbs[..at]) - value_of(other.limbs[..min(at, other.limbs.size)])

    difference = Int(limb) - borrow - if at < other.limbs.size { Int(other.limbs[at]) } else { 0 }
    borrow = Int(difference < 0)
    limbs.push(u32(difference + borrow * base))
  }

  Natural.of_limbs(limbs)
}

pub fn Natural.plus(self, other: Natural) -> Natural {
  claim result.value() == @value() + other.value()
  claim result.limbs.size <= max(@limbs.size, other.limbs.size) + 1

  var limbs = List<Limb>.filled(max(@limbs.size, other.limbs.size) + 1, 0)
  proof zeros_are_nothing(limbs)
  add_into(edit limbs, 0, @limbs)
  add_into(edit limbs, 0, other.limbs)
  Natural.of_limbs(limbs)
}

// Adds to the limbs from `from` up. The sum has to fit in them.
fn add_into(edit limbs: [Limb], from: Size, addend: [Limb]) {
  require from + addend.size <= limbs.size
  claim value_of(limbs) == value_of(old limbs) + value_of(addend) * place(from)

  var carry: u32 = 0
  for at, limb in addend {
    invariant carry <= 1
    invariant value_of(limbs) + carry * place(from + at)
      == value_of(old limbs) + value_of(addend[..at]) * place(from)

    total = limbs[from + at] + limb + carry
    carry = u32(total >= base)
    set_limb(edit limbs, from + at, total - carry * base)
    proof place_of_sum(from, at)
  }

  var at = from + addend.size
  while carry > 0 {
    invariant value_of(limbs) + carry * place(at)
      == value_of(old limbs) + value_of(addend) * place(from)

    carry = u32(limbs[at] == base - 1)
    set_limb(edit limbs, at, limbs[at] + 1 - carry * base)
    at += 1
  }
}

inline fn set_limb(edit limbs: [Limb], at: Size, limb: Limb) {
  claim value_of(limbs) == value_of(old limbs) + (limb - (old limbs)[at]) * place(at)

  limbs[at] = limb
  proof one_limb_differs(limbs, old limbs, at)
}

// A sum of this many products of limbs fits in 64 bits, with its carry.
const most_terms = 1792

pub fn Natural.times(self, other: Natural) -> Natural {
  claim result.value() == @value() * other.value()

  product(@limbs, other.limbs, most_terms)
}

pub fn Natural.times_word(self, factor: u32) -> Natural {
  claim result.value() == @value() * factor

  size = @limbs.size + 2
  spec sums = range_list(0, size).map(at => u64(limb_at(@limbs, at) * factor))
  prove every n in 0..size + 1 {
    total_of(sums[..n]) == value_of(@limbs[..min(n, @limbs.size)]) * factor
  }

  proof place_of_sum(@limbs.size, 2)
  carried(size, proof_only(sums), at => if at < @limbs.size {
    u64(@limbs[at]) * u64(factor)
  } else {
    0
  })
}

pub fn Natural.power_of_two(exponent: Size) -> Natural {
  decreases exponent
  claim result.value() == 1 << exponent

  if exponent == 0 { return Natural.of(1) }
  root = Natural.power_of_two(exponent / 2)
  proof shift_of_sum(exponent / 2, exponent / 2)
  square = root.times(root)
  if exponent % 2 == 0 { square } else { square.times_word(2) }
}

// Returns `a * b + c * d`. If that's short enough, both products share one pass of carries.
pub fn sum_of_products(a: Natural, b: Natural, c: Natural, d: Natural) -> Natural {
  claim result.value() == a.value() * b.value() + c.value() * d.value()

  size = max(a.limbs.size + b.limbs.size, c.limbs.size + d.limbs.size)
  if size > most_terms { return a.times(b).plus(c.times(d)) }

  var sums = room_for(size + 1)
  add_product(edit sums, a.limbs, b.limbs)
  add_product(edit sums, c.limbs, d.limbs)
  proof product_fits(a.limbs, b.limbs, size)
  proof product_fits(c.limbs, d.limbs, size)
  carried_blocks(sums, size + 1)
}

// Returns `a * x - b * y` in one pass. That mustn't be negative, or have more limbs than both `a`
// and `b`.
pub fn difference_of_multiples(a: Natural, x: u32, b: Natural, y: u32) -> Natural {
  claim result.value() == a.value() * x - b.value() * y

  var limbs = List<Limb>.filled(max(a.limbs.size, b.limbs.size), 0), carry = 0
  for at, edit limb in limbs {
    invariant value_of(limbs[..at]) + carry * place(at)
      == value_of(a.limbs[..min(at, a.limbs.size)]) * x
        - value_of(b.limbs[..min(at, b.limbs.size)]) * y

    total = Int(a.limbs.get(at) else 0) * x - Int(b.limbs.get(at) else 0) * y + carry
    limb = u32(total.floor_mod(base))
    carry = total.floor_div(base)
  }

  if carry != 0 { panic("a difference of multiples is in range") }
  Natural.of_limbs(limbs)
}

// Karatsuba's method splits the factors until they have at most `longest` limbs.
fn product(a: [Limb], b: [Limb], longest: Size) -> Natural {
  require 4 <= longest <= most_terms
  decreases max(a.size, b.size)
  claim result.value() == value_of(a) * value_of(b)

  if max(a.size, b.size) <= longest {
    var sums = room_for(a.size + b.size)
    add_product(edit sums, a, b)
    proof product_fits(a, b, a.size + b.size)
    return carried_blocks(sums, a.size + b.size)
  }

  half = max(a.size, b.size).ceil_div(2)
  (a_low, a_high) = halves(a, half)
  (b_low, b_high) = halves(b, half)

  // allow(deep-input): each level halves the factors.
  low = product(a_low.limbs, b_low.limbs, longest)
  high = product(a_high.limbs, b_high.limbs, longest)
  whole = product(a_low.plus(a_high).limbs, b_low.plus(b_high).limbs, longest)

  var limbs = List<Limb>.filled(max(a.size + b.size, 2 * half), 0)
  proof zeros_are_nothing(limbs)
  proof place_of_sum(half, half)
  add_into(edit limbs, 0, low.limbs)
  add_into(edit limbs, half, whole.minus(low).minus(high).limbs)
  add_into(edit limbs, 2 * half, high.limbs)
  Natural.of_limbs(limbs)
}

fn halves(limbs: [Limb], half: Size) -> (Natural, Natural) {
  claim value_of(limbs) == result.0.value() + result.1.value() * place(half)
  claim result.0.limbs.size <= half and result.1.limbs.size <= max(limbs.size - half, 0)

  at = min(half, limbs.size)
  proof value_of_parts(limbs, at)
  (Natural.of_limbs(copy limbs[..at]), Natural.of_limbs(copy limbs[at..]))
}

// Each factor is rounded up to whole blocks, which may take one more than their product does.
fn room_for(limbs: Size) -> List<SumBlock> {
  claim worth(result, result.size * block_size) == 0 and result.size * block_size >= limbs
  claim every n in 0..result.size * block_size { sum_at(result, n) == 0 }

  sums = convolution.zeros(limbs.ceil_div(block_size) + 1)
  sums
}

const largest_product = (base - 1) * (base - 1)

fn add_product(edit sums: [SumBlock], a: [Limb], b: [Limb]) {
  spec count = sums.size * block_size
  spec most_added = min(a.size, b.size) * largest_product
  proved require a.size <= most_terms, b.size <= most_terms
  proved require every n in 0..count { sum_at(sums, n) + most_added < 1 << 64 }
  claim worth(sums, count) == worth(old sums, count) + value_of(a) * value_of(b)
  claim every n in 0..count { sum_at(sums, n) <= sum_at(old sums, n) + most_added }

  (a_blocks, b_blocks) = (in_blocks(a), in_blocks(b))
  used = a_blocks.size + b_blocks.size
  convolution.add_product(edit sums[..used], a_blocks, b_blocks)
  prove every n in 0..count {
    sum_at(sums, n) == sum_at(old sums, n) + coefficient(a_blocks, b_blocks, n)
      and coefficient(a_blocks, b_blocks, n) <= most_added
  } by {
    partial_is_small(a_blocks, a, b_blocks, b, n, a_blocks.size * block_size)
  }

  proof coefficients_add_product(old sums, sums, a_blocks, a, b_blocks, b)
}

simd fn in_blocks(limbs: [Limb]) -> List<Block> {
  claim has_limbs(result, limbs)

  var blocks = List<Block>.filled(limbs.size.ceil_div(block_size), [0; block_size])
  for at, edit block in blocks {
    of_block = limbs.chunk_up_to(at, block_size)
    for k in 0..of_block.size { block[k] = of_block[k] }
  }

  blocks
}

fn carried_blocks(sums: [SumBlock], size: Size) -> Natural {
  spec whole = worth(sums, sums.size * block_size)
  proved require size <= sums.size * block_size, whole < place(size)
  claim result.value() == whole

  spec places = range_list(0, size).map(at => sums[at / block_size][at % block_size])
  prove every n in 0..size + 1 { total_of(places[..n]) == worth(sums, n) }
  proof top_sums_are_zero(sums, size, sums.size * block_size)
  carried(size, proof_only(places), at => sums[at / block_size][at % block_size])
}

// The number that has these sums in its places, lowest first.
pub spec fn total_of(sums: [u64]) -> Int {
  claim result >= 0

  top = sums.last() else return 0
  total_of(sums[..sums.size - 1]) + top * place(sums.size - 1)
}

// Returns the number that has these sums in its places. They're given one at a time, so that the
// caller needn't store them.
pub inline fn carried(size: Size, sums: ProofOnly<List<u64>>, sum_in: fn(Size) -> u64) -> Natural {
  proved require sums.size == size, every at in 0..size { sum_in(at) == sums[at] }
  claim if total_of(sums) < place(size) { result.value() == total_of(sums) }

  var limbs = List<Limb>.filled(size, 0), carry: u64 = 0
  for at, edit limb in limbs {
    invariant value_of(limbs[..at]) + carry * place(at) == total_of(sums[..at])

    total = sum_in(at) + carry
    limb = u32(total % base)
    carry = total / base
  }

  Natural.of_limbs(limbs)
}
