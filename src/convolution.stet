// Multiplies polynomials, which is all of multiplying two numbers apart from the carries.

part proofs/convolution

pub const block_size = 32

// A factor's coefficients, lowest first.
pub type Block = [u32; block_size]

// A product's coefficients. They may wrap on the way, as long as they fit at the end.
pub type SumBlock = [u64; block_size]

// A factor with fewer blocks than this is multiplied directly.
const karatsuba_blocks = 4

// Each level of Karatsuba's method doubles a factor's coefficients, which have to fit in 32 bits.
// Factors of this many blocks take five levels, so their coefficients may have 27 bits.
pub const most_blocks = (karatsuba_blocks - 1) << 5

// A factor's coefficient of x^n.
pub spec fn term(factor: [Block], n: Int) -> Int {
  claim result >= 0

  if 0 <= n < factor.size * block_size { factor[n / block_size][n % block_size] } else { 0 }
}

pub spec fn sum_at(sums: [SumBlock], n: Int) -> Int {
  claim 0 <= result < 1 << 64

  if 0 <= n < sums.size * block_size { sums[n / block_size][n % block_size] } else { 0 }
}

// The product's coefficient of x^n.
pub spec fn coefficient(a: [Block], b: [Block], n: Int) -> Int {
  partial(a, b, n, a.size * block_size)
}

// The part of that which comes from the first `count` terms of `a`.
pub spec fn partial(a: [Block], b: [Block], n: Int, count: Int) -> Int {
  decreases max(count, 0)
  claim result >= 0

  if count <= 0 { return 0 }
  partial(a, b, n, count - 1) + term(a, count - 1) * term(b, n - (count - 1))
}

pub spec fn is_below(factor: [Block], limit: Int) -> Bool {
  every n in 0..factor.size * block_size { term(factor, n) < limit }
}

// What the coefficients have to be below, if the longer factor has this many blocks.
pub spec fn limit_for(blocks: Int) -> Int {
  decreases max(blocks, 0)
  claim 0 <= result <= 1 << 32

  if blocks < karatsuba_blocks { 1 << 32 } else { limit_for((blocks + 1) / 2) / 2 }
}

pub spec fn wraps_to(exact: Int, stored: Int) -> Bool { (exact - stored) % (1 << 64) == 0 }

// Adds the product of `a` and `b` to `sums`.
pub simd fn add_product(edit sums: [SumBlock], a: [Block], b: [Block]) {
  require sums.size == a.size + b.size, a.size <= most_blocks, b.size <= most_blocks
  proved require is_below(a, limit_for(max(a.size, b.size)))
  proved require is_below(b, limit_for(max(a.size, b.size)))
  decreases max(a.size, b.size)
  claim every n in 0..sums.size * block_size {
    wraps_to(sum_at(old sums, n) + coefficient(a, b, n), sum_at(sums, n))
  }

  half = max(a.size, b.size).ceil_div(2)
  if min(a.size, b.size) < karatsuba_blocks or min(a.size, b.size) <= half {
    return add_directly(edit sums, a, b)
  }

  (a_sum, b_sum) = (sum_of_halves(a, half), sum_of_halves(b, half))
  proof halves_fit(a, a_sum, max(a.size, b.size))
  proof halves_fit(b, b_sum, max(a.size, b.size))

  var low = zeros(2 * half), high = zeros(sums.size - 2 * half), middle = zeros(2 * half)
  add_product(edit low, a[..half], b[..half])
  add_product(edit high, a[half..], b[half..])
  add_product(edit middle, a_sum, b_sum)

  spec whole = middle
  add_parts(edit sums, low, edit middle, high, half)
  prove every n in 0..sums.size * block_size {
    wraps_to(coefficient(a, b, n), joined(low, whole, high, half * block_size, n))
  } by {
    parts_make_product(a, b, a_sum, b_sum, low, whole, high, half, n)
  }
}

// `middle` starts as the product of the sums of the halves.
inline fn add_parts(
  edit sums: [SumBlock],
  low: [SumBlock],
  edit middle: [SumBlock],
  high: [SumBlock],
  half: Size,
) {
  claim every n in 0..sums.size * block_size {
    wraps_to(
      sum_at(old sums, n) + joined(low, old middle, high, half * block_size, n),
      sum_at(sums, n),
    )
  }

  subtract(edit middle, low)
  subtract(edit middle, high)

  add(edit sums, 0, low)
  add(edit sums, half, middle)
  add(edit sums, 2 * half, high)
}

pub inline fn zeros(blocks: Size) -> List<SumBlock> {
  claim result.size == blocks and every n in 0..blocks * block_size { sum_at(result, n) == 0 }

  List.filled(blocks, [0; block_size])
}

inline fn sum_of_halves(factor: [Block], half: Size) -> List<Block> {
  require half <= factor.size <= 2 * half
  claim if is_below(factor, 1 << 31) { is_sum_of_halves(result, factor, half) }
  claim result.size == half

  var sum = copy factor[..half]
  for at in half..factor.size { add_block(edit sum[at - half], factor[at]) }

  sum
}

inline fn add_block(edit sum: Block, terms: Block) {
  claim every k in 0..block_size { sum[k] == (old sum)[k] +% terms[k] }

  for k in 0..block_size { sum[k] = sum[k] +% terms[k] }
}

// Adds the terms to the sums from block `from` on.
inline fn add(edit sums: [SumBlock], from: Size, terms: [SumBlock]) {
  require from + terms.size <= sums.size
  claim every n: Int {
    wraps_to(sum_at(old sums, n) + sum_at(terms, n - from * block_size), sum_at(sums, n))
  }

  for at in 0..terms.size { add_sums(edit sums[from + at], terms[at]) }
}

inline fn add_sums(edit sums: SumBlock, terms: SumBlock) {
  claim every k in 0..block_size { sums[k] == (old sums)[k] +% terms[k] }

  for k in 0..block_size { sums[k] = sums[k] +% terms[k] }
}

inline fn subtract(edit sums: [SumBlock], terms: [SumBlock]) {
  require terms.size <= sums.size
  claim every n: Int {
    wraps_to(sum_at(old sums, n) - sum_at(terms, n), sum_at(sums, n))
  }

  for at in 0..terms.size { subtract_sums(edit sums[at], terms[at]) }
}

inline fn subtract_sums(edit sums: SumBlock, terms: SumBlock) {
  claim every k in 0..block_size { sums[k] == (old sums)[k] -% terms[k] }

  for k in 0..block_size { sums[k] = sums[k] -% terms[k] }
}

const width = 8
const vectors = block_size / width

type Vector = [u64; width]

// A block's coefficients, with a vector of zeros on each side.
type Padded = [u32; block_size + 2 * width]

// The product of two blocks, which stays in registers.
type Product = [Vector; 2 * vectors]

// A block's coefficients, moved up by less than a vector.
type Shifted = [[u32; width]; vectors + 1]

simd fn add_directly(edit sums: [SumBlock], a: [Block], b: [Block]) {
  require sums.size == a.size + b.size
  claim every n in 0..sums.size * block_size {
    wraps_to(sum_at(old sums, n) + coefficient(a, b, n), sum_at(sums, n))
  }

  var padded: Padded = [0; block_size + 2 * width]

  for j in 0..b.size {
    for k in 0..block_size { padded[width + k] = b[j][k] }
    add_block_product(edit sums, j, a, padded, proof_only(b[j]))

    // Each block of `b` adds its own product, moved up to its place.
    prove every n in 0..sums.size * block_size {
      coefficient(a, b[..j + 1], n)
        == coefficient(a, b[..j], n) + coefficient(a, [b[j]], n - j * block_size)
    } by {
      one_more_block(a, b, j, n, a.size * block_size)
    }
  }
}

// Adds the product of `a` and one block, to the sums from block `from` on.
inline fn add_block_product(
  edit sums: [SumBlock],
  from: Size,
  a: [Block],
  padded: Padded,
  block: ProofOnly<Block>,
) {
  require from + a.size < sums.size
  proved require pads(padded, block)
  claim every n in 0..sums.size * block_size {
    wraps_to(sum_at(old sums, n) + coefficient(a, [block], n - from * block_size), sum_at(sums, n))
  }

  for i in 0..a.size {
    invariant every n in 0..sums.size * block_size {
      wraps_to(
        sum_at(old sums, n) + partial(a, [block], n - from * block_size, i * block_size),
        sum_at(sums, n),
      )
    }

    product = product_of_blocks(a[i], padded)
    add_vectors(edit sums, from + i, product)
    prove every n in 0..sums.size * block_size {
      wraps_to(
        partial(a, [block], n - from * block_size, (i + 1) * block_size)
          - partial(a, [block], n - from * block_size, i * block_size),
        product_at(product, n - (from + i) * block_size),
      )
    } by {
      block_adds_its_terms(a, i, block, padded, product, n - from * block_size)
    }
  }
}

// Coefficients of `a` that are a whole vector apart need the same shift of `b`, so they share its
// loads.
inline fn product_of_blocks(a: Block, b: Padded) -> Product {
  proved require has_zero_ends(b)
  claim has_shifts(result, a, b, width)

  var product: Product = [[0; width]; 2 * vectors]
  for shift in 0..width {
    shifted = shifted_by(b, shift)
    spec before = product
    for u in 0..vectors {
      invariant every w in 0..2 * vectors {
        every k in 0..width {
          wraps_to(before[w][k] + of_shift(a, b, w * width + k, shift, u), product[w][k])
        }
      }

      add_multiples(edit product, u, a[u * width + shift], shifted)
    }
  }

  product
}

inline fn shifted_by(padded: Padded, shift: Size) -> Shifted {
  require shift < width
  claim every v in 0..vectors + 1 {
    every k in 0..width { result[v][k] == padded[(v + 1) * width - shift + k] }
  }

  var shifted: Shifted = [[0; width]; vectors + 1]
  for v in 0..vectors + 1 {
    for k in 0..width { shifted[v][k] = padded[(v + 1) * width - shift + k] }
  }

  shifted
}

inline fn add_multiples(edit product: Product, from: Size, factor: u32, terms: Shifted) {
  require from < vectors
  claim every w in 0..2 * vectors {
    every k in 0..width {
      wraps_to(
        (old product)[w][k]
          + if from <= w <= from + vectors { factor * terms[w - from][k] } else { 0 },
        product[w][k],
      )
    }
  }

  for v in 0..vectors + 1 { add_multiple(edit product[from + v], factor, terms[v]) }
}

inline fn add_multiple(edit sums: Vector, factor: u32, terms: [u32; width]) {
  claim every k in 0..width { wraps_to((old sums)[k] + factor * terms[k], sums[k]) }

  for k in 0..width { sums[k] = sums[k] +% u64(factor) * u64(terms[k]) }
}

// Adds the product to block `at` and the next.
inline fn add_vectors(edit sums: [SumBlock], at: Size, product: Product) {
  require at + 1 < sums.size
  claim every n in 0..sums.size * block_size {
    wraps_to(sum_at(old sums, n) + product_at(product, n - at * block_size), sum_at(sums, n))
  }

  add_half(edit sums[at], product, 0)
  add_half(edit sums[at + 1], product, vectors)
}

inline fn add_half(edit block: SumBlock, product: Product, from: Size) {
  require from <= vectors
  claim every n in 0..block_size {
    block[n] == (old block)[n] +% product[from + n / width][n % width]
  }

  for v in 0..vectors { add_vector(edit block, v, product[from + v]) }
}

inline fn add_vector(edit block: SumBlock, at: Size, terms: Vector) {
  require at < vectors
  claim every n in 0..block_size {
    block[n] == if n / width == at { (old block)[n] +% terms[n % width] } else { (old block)[n] }
  }

  for k in 0..width { block[at * width + k] = block[at * width + k] +% terms[k] }
}
