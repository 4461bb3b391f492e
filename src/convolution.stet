// Multiplies polynomials, which is all of multiplying two numbers apart from the carries.

pub const block_size = 32

// A factor's coefficients, lowest first.
pub type Block = [u32; block_size]

// A product's coefficients. They may wrap on the way, as long as they fit at the end.
pub type SumBlock = [u64; block_size]

// A factor with fewer blocks than this is multiplied directly.
const karatsuba_blocks = 4

// Each level of Karatsuba's method doubles a factor's coefficients, which have to fit in 32 bits.
// Factors of this many blocks take five levels, so their coefficients may have 27 bits.
pub const most_blocks = (karatsuba_blocks - 1) << 5

// Adds the product of `a` and `b` to `sums`.
pub simd fn add_product(edit sums: [SumBlock], a: [Block], b: [Block]) {
  require sums.size == a.size + b.size, a.size <= most_blocks, b.size <= most_blocks
  decreases max(a.size, b.size)

  half = max(a.size, b.size).ceil_div(2)
  if min(a.size, b.size) < karatsuba_blocks or min(a.size, b.size) <= half {
    return add_directly(edit sums, a, b)
  }

  var low = zeros(2 * half), high = zeros(sums.size - 2 * half)
  add_product(edit low, a[..half], b[..half])
  add_product(edit high, a[half..], b[half..])

  var middle = zeros(2 * half)
  add_product(edit middle, sum_of_halves(a, half), sum_of_halves(b, half))
  subtract(edit middle, low)
  subtract(edit middle, high)

  add(edit sums, low)
  add(edit sums[half..], middle)
  add(edit sums[2 * half..], high)
}

pub inline fn zeros(blocks: Size) -> List<SumBlock> { List.filled(blocks, [0; block_size]) }

inline fn sum_of_halves(factor: [Block], half: Size) -> List<Block> {
  var sum = copy factor[..half]
  for at in half..factor.size {
    for k in 0..block_size { sum[at - half][k] = sum[at - half][k] +% factor[at][k] }
  }

  sum
}

inline fn add(edit sums: [SumBlock], terms: [SumBlock]) {
  require terms.size <= sums.size

  for at in 0..terms.size {
    for k in 0..block_size { sums[at][k] = sums[at][k] +% terms[at][k] }
  }
}

inline fn subtract(edit sums: [SumBlock], terms: [SumBlock]) {
  require terms.size <= sums.size

  for at in 0..terms.size {
    for k in 0..block_size { sums[at][k] = sums[at][k] -% terms[at][k] }
  }
}

const width = 8
const vectors = block_size / width

type Vector = [u64; width]

// Coefficients of `a` that are a whole vector apart need the same shift of `b`, so they share its
// loads, and the product of two blocks stays in registers.
simd fn add_directly(edit sums: [SumBlock], a: [Block], b: [Block]) {
  require sums.size == a.size + b.size

  var padded = [u32(0); block_size + 2 * width]
  for j in 0..b.size {
    for k in 0..block_size { padded[width + k] = b[j][k] }
    for i in 0..a.size {
      var product: [Vector; 2 * vectors] = [[0; width]; 2 * vectors]
      for shift in 0..width {
        var shifted: [[u32; width]; vectors + 1] = [[0; width]; vectors + 1]
        for v in 0..vectors + 1 {
          for k in 0..width { shifted[v][k] = padded[(v + 1) * width - shift + k] }
        }

        for u in 0..vectors {
          factor = a[i][u * width + shift]
          for v in 0..vectors + 1 { add_multiple(edit product[u + v], factor, shifted[v]) }
        }
      }

      for v in 0..vectors {
        add_vector(edit sums[i + j], v, product[v])
        add_vector(edit sums[i + j + 1], v, product[vectors + v])
      }
    }
  }
}

inline fn add_multiple(edit sums: Vector, factor: u32, terms: [u32; width]) {
  for k in 0..width { sums[k] = sums[k] +% u64(factor) * u64(terms[k]) }
}

inline fn add_vector(edit block: SumBlock, at: Size, terms: Vector) {
  require at < vectors

  for k in 0..width { block[at * width + k] = block[at * width + k] +% terms[k] }
}
