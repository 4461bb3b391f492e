// The *moments* of a matrix A are its probes of A^i v, for each of a block of vectors v. They're
// exact integers, so they're found once, for all the primes. They hold all that the polynomial
// depends on, in far fewer numbers than the matrix has.

import ./extended { Shape }
import ./halves { vector_size }
import ./matrix { Matrix }
import ./packed { Bundle, Packed, has_small_digits }

const radix_bits = 13
pub const radix = 1 << radix_bits

// Number `i * probes + probe` in `of_vectors[v]` is that probe of A^i v, where A is without the
// long entries. Those are in one row of their own.
pub data Moments { shape: Shape, of_vectors: List<Sequence>, long_entries: Packed }

pub fn Moments.of(matrix: Matrix, shape: Shape, take of_vectors: List<Sequence>) -> Moments {
  long_entries = Packed.of_row(shape.long.map(place => matrix.rows[place.row][place.column]))
  Moments { shape, of_vectors, long_entries }
}

// The size of the longest bundle.
pub fn Moments.longest(self) -> Size {
  @of_vectors.flat_map(sequence => sequence.bundles.map(bundle => bundle.size)).max() else 0
}

pub type Sequence { pub readonly bundles: List<Bundle> = [], count: Size = 0 }
  claim every bundle in @bundles { has_small_digits(bundle) }

pub fn Sequence.new() -> Sequence { Sequence {} }

// Adds the number that has these digits, lowest first. Each is worth `2^bits` of the one before,
// but may be any number below 2^62.
pub inline fn Sequence.push(edit self, size: Size, bits: Size, digit: fn(Size) -> Int) {
  require 1 <= bits <= 52

  at = @count % vector_size
  if at == 0 { @bundles.push([]) }
  @count += 1

  edit bundle = @bundles[@bundles.size - 1]
  var rest: i128 = 0, known = 0, place: Size = 0
  for from in 0..size {
    invariant has_small_digits(bundle)

    rest += i128(digit(from)) << known
    known += bits
    while known >= 2 * radix_bits {
      put_pair(edit bundle, place, at, edit rest)
      place += 1
      known -= 2 * radix_bits
    }
  }

  while rest != 0 {
    put_pair(edit bundle, place, at, edit rest)
    place += 1
  }
}

// Takes the lowest two digits off `rest`.
inline fn put_pair(edit bundle: Bundle, place: Size, at: Size, edit rest: i128) {
  require at < vector_size
  proved require has_small_digits(bundle)
  claim has_small_digits(bundle)

  low = take_digit(edit rest)
  high = take_digit(edit rest)
  if low == 0 and high == 0 { return }

  bundle.grow_to(place + 1, halves.zeros)
  bundle[place][at] = halves.pack(low, high)
}

inline fn take_digit(edit rest: i128) -> i32 {
  raised = rest + radix / 2
  rest = raised >> radix_bits
  i32(raised & (radix - 1)) - radix / 2
}

// Gives back the room that the bundles took as they grew.
pub fn Sequence.shrink(edit self) {
  for edit bundle in @bundles { bundle.shrink_to_fit() }
}
