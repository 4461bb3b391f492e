// Finds the moments of a dense matrix, with 16-bit multiplications.
//
// A vector's entries are big integers, in signed digits that are short enough for a row's sum of
// products to fit in 32 bits. An entry of the matrix that's longer than a digit is cut into pieces.

part proofs/dense

import parallel
import ./extended { Shape }
import ./halves { Halves, Vector, dot, high_of, low_of, vector_size }
import ./matrix { Matrix }
import ./modular
import ./moments { Moments, Sequence }
import ./profiles { Profile }

// A carry has at most 23 bits, so it's used up by three of the shortest digits.
pub type DigitBits = Int where 9 <= it <= 16
const carry_digits = 3

pub data Digits { bits: DigitBits, pieces: Size }

// Returns the longest digits that are safe, if any are.
pub fn digits_for(profile: Profile, shape: Shape) -> Digits? {
  for bits in reverse 9..=16 {
    if profile.entry_bits < 16 and is_safe(shape.norm(profile), bits) {
      return Digits { bits, pieces: 1 }
    }
  }

  for bits in reverse 9..=15 {
    pieces = (profile.entry_bits + 1).ceil_div(bits)
    if is_safe(shape.padded() * pieces * (1 << (bits - 1)), bits) { return Digits { bits, pieces } }
  }

  none
}

// There has to be room for a row's products, the carry, and half of a digit for rounding.
fn is_safe(norm: i128, bits: DigitBits) -> Bool {
  claim if result { leaves_room(norm * (1 << (bits - 1)), bits) }

  norm < 1 << 31 and (norm + 1) * (1 << (bits - 1)) + (1 << (31 - bits)) < 1 << 31
}

// Rows are taken in bands of this many. In a band of a vector, entries k and k + 16 share a lane.
const band = 2 * vector_size

// A band's sums, or its entries in two columns that are 16 apart.
type Pair = [Vector; 2]

// One piece of the entries in a band of rows and a band of columns.
type Square = [Pair; vector_size]

// `squares[piece * bands + band of columns]`, for one band of rows.
type Panel = List<Square>

// `[band][place]`. The first `pieces - 1` places are zeros, for the higher pieces to start on.
type BigVector = List<List<Vector>>

pub fn moments(matrix: Matrix, shape: Shape, digits: Digits) -> Moments {
  panels = parallel.filled_by((shape.padded() + shape.probes()).ceil_div(band), at => {
    panel_at(matrix, shape, digits, at * band)
  })

  of_vectors = parallel.filled_by(shape.vectors(), v => sequence(panels, shape, digits, v))
  Moments.of(matrix, shape, of_vectors)
}

fn panel_at(matrix: Matrix, shape: Shape, digits: Digits, top: Size) -> Panel {
  claim is_safe_panel(result, digits.bits)

  bands = shape.padded().ceil_div(band)
  half = 1 << (digits.bits - 1)
  var squares = List<Square>.filled(digits.pieces * bands, [[halves.zeros; 2]; vector_size])
  for i in 0..min(band, shape.padded() + shape.probes() - top) {
    extended.each_entry(matrix, shape, top + i, (column, value) => {
      var rest = value
      for piece in 0..digits.pieces {
        above = if piece + 1 < digits.pieces { (rest + half) >> digits.bits } else { 0 }
        edit pair = squares[piece * bands + column / band][column % vector_size]
        put_half(edit pair[i / vector_size][i % vector_size], column, rest - (above << digits.bits))
        rest = above
      }
    })
  }

  if not has_safe_rows(squares, digits.bits) { panic("the digits were chosen to suit every row") }
  squares
}

// Adds up each row's magnitudes again, from the pieces that will really be multiplied.
fn has_safe_rows(panel: Panel, bits: DigitBits) -> Bool {
  claim if result { is_safe_panel(panel, bits) }

  var norms = [[0; vector_size]; 2]
  for at in 0..panel.size * vector_size {
    invariant every side in 0..2 {
      every m in 0..vector_size { norms[side][m] == norm(panel, side, m, at) }
    }

    pair = panel[at / vector_size][at % vector_size]
    norms = [plus_magnitudes(norms[0], pair[0]), plus_magnitudes(norms[1], pair[1])]
  }

  every side in 0..2 {
    every m in 0..vector_size { is_safe(norms[side][m], bits) }
  }
}

inline fn plus_magnitudes(take sums: [Int; vector_size], entries: Vector) -> [Int; vector_size] {
  claim every m in 0..vector_size { result[m] == (old sums)[m] + magnitude(entries[m]) }

  for m in 0..vector_size {
    sums[m] += low_of(entries[m]).abs() + high_of(entries[m]).abs()
  }

  sums
}

// Fills the half that belongs to this position in its band, which has to be zero.
inline fn put_half(edit lane: halves.Halves, position: Size, n: Int) {
  lane |= (i32(i16(n)) & 0xffff) <<% (16 * (position / vector_size % 2))
}

inline fn half_at(lane: halves.Halves, position: Size) -> i32 {
  if position / vector_size % 2 == 0 { halves.low_of(lane) } else { halves.high_of(lane) }
}

// The fewest places that are multiplied at once.
const least_places = 4

fn sequence(panels: [Panel], shape: Shape, digits: Digits, v: Size) -> Sequence {
  proved require every panel in panels { is_safe_panel(panel, digits.bits) }

  first = digits.pieces - 1
  var vector: BigVector = List.filled(panels.size, List.filled(first + 1, halves.zeros))
  var product = copy vector, size: Size = 1, found = Sequence.new()
  for at, edit of_band in vector { of_band[first] = start_band(shape, v, at * band) }

  for _ in 0..shape.steps() {
    invariant is_short_vector(vector, digits.bits) and is_short_vector(product, digits.bits)

    places = (size + first).round_up(least_places)
    for edit of_band in vector { of_band.grow_to(first + places, halves.zeros) }

    for at, edit of_band in product {
      of_band.grow_to(first + places + carry_digits, halves.zeros)
      multiply_band(panels[at], vector, digits, edit of_band[first..][..places + carry_digits])
      size =
        max(size, (of_band[first..].find_last_where(digit => digit != halves.zeros) else 0) + 1)
    }

    swap(edit vector, edit product)
    for row in shape.padded()..shape.padded() + shape.probes() {
      of_band = vector[row / band][first..]
      found.push(size, digits.bits, place => half_at(of_band[place][row % vector_size], row))
    }
  }

  found.shrink()
  found
}

// The entries that a vector starts with, in the band that starts at this row.
fn start_band(shape: Shape, v: Size, top: Size) -> Vector {
  claim every k in 0..vector_size { are_within(result[k], 1 << 7) }

  var entries = halves.zeros
  for k in 0..vector_size {
    entries[k] =
      halves.pack(start_entry(shape, v, top + k), start_entry(shape, v, top + vector_size + k))
  }

  entries
}

inline fn start_entry(shape: Shape, v: Size, row: Size) -> i32 {
  if row < shape.padded() { i32(extended.start_entry(shape, v, row)) } else { 0 }
}

// Sets `out` to a band of the matrix times the vector.
simd fn multiply_band(panel: Panel, vector: BigVector, digits: Digits, edit out: [Vector]) {
  proved require is_safe_panel(panel, digits.bits),
    is_short_vector(vector, digits.bits),
    are_short(out, digits.bits)
  claim are_short(out, digits.bits)

  places = out.size - carry_digits
  var carries: Pair = [halves.zeros; 2], done: Size = 0
  while done < places {
    count = if places - done == 16 { 8 } else { min(places - done, 12) }
    match count {
      12 => multiply_places<12>(panel, vector, digits, done, edit carries, edit out[done..][..12])
      8 => multiply_places<8>(panel, vector, digits, done, edit carries, edit out[done..][..8])
      else => multiply_places<4>(panel, vector, digits, done, edit carries, edit out[done..][..4])
    }

    done += count
  }

  for edit digit in out[places..] {
    digit = next_digits([halves.zeros; 2], edit carries, digits.bits)
  }
}

// This is the hot loop.
simd fn multiply_places<count>(
  panel: Panel,
  vector: BigVector,
  digits: Digits,
  from: Size,
  edit carries: Pair,
  edit out: [Vector],
) {
  spec bits = digits.bits
  require out.size == count
  proved require is_safe_panel(panel, bits),
    is_short_vector(vector, bits),
    are_carries(carries, bits)
  claim are_short(out, bits) and are_carries(carries, bits)

  bands = panel.size / digits.pieces
  var sums: [Pair; count] = [[halves.zeros; 2]; count]
  spec var done = 0
  for piece in 0..digits.pieces {
    for at, square in panel[piece * bands..][..bands] {
      invariant done == piece * bands + at

      // A sum is no larger than its row's entries so far allow.
      invariant every place in 0..count { are_sums(sums[place], panel, done * vector_size, bits) }

      places = vector[at][from + digits.pieces - 1 - piece..][..count]
      for k in 0..vector_size {
        entries = copy square[k]
        for place in 0..count {
          // The places before this one have had one more pair of entries.
          invariant every other in 0..count {
            are_sums(sums[other], panel, done * vector_size + k + Int(other < place), bits)
          }

          spec at_pair = done * vector_size + k
          proof products_fit(sums[place], panel, at_pair, places[place][k], bits)
          add_multiple(edit sums[place], entries, places[place][k])
        }
      }

      spec done += 1
    }
  }

  for place in 0..count {
    proof sums_leave_room(sums[place], panel, done * vector_size, bits)
    out[place] = next_digits(sums[place], edit carries, digits.bits)
  }
}

inline fn add_multiple(edit sums: Pair, entries: Pair, digits: Halves) {
  proved require every side in 0..2 {
    every m in 0..vector_size {
      (sums[side][m] + dot(entries[side][m], digits)).abs() < 1 << 31
    }
  }

  claim every side in 0..2 {
    every m in 0..vector_size {
      sums[side][m] == (old sums)[side][m] + dot(entries[side][m], digits)
    }
  }

  both: Vector = [digits; vector_size]
  halves.add_products(edit sums[0], entries[0], both)
  halves.add_products(edit sums[1], entries[1], both)
}

inline fn next_digits(sums: Pair, edit carries: Pair, bits: DigitBits) -> Vector {
  proved require all_leave_room(sums, bits), are_carries(carries, bits)
  claim are_carries(carries, bits) and is_short(result, bits)

  low = carried(sums[0], edit carries[0], bits)
  high = carried(sums[1], edit carries[1], bits)
  var both = halves.zeros
  for k in 0..vector_size { both[k] = halves.pack(low[k], high[k]) }
  both
}

inline fn carried(sums: Vector, edit carries: Vector, bits: DigitBits) -> Vector {
  proved require every k in 0..vector_size {
    leaves_room(Int(sums[k]).abs(), bits) and is_carry(carries[k], bits)
  }

  claim every k in 0..vector_size {
    is_split(sums[k] + (old carries)[k], result[k], carries[k], bits)
  }

  half = i32(1 << (bits - 1))
  var found = halves.zeros
  for k in 0..vector_size {
    invariant every later in k..vector_size { carries[later] == (old carries)[later] }
    invariant every done in 0..k {
      is_split(sums[done] + (old carries)[done], found[done], carries[done], bits)
    }

    total = sums[k] +% carries[k]
    carries[k] = (total +% half) >> bits
    found[k] = total -% (carries[k] <<% bits)
    proof splits(sums[k], (old carries)[k], found[k], carries[k], bits)
  }

  found
}
