// Finds the moments of a dense matrix, with 16-bit multiplications.
//
// A vector's entries are big integers, in signed digits that are short enough for a row's sum of
// products to fit in 32 bits. An entry of the matrix that's longer than a digit is cut into pieces.

import parallel
import ./extended { Profile, Shape }
import ./halves { Vector, vector_size }
import ./matrix { Matrix }
import ./moments { Moments, Sequence }

// A carry has at most 23 bits, so it's used up by three of the shortest digits.
pub type DigitBits = Int where 9 <= it <= 16
const carry_digits = 3

pub data Digits { bits: DigitBits, pieces: Size }

// Returns the longest digits that are safe, if any are.
pub fn digits_for(profile: Profile, shape: Shape) -> Digits? {
  for bits in reverse 9..=16 {
    if profile.entry_bits < 16 and is_safe(profile.extended_norm(shape), bits) {
      return Digits { bits, pieces: 1 }
    }
  }

  for bits in reverse 9..=15 {
    pieces = (profile.entry_bits + 1).ceil_div(bits)
    if is_safe(shape.padded() * pieces * (1 << (bits - 1)), bits) { return Digits { bits, pieces } }
  }

  none
}

// There has to be room for a row's products, the carry, and half of a digit for rounding.
fn is_safe(norm: i128, bits: DigitBits) -> Bool {
  norm < 1 << 31 and (norm + 1) * (1 << (bits - 1)) + (1 << (31 - bits)) < 1 << 31
}

// Rows are taken in bands of this many. In a band of a vector, entries k and k + 16 share a lane.
const band = 2 * vector_size

// A band's sums, or its entries in two columns that are 16 apart.
type Pair = [Vector; 2]

// One piece of the entries in a band of rows and a band of columns.
type Square = [Pair; vector_size]

// `squares[piece * bands + band of columns]`, for one band of rows.
type Panel = List<Square>

// `[band][place]`. The first `pieces - 1` places are zeros, for the higher pieces to start on.
type BigVector = List<List<Vector>>

pub fn moments(matrix: Matrix, shape: Shape, digits: Digits) -> Moments {
  panels = parallel.filled_by((shape.padded() + shape.block).ceil_div(band), at => {
    panel_at(matrix, shape, digits, at * band)
  })

  Moments {
    shape,
    of_vectors: parallel.filled_by(shape.block, v => sequence(panels, shape, digits, v)),
  }
}

fn panel_at(matrix: Matrix, shape: Shape, digits: Digits, top: Size) -> Panel {
  bands = shape.padded().ceil_div(band)
  half = 1 << (digits.bits - 1)
  var squares = List<Square>.filled(digits.pieces * bands, [[halves.zeros; 2]; vector_size])
  for i in 0..min(band, shape.padded() + shape.block - top) {
    extended.each_entry(matrix, shape, top + i, (column, value) => {
      var rest = value
      for piece in 0..digits.pieces {
        above = if piece + 1 < digits.pieces { (rest + half) >> digits.bits } else { 0 }
        edit pair = squares[piece * bands + column / band][column % vector_size]
        put_half(edit pair[i / vector_size][i % vector_size], column, rest - (above << digits.bits))
        rest = above
      }
    })
  }

  squares
}

// Fills the half that belongs to this position in its band, which has to be zero.
inline fn put_half(edit lane: halves.Halves, position: Size, n: Int) {
  lane |= (i32(i16(n)) & 0xffff) <<% (16 * (position / vector_size % 2))
}

inline fn half_at(lane: halves.Halves, position: Size) -> i32 {
  if position / vector_size % 2 == 0 { halves.low_of(lane) } else { halves.high_of(lane) }
}

// The fewest places that are multiplied at once.
const least_places = 4

fn sequence(panels: [Panel], shape: Shape, digits: Digits, v: Size) -> Sequence {
  first = digits.pieces - 1
  var vector: BigVector = List.filled(panels.size, List.filled(first + 1, halves.zeros))
  var product = copy vector, size: Size = 1, found = Sequence.new()
  for row in 0..shape.padded() {
    put_half(
      edit vector[row / band][first][row % vector_size],
      row,
      extended.start_entry(shape, v, row),
    )
  }

  for _ in 0..shape.steps() {
    places = (size + first).round_up(least_places)
    for edit of_band in vector { of_band.grow_to(first + places, halves.zeros) }
    for at, edit of_band in product {
      of_band.grow_to(first + places + carry_digits, halves.zeros)
      multiply_band(panels[at], vector, digits, edit of_band[first..][..places + carry_digits])
      size =
        max(size, (of_band[first..].find_last_where(digit => digit != halves.zeros) else 0) + 1)
    }

    swap(edit vector, edit product)
    for row in shape.padded()..shape.padded() + shape.block {
      of_band = vector[row / band][first..]
      found.push(size, digits.bits, place => half_at(of_band[place][row % vector_size], row))
    }
  }

  found.shrink()
  found
}

// Sets `out` to a band of the matrix times the vector.
simd fn multiply_band(panel: Panel, vector: BigVector, digits: Digits, edit out: [Vector]) {
  places = out.size - carry_digits
  var carries: Pair = [halves.zeros; 2], done: Size = 0
  while done < places {
    count = if places - done == 16 { 8 } else { min(places - done, 12) }
    match count {
      12 => multiply_places<12>(panel, vector, digits, done, edit carries, edit out[done..][..12])
      8 => multiply_places<8>(panel, vector, digits, done, edit carries, edit out[done..][..8])
      else => multiply_places<4>(panel, vector, digits, done, edit carries, edit out[done..][..4])
    }

    done += count
  }

  for edit digit in out[places..] {
    digit = next_digits([halves.zeros; 2], edit carries, digits.bits)
  }
}

// This is the hot loop.
simd fn multiply_places<count>(
  panel: Panel,
  vector: BigVector,
  digits: Digits,
  from: Size,
  edit carries: Pair,
  edit out: [Vector],
) {
  require out.size == count

  bands = panel.size / digits.pieces
  var sums: [Pair; count] = [[halves.zeros; 2]; count]
  for piece in 0..digits.pieces {
    for at, square in panel[piece * bands..][..bands] {
      places = vector[at][from + digits.pieces - 1 - piece..][..count]
      for k in 0..vector_size {
        entries = copy square[k]
        for place in 0..count {
          both: Vector = [places[place][k]; vector_size]
          for half in 0..2 {
            halves.add_products(edit sums[place][half], entries[half], both)
          }
        }
      }
    }
  }

  for place in 0..count {
    out[place] = next_digits(sums[place], edit carries, digits.bits)
  }
}

inline fn next_digits(sums: Pair, edit carries: Pair, bits: DigitBits) -> Vector {
  half = i32(1 << (bits - 1))
  var found: Pair = [halves.zeros; 2], both = halves.zeros
  for side in 0..2 {
    for k in 0..vector_size {
      total = sums[side][k] +% carries[side][k]
      carries[side][k] = (total +% half) >> bits
      found[side][k] = total -% (carries[side][k] <<% bits)
    }
  }

  for k in 0..vector_size { both[k] = halves.pack(found[0][k], found[1][k]) }
  both
}
