// Finds the moments of a sparse matrix.
//
// A vector's entries are big integers, in signed digits that are short enough for a row's sum of
// products to be exact in a float. Eight digits of an entry are multiplied at once.

import parallel
import ./extended { Shape }
import ./lanes { Floats, rounder, tile, width }
import ./matrix { Matrix }
import ./moments { Moments, Sequence }
import ./profiles { Profile }

// A digit is at most 2^bits, so that with a norm below 2^(53 - bits) the sums are exact. It's half
// of that before a carry is added, which therefore mustn't be larger than the other half.
pub type DigitBits = Int where 27 <= it <= 52

// Returns the longest digits that are safe, if any are.
pub fn digit_bits_for(profile: Profile, shape: Shape) -> DigitBits? {
  spec norm = shape.norm(profile)

  // A row's sum is small enough to be exact, and its carry is no more than half of a digit's room.
  claim if result is some(bits) {
    norm * (1 << bits) <= lanes.largest_exact and norm <= 1 << (bits - 1)
  }

  DigitBits.of(53 - (try u64.of(shape.norm(profile))).bit_width())
}

type Entry { column: u32, value: F64 }
type Row { index: Size, entries: List<Entry> }

// Two vectors are multiplied together, which halves the work of finding the entries.
const together = 2

// Eight digits of each entry of those vectors.
type Layer = List<[Floats; together]>

// The weights of four probes, for each column. Their rows are full, so they're taken together.
type Probes = List<[F64; tile]>

pub fn moments(matrix: Matrix, shape: Shape, bits: DigitBits) -> Moments {
  probes = List.filled_by(shape.block / tile, at => probes_from(shape, at * tile))
  var rows = parallel.filled_by(shape.padded() + shape.probes() - shape.block, at => {
    index = if at < shape.padded() { at } else { at + shape.block }
    var entries = List<Entry>()
    extended.each_entry(matrix, shape, index, (column, value) => {
      entries.push(Entry { column: u32(column), value: F64(value) })
    })

    Row { index, entries }
  })

  // This lets the processor predict where each row ends.
  rows.sort_by_int(row => row.entries.size)
  var of_vectors = List<Sequence>()
  for pair in take parallel.filled_by(shape.vectors().ceil_div(together), at => {
    sequences(rows, probes, shape, bits, at * together)
  }) {
    of_vectors.append(pair)
  }

  of_vectors.truncate(shape.vectors())
  Moments.of(matrix, shape, of_vectors)
}

fn probes_from(shape: Shape, first: Size) -> Probes {
  var probes: Probes = List.filled(shape.padded(), [0.0; tile])
  for column, edit weights in probes {
    for i in 0..tile { weights[i] = F64(extended.weight(shape, first + i, column)) }
  }

  probes
}

fn sequences(
  rows: [Row],
  probes: [Probes],
  shape: Shape,
  bits: DigitBits,
  first: Size,
) -> List<Sequence> {
  zeros: Layer = List.filled(shape.padded() + shape.probes(), [[0.0; width]; together])
  var layers: List<Layer> = [zeros], product = copy zeros
  for row in 0..shape.padded() {
    for v in 0..together {
      layers[0][row][v][0] = F64(extended.start_entry(shape, first + v, row))
    }
  }

  var found = List.filled(together, Sequence.new())
  var carries = List.filled(zeros.size, [0.0; together])
  for _ in 0..shape.steps() {
    carries.fill([0.0; together])
    for edit layer in layers {
      multiply_layer(rows, layer, bits, edit carries, edit product)
      probe_layer(
        probes,
        layer,
        bits,
        edit carries[shape.padded()..],
        edit product[shape.padded()..],
      )
      swap(edit layer, edit product)
    }

    if carries.any(of_row => of_row.any(carry => carry != 0.0)) {
      layers.push(zeros)
      for row, edit digits in layers[layers.size - 1] {
        for v in 0..together { digits[v][0] = carries[row][v] }
      }
    }

    for v, edit sequence in found {
      for row in shape.padded()..zeros.size {
        sequence.push(layers.size * width, bits, at => {
          layers[at / width][row][v][at % width].to_int() else panic("a digit fits in 53 bits")
        })
      }
    }
  }

  for edit sequence in found { sequence.shrink() }
  found
}

// Each row's carry comes from the layer below, and is replaced by that for the layer above.
simd fn multiply_layer(
  rows: [Row],
  layer: [[Floats; together]],
  bits: DigitBits,
  edit carries: [[F64; together]],
  edit product: [[Floats; together]],
) {
  radix = F64(1 << bits)
  reciprocal = 1.0 / radix
  for row in rows {
    var sums: [Floats; together] = [[0.0; width]; together]
    for entry in row.entries {
      for v in 0..together {
        lanes.add_multiple(edit sums[v], entry.value, layer[entry.column][v])
      }
    }

    for v in 0..together {
      product[row.index][v] = carried(sums[v], radix, reciprocal, edit carries[row.index][v])
    }
  }
}

// The same for the probes' rows.
simd fn probe_layer(
  probes: [Probes],
  layer: [[Floats; together]],
  bits: DigitBits,
  edit carries: [[F64; together]],
  edit product: [[Floats; together]],
) {
  radix = F64(1 << bits)
  for at, of_columns in probes {
    var sums: [[Floats; together]; tile] = [[[0.0; width]; together]; tile]
    for column, digits in layer[..of_columns.size] {
      for i in 0..tile {
        for v in 0..together {
          lanes.add_multiple(edit sums[i][v], of_columns[column][i], digits[v])
        }
      }
    }

    for i in 0..tile {
      row = at * tile + i
      for v in 0..together {
        product[row][v] = carried(sums[i][v], radix, 1.0 / radix, edit carries[row][v])
      }
    }
  }
}

// Each digit passes its excess to the next, which doesn't pass it on any further.
inline fn carried(sums: Floats, radix: F64, reciprocal: F64, edit carry: F64) -> Floats {
  var high: Floats = [0.0; width], digits: Floats = [carry; width]
  for k in 0..width { high[k] = sums[k].mul_add(reciprocal, rounder) - rounder }
  for k in 1..width { digits[k] = high[k - 1] }
  for k in 0..width { digits[k] += high[k].mul_add(-radix, sums[k]) }
  carry = high[width - 1]
  digits
}
