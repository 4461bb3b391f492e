// A matrix as the block method sees it, with some rows added.
//
// It's padded to a whole number of blocks, with a diagonal block whose polynomial is x^k + 1. After
// that comes a block of *probes*. Each adds up all of a vector's entries, with weights that look
// random, so multiplying by the extended matrix also takes the vector's measure. If a probe left
// some out, whether it could tell two vectors apart would depend on the order of their entries.
//
// A few *long* entries may be left out, since they'd lengthen every moment. Each gets a probe that
// reads its column, and a vector that starts with a 1 in its row. The lanes put them back from
// those (feedback.stet).

import parallel
import ./blocks
import ./integer { Integer }
import ./lanes { tile }
import ./matrix { Matrix }
import ./natural { base }

pub type Block = blocks.Side where it > 0 and it % tile == 0

pub data Place { row: Size, column: Size }

pub data Shape { size: Size, block: Block, long: List<Place> = [] }

pub fn Shape.padded(self) -> Size { @size.round_up(@block) }
pub fn Shape.padding(self) -> Size { @padded() - @size }
pub fn Shape.blocks(self) -> Size { @size.ceil_div(@block) }

pub fn Shape.vectors(self) -> Size { @block + @long.size }

// Any that only fill up the last tile are zero.
pub fn Shape.probes(self) -> Size { @vectors().round_up(tile) }

// The number of times that each vector is multiplied.
pub fn Shape.steps(self) -> Size { 2 * @blocks() }

const largest_weight = 16

// Calls `visit` with the column and value of each entry in the row that isn't zero. The long
// entries have to be those of one of the matrix's profiles.
pub inline fn each_entry(matrix: Matrix, shape: Shape, row: Size, visit: fn(Size, Int)) {
  if row < shape.size {
    has_long = shape.long.any(place => place.row == row)
    for column, entry in matrix.rows[row] {
      if entry.capped == 0 or (has_long and shape.long.has(Place { row, column })) { continue }
      visit(column, short_value(entry) else panic("a profile leaves out such an entry"))
    }
  } else if row < shape.padded() {
    if row == shape.size { visit(shape.padded() - 1, -1) } else { visit(row - 1, 1) }
  } else if row < shape.padded() + shape.block {
    for column in 0..shape.padded() { visit(column, weight(shape, row - shape.padded(), column)) }
  } else if shape.long.get(row - shape.padded() - shape.block) is some(place) {
    visit(place.column, 1)
  }
}

inline fn short_value(entry: Integer) -> Int? {
  if entry.capped.abs() == base { entry.to_int() } else { Int(entry.capped) }
}

pub fn weight(shape: Shape, probe: Size, column: Size) -> Int {
  bits = scrambled(column * shape.block + probe) >> 8
  (1 + bits / 2 % largest_weight) * (1 - 2 * (bits % 2))
}

// An entry of one of the vectors that are multiplied.
pub fn start_entry(shape: Shape, vector: Size, row: Size) -> Int {
  claim result.abs() <= 1 << 7

  if vector >= shape.block { return Int(shape.long.get(vector - shape.block)?.row == row) }
  scrambled((vector + 1) * shape.padded() + row) % 256 - 128
}

// Returns 32 bits that look random, and are the same in every run.
pub fn scrambled(n: Size) -> Size {
  mixed = u64(n + 1) *% 0x9e37_79b9_7f4a_7c15
  Int(((mixed ^ (mixed >> 29)) *% 0xbf58_476d_1ce4_e5b9) >> 32)
}

// What's left of a matrix, or of one row, without its long entries.
pub data Profile {
  nonzeros: Size = 0,
  // The number of bits in the largest magnitude.
  entry_bits: Size = 0,
  // The most that the magnitudes in one row add up to.
  norm: i128 = 0,
  long: List<Place> = [],
}

// An entry can be given signed digits in an Int if it has no more bits than this.
const most_entry_bits = 62

// Returns a profile for each length at which the entries can be cut, so that at most `most_long`
// are longer. The first leaves out the fewest.
pub fn profiles(matrix: Matrix, most_long: Size) -> List<Profile> {
  of_rows = parallel.filled_by(matrix.size(), row => profile_of_row(matrix, row, 64))
  var lengths = of_rows.map(of_row => of_row.entry_bits).filter(bits => bits <= most_entry_bits)
  lengths.sort_by_int(bits => -bits)
  lengths.dedup()

  var found = List<Profile>()
  for bits in lengths {
    var profile = Profile {}
    for row, whole in of_rows {
      profile.add(if whole.entry_bits <= bits { whole } else { profile_of_row(matrix, row, bits) })
      if profile.long.size > most_long { return found }
    }

    found.push(profile)
  }

  found
}

// An entry that doesn't fit in an Int counts as having 64 bits.
fn profile_of_row(matrix: Matrix, row: Size, most_bits: Size) -> Profile {
  var profile = Profile {}, all_bits: u64 = 0
  for column, entry in matrix.rows[row] {
    if entry.capped == 0 { continue }
    magnitude = u64(i128(short_value(entry) else Int.min_value()).abs())
    if magnitude.bit_width() > most_bits {
      profile.long.push(Place { row, column })
    } else {
      profile.nonzeros += 1
      profile.norm += magnitude
      all_bits |= magnitude
    }
  }

  Profile { ..profile, entry_bits: all_bits.bit_width() }
}

fn Profile.add(edit self, of_row: Profile) {
  @nonzeros += of_row.nonzeros
  @entry_bits = max(@entry_bits, of_row.entry_bits)
  @norm = max(@norm, of_row.norm)
  @long.extend(of_row.long)
}

// The norm with the rows that are added.
pub fn Profile.extended_norm(self, shape: Shape) -> i128 {
  max(@norm, shape.padded() * largest_weight)
}
