// The matrix that multiplies the vectors when moments are found (moments.stet), which is the given
// one with some rows added.
//
// It's padded to a whole number of blocks, with a diagonal block whose polynomial is x^k + 1. After
// that comes a block of *probes*. Each adds up all of a vector's entries, with weights that look
// random, so multiplying by the extended matrix also takes the vector's measure. If a probe left
// some out, whether it could tell two vectors apart would depend on the order of their entries.
//
// A few long entries may be left out (profiles.stet). Each gets a probe that reads its column, and
// a vector that starts with a 1 in its row. The lanes put them back from those (feedback.stet).

import ./blocks
import ./lanes { tile }
import ./matrix { Matrix }
import ./profiles { Place, Profile, short_value }
import ./scrambling { scrambled }

pub type Block = blocks.Side where it > 0 and it % tile == 0

pub data Shape { size: Size, block: Block, long: List<Place> = [] }

pub fn Shape.padded(self) -> Size { @size.round_up(@block) }
pub fn Shape.padding(self) -> Size { @padded() - @size }
pub fn Shape.blocks(self) -> Size { @size.ceil_div(@block) }

pub fn Shape.vectors(self) -> Size { @block + @long.size }

// Any that only fill up the last tile are zero.
pub fn Shape.probes(self) -> Size { @vectors().round_up(tile) }

// The number of times that each vector is multiplied.
pub fn Shape.steps(self) -> Size { 2 * @blocks() }

const largest_weight = 16

// Calls `visit` with the column and value of each entry in the row that isn't zero. The long
// entries have to be those of one of the matrix's profiles.
pub inline fn each_entry(matrix: Matrix, shape: Shape, row: Size, visit: fn(Size, Int)) {
  if row < shape.size {
    has_long = shape.long.any(place => place.row == row)
    for column, entry in matrix.rows[row] {
      if entry.capped == 0 or (has_long and shape.long.has(Place { row, column })) { continue }
      visit(column, short_value(entry) else panic("a profile leaves out such an entry"))
    }
  } else if row < shape.padded() {
    if row == shape.size { visit(shape.padded() - 1, -1) } else { visit(row - 1, 1) }
  } else if row < shape.padded() + shape.block {
    for column in 0..shape.padded() { visit(column, weight(shape, row - shape.padded(), column)) }
  } else if shape.long.get(row - shape.padded() - shape.block) is some(place) {
    visit(place.column, 1)
  }
}

pub fn weight(shape: Shape, probe: Size, column: Size) -> Int {
  bits = scrambled(column * shape.block + probe) >> 8
  (1 + bits / 2 % largest_weight) * (1 - 2 * (bits % 2))
}

// An entry of one of the vectors that are multiplied.
pub fn start_entry(shape: Shape, vector: Size, row: Size) -> Int {
  claim result.abs() <= 1 << 7

  if vector >= shape.block { return Int(shape.long.get(vector - shape.block)?.row == row) }
  scrambled((vector + 1) * shape.padded() + row) % 256 - 128
}

// The most that the magnitudes in one row add up to, counting the rows that are added.
pub fn Shape.norm(self, profile: Profile) -> i128 { max(profile.norm, @padded() * largest_weight) }
