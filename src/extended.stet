// A matrix as the block method sees it, with some rows added.
//
// It's padded to a whole number of blocks, with a diagonal block whose polynomial is x^k + 1. After
// that comes a block of *probes*. Each adds up all of a vector's entries, with weights that look
// random, so multiplying by the extended matrix also takes the vector's measure. If a probe left
// some out, whether it could tell two vectors apart would depend on the order of their entries.

import ./matrix { Matrix }
import ./natural { base }

pub type Block = Int where it == 4 or it == 8 or it == 16

pub data Shape { size: Size, block: Block }

pub fn Shape.padded(self) -> Size { @size.round_up(@block) }
pub fn Shape.padding(self) -> Size { @padded() - @size }
pub fn Shape.blocks(self) -> Size { @size.ceil_div(@block) }

// The number of times that each vector is multiplied.
pub fn Shape.steps(self) -> Size { 2 * @blocks() }

const largest_weight = 16

// Calls `visit` with the column and value of each entry in the row that isn't zero. The matrix has
// to have a Profile.
pub inline fn each_entry(matrix: Matrix, shape: Shape, row: Size, visit: fn(Size, Int)) {
  if row < shape.size {
    for column, entry in matrix.rows[row] {
      if entry.capped.abs() == base {
        visit(column, entry.to_int() else panic("a matrix with a profile has no such entry"))
      } else if entry.capped != 0 {
        visit(column, entry.capped)
      }
    }
  } else if row < shape.padded() {
    if row == shape.size { visit(shape.padded() - 1, -1) } else { visit(row - 1, 1) }
  } else {
    for column in 0..shape.padded() { visit(column, weight(shape, row - shape.padded(), column)) }
  }
}

pub fn weight(shape: Shape, probe: Size, column: Size) -> Int {
  bits = scrambled(column * shape.block + probe) >> 8
  (1 + bits / 2 % largest_weight) * (1 - 2 * (bits % 2))
}

// An entry of one of the block of vectors that are multiplied.
pub fn start_entry(shape: Shape, vector: Size, row: Size) -> Int {
  claim result.abs() <= 1 << 7

  scrambled((vector + 1) * shape.padded() + row) % 256 - 128
}

// Returns 32 bits that look random, and are the same in every run.
pub fn scrambled(n: Size) -> Size {
  mixed = u64(n + 1) *% 0x9e37_79b9_7f4a_7c15
  Int(((mixed ^ (mixed >> 29)) *% 0xbf58_476d_1ce4_e5b9) >> 32)
}

pub data Profile {
  nonzeros: Size,
  // The number of bits in the largest magnitude.
  entry_bits: Size,
  // The most that the magnitudes in one row add up to.
  norm: i128,
}

// An entry can be given signed digits in an Int if it's below this.
const entry_limit = 1 << 62

// Returns none if an entry is too large.
pub fn Profile.of(matrix: Matrix) -> Profile? {
  var nonzeros: Size = 0, bits: u64 = 0, norm: i128 = 0
  for row in matrix.rows {
    var sum: i128 = 0
    for entry in row {
      var magnitude = u64(entry.capped.abs())
      if entry.capped.abs() == base {
        value = try entry.to_int()
        if not -entry_limit < value < entry_limit { return none }
        magnitude = u64(value.abs())
      }

      nonzeros += Int(magnitude != 0)
      bits |= magnitude
      sum += magnitude
    }

    norm = max(norm, sum)
  }

  Profile { nonzeros, entry_bits: bits.bit_width(), norm }
}

// The norm with the rows that are added.
pub fn Profile.extended_norm(self, shape: Shape) -> i128 {
  max(@norm, shape.padded() * largest_weight)
}
