// Choices that look random, but are the same in every run and on every machine.

import ./matrix { Matrix }

// Returns 32 bits.
pub fn scrambled(n: Size) -> Size {
  mixed = u64(n + 1) *% 0x9e37_79b9_7f4a_7c15
  Int(((mixed ^ (mixed >> 29)) *% 0xbf58_476d_1ce4_e5b9) >> 32)
}

// An even number of swaps keeps the determinant, but scatters the eigenvalues that aren't 0.
pub fn with_rows_shuffled(matrix: Matrix) -> Matrix {
  size = matrix.size()
  var order = List.filled_by(size, row => row)
  for row in 1 + (size + 1) % 2..size { order.swap(row, scrambled(row) % row) }
  Matrix.filled_by(size, (i, j) => matrix.rows[order[i]][j])
}
