// Splits a matrix into smaller *parts*, whose polynomials multiply to its own. So do their
// determinants. An eigenvalue that has too many vectors in the whole may have few in each part.

import graph { Graph }
import ./matrix { Matrix }

// Returns none if it can't be split.
pub fn of(matrix: Matrix) -> List<Matrix>? {
  blocks = diagonal_blocks(matrix)
  if blocks.size > 1 { blocks } else { none }
}

// Each row leads to the columns in which it isn't zero. Sorting the rows and columns into sets that
// lead to each other makes the matrix triangular, with a block for each set on its diagonal.
fn diagonal_blocks(matrix: Matrix) -> List<Matrix> {
  links = Graph.of(matrix.rows, (edit found, row) => {
    for column, entry in row {
      if entry.capped != 0 { found.add(column) }
    }
  })

  links.strongly_connected_components().to_lists().map(set => {
    members = set.sorted()
    Matrix.filled_by(members.size, (i, j) => matrix.rows[members[i]][members[j]])
  })
}
