// Splits a matrix into smaller *parts*, whose polynomials multiply to its own. So do their
// determinants. An eigenvalue that has too many vectors in the whole may have few in each part.

import graph { Graph }
import ./chains
import ./dependence { Sum, Term }
import ./integer { Integer }
import ./lanes { tile }
import ./matrix { Matrix }

// Returns none if it can't be split, or that isn't worth it.
pub fn for_polynomial(matrix: Matrix) -> List<Matrix>? {
  found = diagonal_blocks(matrix).flat_map(block => without_sums(block) else [block])
  if found.size > 1 { found } else { none }
}

// If one part is 0, this returns just that.
pub fn for_determinant(matrix: Matrix) -> List<Matrix>? {
  blocks = diagonal_blocks(matrix)
  if blocks.any(block => find_sums(block, 1) is not none) { return [zero()] }
  if blocks.size > 1 { blocks } else { none }
}

fn zero() -> Matrix { Matrix.filled_by(1, (_, _) => Integer.of(0)) }

// Each row leads to the columns in which it isn't zero. Sorting the rows and columns into sets that
// lead to each other makes the matrix triangular, with a block for each set on its diagonal.
fn diagonal_blocks(matrix: Matrix) -> List<Matrix> {
  links = Graph.of(matrix.rows, (edit found, row) => {
    for column, entry in row {
      if entry.capped != 0 { found.add(column) }
    }
  })

  links.strongly_connected_components().to_lists().map(set => {
    members = set.sorted()
    Matrix.filled_by(members.size, (i, j) => matrix.rows[members[i]][members[j]])
  })
}

// Returns the matrix, or else its transpose, if at least this many of its rows are sums of others.
fn find_sums(matrix: Matrix, least: Size) -> (Matrix, List<Sum>)? {
  of_rows = try dependence.sums_of_rows(matrix)
  if of_rows.size >= least { return (matrix, of_rows) }

  transpose = Matrix.filled_by(matrix.size(), (i, j) => matrix.rows[j][i])
  of_columns = try dependence.sums_of_rows(transpose)
  if of_columns.size >= least { (transpose, of_columns) } else { none }
}

// Every elimination can take a tile of vectors for the eigenvalue 0, so fewer are left where they
// are. So are any that would fill in a sparse matrix, unless little of it is left.
fn without_sums(matrix: Matrix) -> List<Matrix>? {
  if matrix.size() <= tile { return none }

  (whole, sums) = try find_sums(matrix, tile + 1)
  rest = merged(whole, sums)
  if chains.suits(matrix) and not chains.suits(rest) and rest.size() > matrix.size() / 4 {
    return none
  }

  [rest] + List.filled(sums.size, zero())
}

// The matrix is S K, where K has the rows that are kept and S makes all the rows from those. This
// is K S, which has the same polynomial apart from a factor of x for each sum.
fn merged(matrix: Matrix, sums: [Sum]) -> Matrix {
  var columns: List<List<Term>> = List.filled_by(matrix.size(), at => [Term { at, factor: 1 }])
  for sum in sums {
    columns[sum.row].clear()
    for term in sum.terms {
      columns[term.at].push(Term { at: sum.row, factor: term.factor })
    }
  }

  kept = List.filled_by(matrix.size(), at => at).filter(at => not columns[at].is_empty())
  Matrix.filled_by(kept.size, (i, j) => {
    dependence.total(columns[kept[j]], at => matrix.rows[kept[i]][at])
  })
}
