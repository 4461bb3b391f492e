// Splits a matrix into smaller *parts*, whose polynomials multiply to its own. So do their
// determinants. An eigenvalue that has too many vectors in the whole may have few in each part.

import graph { Graph }
import ./batch { Finished }
import ./chains
import ./dependence { Dependence, Sum, Term }
import ./integer { Integer }
import ./lanes { tile }
import ./matrix { Matrix }
import ./polynomial
import ./primes { Prime, are_prime }

// What became of a matrix, or of one of its parts.
pub type Progress = finished(Finished) | split(List<Matrix>)

// Gives the matrix to `work_on`, and then each part of whatever that splits, until all of them are
// finished. Returns the product of their answers.
pub fn product(
  matrix: Matrix,
  primes: [Prime],
  work_on: fn(Matrix, [Prime]) -> Progress,
) -> Finished {
  proved require are_prime(primes)
  claim result.covers(primes)

  var done = List<Finished>()
  var waiting = match take work_on(matrix, primes) {
    :finished(whole) => return whole
    :split(pieces) => pieces
  }

  while waiting.pop() is some(part) {
    // Each part is finished for all of the whole matrix's primes.
    invariant every finished in done { finished.covers(primes) }

    match take work_on(part, primes) {
      :finished(finished) => done.push(finished)
      :split(pieces) => waiting.append(pieces)
    }
  }

  // A determinant is a polynomial with only a constant.
  batch.combined(primes, done, polynomial.product_of_all)
}

// A matrix that stays whole comes with its nullity, which is how many vectors it has for the
// eigenvalue 0, modulo one prime.
pub type Split = parts(List<Matrix>) | whole(Size)

// Every elimination can take a tile of vectors for the eigenvalue 0, so fewer sums aren't taken
// out.
pub fn for_polynomial(matrix: Matrix) -> Split {
  var found = List<Matrix>(), nullity: Size = 0
  for block in take diagonal_blocks(matrix) {
    search = find_sums(block, tile + 1)
    nullity += search.nullity
    if search.found is some((rows, sums)) and merged(rows, sums) is some(rest) {
      found.push(rest)
      found.grow_by(sums.size, zero())
    } else {
      found.push(block)
    }
  }

  if found.size > 1 { :parts(found) } else { :whole(nullity) }
}

// If one part is 0, this returns just that.
pub fn for_determinant(matrix: Matrix) -> Split {
  var blocks = diagonal_blocks(matrix), nullity: Size = 0
  for block in blocks {
    search = find_sums(block, 1)
    if search.found is not none { return :parts([zero()]) }
    nullity += search.nullity
  }

  if blocks.size > 1 { :parts(blocks) } else { :whole(nullity) }
}

fn zero() -> Matrix { Matrix.filled_by(1, (_, _) => Integer.of(0)) }

// Each row leads to the columns in which it isn't zero. Sorting the rows and columns into sets that
// lead to each other makes the matrix triangular, with a block for each set on its diagonal.
fn diagonal_blocks(matrix: Matrix) -> List<Matrix> {
  links = Graph.of(matrix.rows, (edit found, row) => {
    for column, entry in row {
      if entry.capped != 0 { found.add(column) }
    }
  })

  links.strongly_connected_components().to_lists().map(set => {
    members = set.sorted()
    Matrix.filled_by(members.size, (i, j) => matrix.rows[members[i]][members[j]])
  })
}

// `found` has the matrix, or else its transpose, if enough of its rows are sums of others.
type Search { nullity: Size, found: (Matrix, List<Sum>)? = none }

fn find_sums(matrix: Matrix, least: Size) -> Search {
  Dependence { nullity, sums } = dependence.of_rows(matrix)
  if nullity < least { return Search { nullity } }
  if sums.size >= least { return Search { nullity, found: (matrix, sums) } }

  transpose = Matrix.filled_by(matrix.size(), (i, j) => matrix.rows[j][i])
  of_columns = dependence.of_rows(transpose).sums
  Search { nullity, found: if of_columns.size >= least { (transpose, of_columns) } else { none } }
}

// The matrix is S K, where K has the rows that are kept and S makes all the rows from those. This
// is K S, which has the same polynomial apart from a factor of x for each sum. Returns none if that
// would fill in a sparse matrix, and leave much of it.
fn merged(matrix: Matrix, sums: [Sum]) -> Matrix? {
  var columns: List<List<Term>> = List.filled_by(matrix.size(), at => [Term { at, factor: 1 }])
  for sum in sums {
    columns[sum.row].clear()
    for term in sum.terms {
      columns[term.at].push(Term { at: sum.row, factor: term.factor })
    }
  }

  kept = List.filled_by(matrix.size(), at => at).filter(at => not columns[at].is_empty())
  rest = Matrix.filled_by(kept.size, (i, j) => {
    dependence.total(columns[kept[j]], at => matrix.rows[kept[i]][at])
  })

  is_filled_in = chains.suits(matrix) and not chains.suits(rest)
  if is_filled_in and rest.size() > matrix.size() / 4 { none } else { rest }
}
