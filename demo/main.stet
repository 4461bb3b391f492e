// A program that uses the package, on a small matrix, a huge answer and huge entries.

import primelanes { Integer, Matrix }

// Kirchhoff's theorem: this matrix's determinant counts the spanning trees of a square grid. It's
// the grid's Laplacian, without the row and column of the last point.
fn grid_laplacian(side: Size) -> Matrix {
  size = side * side - 1
  Matrix.of_ints(List.filled_by(size, a => List.filled_by(size, b => {
    (x, y) = (a % side, a / side)
    match (x - b % side).abs() + (y - b / side).abs() {
      0 => Int(x > 0) + Int(x < side - 1) + Int(y > 0) + Int(y < side - 1)
      1 => -1
      else => 0
    }
  })))
}

fn main() {
  matrix = Matrix.of_ints([[0, 2, 1], [3, -1, 4], [5, 0, 2]])
  Console.print("determinant: {primelanes.determinant(matrix).value}")
  Console.print(
    "polynomial, lowest power first: {primelanes.characteristic_polynomial(matrix).value}"
  )

  solution = primelanes.solve_column_ints(matrix, [1, 2, 3]).value
  Console.print("solution for [1, 2, 3]: {solution.numerators} over {solution.denominator}")

  trees = primelanes.determinant(grid_laplacian(10))
  Console.print("a 10 x 10 grid has {trees.value} spanning trees ({trees.primes_needed} primes)")

  googol = Integer.parse("1" + "0".repeat(100)) else panic("these are all digits")
  singular = primelanes.determinant(Matrix.of([[googol, googol], [googol, googol]]))
  Console.print("four googols have determinant {singular.value} ({singular.primes_needed} primes)")
}
