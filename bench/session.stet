// Times a heavy session of a computer algebra system, one call after another. The answers go to
// standard output, and the time of each part to standard error.

import primelanes { Matrix }
import random
import ../support/numbers { parsed }

fn random_rows(size: Size, digits: Size, edit rng: random.Rng) -> List<List<Int>> {
  largest = Int(10).pow(digits) - 1
  List.filled_by(size, _ => List.filled_by(size, _ => rng.below(2 * largest + 1) - largest))
}

// The digits come 10 at a time.
fn random_text(digits: Size, edit rng: random.Rng) -> Text {
  var text = if rng.below(2) == 0 { "-" } else { "" }
  for _ in 0..digits / 10 { text.add(rng.below(10_000_000_000).zero_pad(10)) }
  text
}

fn parsed_matrix(size: Size, digits: Size, edit rng: random.Rng) -> Matrix {
  Matrix.of(List.filled_by(size, _ => List.filled_by(size, _ => {
    parsed(random_text(digits, edit rng))
  })))
}

// A random tree connects the graph, and the other edges go anywhere.
fn laplacian(points: Size, edges: Size, edit rng: random.Rng) -> Matrix {
  var rows = List.filled(points, List.filled(points, 0))
  for edge in 1..=edges {
    a = if edge < points { edge } else { rng.below(points) }
    b = rng.below(min(edge, points))
    if a == b or rows[a][b] != 0 { continue }
    for (from, to) in [(a, b), (b, a)] {
      rows[from][to] = -1
      rows[from][from] += 1
    }
  }

  rows.truncate(points - 1)
  for edit row in rows { row.truncate(points - 1) }
  Matrix.of_ints(rows)
}

fn print_determinant(matrix: Matrix) {
  answer = primelanes.determinant(matrix)
  Console.print("{answer.value} {answer.primes_needed} {answer.primes_set_aside}")
}

fn print_polynomial(matrix: Matrix) {
  answer = primelanes.characteristic_polynomial(matrix)
  Console.print("{answer.value} {answer.primes_needed} {answer.primes_set_aside}")
}

fn print_both(matrix: Matrix) {
  print_determinant(matrix)
  print_polynomial(matrix)
}

fn print_small_matrices(edit rng: random.Rng) {
  for count in 0..50_000 {
    size = 3 + rng.below(18)
    var rows = random_rows(size, 3, edit rng)
    if count % 10 == 0 { rows[size - 1] = rows[rng.below(size - 1)] }
    print_both(Matrix.of_ints(rows))
  }
}

type Part = dense_800 | dense_500 | graph | digits_18 | digits_300 | digits_5000 | small

fn run(part: Part) {
  var rng = random.new(Int(part))
  match part {
    :dense_800 => print_determinant(Matrix.of_ints(random_rows(800, 3, edit rng)))
    :dense_500 => print_polynomial(Matrix.of_ints(random_rows(500, 3, edit rng)))
    :graph => print_determinant(laplacian(1000, 5000, edit rng))
    :digits_18 => print_both(Matrix.of_ints(random_rows(200, 18, edit rng)))
    :digits_300 => print_both(parsed_matrix(100, 300, edit rng))
    :digits_5000 => print_both(parsed_matrix(20, 5000, edit rng))
    :small => print_small_matrices(edit rng)
  }
}

// Runs the parts that are named as arguments, or all of them.
fn main() {
  names = Env.args()
  for part in Part.all {
    if not names.is_empty() and not names.any(name => name == part.name) { continue }
    start = Clock.monotonic()
    run(part)
    Log.line("{part.name}: {(Clock.monotonic() - start).ms()} ms")
  }
}
