// Times the matrices that README.md lists as slow, after the ordinary ones to compare them with.

import primelanes { Matrix }
import random
import ../checks/twins { Call, Rows, full, grid, rod, time_of }

const size = 1000

fn report(name: Str, calls: [Call], rows: Rows) {
  matrix = Matrix.of_ints(rows)
  for call in calls {
    Console.print("{name}, {call.name}: {time_of(call, matrix).ms()} ms")
  }
}

fn report_both(name: Str, rows: Rows) { report(name, [:determinant, :polynomial], rows) }

fn with_long_entries(take rows: Rows, count: Size) -> Rows {
  var rng = random.new(1)
  for _ in 0..count {
    rows[rng.below(rows.size)][rng.below(rows.size)] = Int(10).pow(18)
  }

  rows
}

fn with_first_rows_times(take rows: Rows, count: Size, factor: Int) -> Rows {
  for edit row in rows[..count] { row = row.map(n => n * factor) }
  rows
}

// A product of two thin matrices, whose entries come to about three digits.
fn of_rank(rank: Size) -> Rows {
  var rng = random.new(2)
  thin = List.filled_by(2 * size, _ => List.filled_by(rank, _ => rng.below(15) - 7))
  thin[..size].map(row => thin[size..].map(column => {
    var total = 0
    for at, n in row { total += n * column[at] }
    total
  }))
}

fn main() {
  report_both("ordinary", full(size))
  report_both("100 entries of 10^18", with_long_entries(full(size), 100))
  report_both("a row times 10^15", with_first_rows_times(full(size), 1, Int(10).pow(15)))
  report_both("all rows but one times 10^6", with_first_rows_times(full(size), size - 1, 1_000_000))
  for rank in [950, 900] { report_both("rank {rank}", of_rank(rank)) }
  report_both(
    "2 on the diagonal and 1 elsewhere",
    List.filled_by(size, i => List.filled_by(size, j => 1 + Int(i == j))),
  )
  report_both("a hypercube times 999", with_first_rows_times(grid(List.filled(10, 2)), 1024, 999))
  for count in [0, 20, 300] {
    report_both("a rod with {count} entries of 10^18", with_long_entries(rod(2000), count))
  }

  for zeros in [0, 6, 15] {
    rows = with_first_rows_times(full(300), 299, Int(10).pow(zeros))
    report("299 of 300 rows times 10^{zeros}", [:inverse], rows)
  }
}
