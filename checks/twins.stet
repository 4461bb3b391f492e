// Makes special matrices, and times one against a *twin*, which is just as large and has nothing
// special about it.

import primelanes { Integer, Matrix }
import ../support/numbers { parsed }

pub type Rows = List<List<Int>>
pub type Call = determinant | polynomial | is_singular | inverse

pub fn time_of(call: Call, matrix: Matrix) -> Duration {
  start = Clock.monotonic()
  match call {
    :determinant => _ = primelanes.determinant(matrix)
    :polynomial => _ = primelanes.characteristic_polynomial(matrix)
    :is_singular => _ = primelanes.is_singular(matrix)
    :inverse => _ = primelanes.inverse(matrix)
  }

  Clock.monotonic() - start
}

// Other programs share the cores, and can slow either one down. So it has several tries.
const tries = 8

pub fn check_as_quick(name: Str, calls: [Call], matrix: Matrix, twin: Matrix) {
  for call in calls {
    for attempt in 1..=tries {
      (of_twin, taken) = (time_of(call, twin), time_of(call, matrix))
      Console.print("{name}, {call.name}: {taken.ms()} ms, and {of_twin.ms()} ms for its twin")
      if taken <= of_twin * 4 { break }
      if attempt == tries { panic("{name} takes over four times as long as its twin") }
    }
  }
}

pub fn size_from_arguments() -> Size {
  Env.args().first()?.to_int() else panic("give the number of rows")
}

// R(n), whose entries are from -999 to 999.
pub fn full(size: Size) -> Rows {
  var x = 1
  List.filled_by(size, _ => List.filled_by(size, _ => {
    x = 48_271 * x % ((1 << 31) - 1)
    x % 1999 - 999
  }))
}

// The second differences along a rod whose ends are fixed.
pub fn rod(size: Size) -> Rows {
  List.filled_by(size, i => List.filled_by(size, j => {
    if min(i, j) == 0 or max(i, j) == size - 1 { return Int(i == j) }
    if i == j { 2 } else { -Int((i - j).abs() == 1) }
  }))
}

// The second differences in a box that has these sides, and is held at its edges.
pub fn grid(sides: [Size]) -> Rows {
  var size: Size = 1
  for side in sides { size *= side }

  var rows = List.filled_by(size, i => List.filled_by(size, j => 2 * sides.size * Int(i == j)))
  var stride: Size = 1
  for side in sides {
    for at in 0..size {
      if at / stride % side > 0 { (rows[at][at - stride], rows[at - stride][at]) = (-1, -1) }
    }

    stride *= side
  }

  rows
}

pub fn permutation(order: [Int]) -> Rows {
  order.map(column => List.filled_by(order.size, j => Int(j == column)))
}

pub fn identity(size: Size) -> Rows { permutation(List.filled_by(size, at => at)) }

pub fn full_times(factor: Int, size: Size) -> Matrix {
  Matrix.of_ints(full(size).map(row => row.map(n => n * factor)))
}

pub fn with_zero_columns(size: Size, columns: [Size]) -> Matrix {
  var rows = full(size)
  for edit row in rows {
    for column in columns { row[column] = 0 }
  }

  Matrix.of_ints(rows)
}

// The last rows are copies of the first.
pub fn with_copied_rows(size: Size, count: Size) -> Rows {
  var rows = full(size)
  for at in 0..count { rows[size - count + at] = rows[at] }
  rows
}

// A row, a column and the digits of a number.
pub type Entry = (Int, Int, Text)

pub fn with_entries(usual: Rows, entries: [Entry]) -> Matrix {
  var rows = usual.map(row => row.map(Integer.of))
  for (row, column, digits) in entries { rows[row][column] = parsed(digits) }
  Matrix.of(rows)
}
