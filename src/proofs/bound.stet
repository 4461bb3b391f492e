// What replacing one of a matrix's columns does to Hadamard's bound.

part of bound

// The squared length of the first `count` entries of one of B's columns.
spec fn squared_column(side: RightSide, column: Int, count: Int) -> Int {
  decreases max(count, 0)

  if count <= 0 { return 0 }
  n = meaning.side_entry(side, count - 1, column)
  squared_column(side, column, count - 1) + n * n
}

proof fn row_grows(
  matrix: Matrix,
  side: RightSide,
  unknown: Int,
  column: Int,
  row: Int,
  count: Int,
) {
  spec n = meaning.side_entry(side, row, column)

  require count >= 0
  decreases count

  claim squared_length(Pencil.replaced(matrix, side, unknown, column), row, count)
    <= squared_length(Pencil.of(matrix), row, count) + if unknown < count { n * n } else { 0 }

  if count > 0 { row_grows(matrix, side, unknown, column, row, count - 1) }
}

proof fn one_column_changes(
  matrix: Matrix,
  side: RightSide,
  unknown: Int,
  column: Int,
  at: Int,
  count: Int,
) {
  require count >= 0
  decreases count
  claim squared_length(Pencil.replaced(matrix, side, unknown, column).transposed(), at, count)
    == if at == unknown {
      squared_column(side, column, count)
    } else {
      squared_length(Pencil.of(matrix).transposed(), at, count)
    }

  if count > 0 {
    one_column_changes(matrix, side, unknown, column, at, count - 1)
  }
}

proof fn columns_give_a_bound(
  matrix: Matrix,
  side: RightSide,
  unknown: Int,
  column: Int,
  lengths: [Estimate],
  longest: Estimate,
  root: Int,
) {
  spec size = matrix.rows.size

  require lengths.size == size,
    0 <= unknown < size,
    cover_rows(lengths, Pencil.of(matrix).transposed())
  require longest.value() >= squared_column(side, column, size)
  require root >= 0, root * root >= exact_product(lengths.with_item_at(unknown, longest))

  claim meaning.numerator(matrix, side, unknown, column).abs() <= root

  pencil = Pencil.replaced(matrix, side, unknown, column)
  replaced = lengths.with_item_at(unknown, longest)
  prove every at in 0..size {
    replaced[at].value() >= squared_length(pencil.transposed(), at, size)
  } by {
    one_column_changes(matrix, side, unknown, column, at, size)
  }

  root_is_a_bound(pencil.transposed(), replaced, root, 0)
  transpose.keeps_minors(pencil, range_list(0, size), range_list(0, size), 0)
}

proof fn factor_comes_out(factors: [Estimate], at: Int) {
  require 0 <= at < factors.size
  decreases factors.size
  claim exact_product(factors) == factors[at].value() * exact_product(factors.without(at))

  last = factors.size - 1
  if at < last { factor_comes_out(factors[..last], at) }
}

// The product is largest when it's the least factor that's replaced.
proof fn least_gives_most(factors: [Estimate], least: Int, other: Int, new: Estimate) {
  require 0 <= least < factors.size, 0 <= other < factors.size
  require factors[least].value() <= factors[other].value()
  claim exact_product(factors.with_item_at(other, new))
    <= exact_product(factors.with_item_at(least, new))

  if least == other { return }
  (smaller, larger) = (factors.with_item_at(other, new), factors.with_item_at(least, new))
  (of_least, of_other) = (least - Int(other < least), other - Int(least < other))
  factor_comes_out(smaller, other)
  factor_comes_out(larger, least)
  prove smaller.without(other) == factors.without(other)
    and larger.without(least) == factors.without(least)
  factor_comes_out(factors.without(other), of_least)
  factor_comes_out(factors.without(least), of_other)
  rest = factors.without(other).without(of_least)
  prove factors.without(least).without(of_other) == rest
  mul_monotonic(factors[least].value(), factors[other].value(), new.value() * exact_product(rest))
}
