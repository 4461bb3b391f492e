// Why eliminating a grid keeps its determinant, up to factors that the pivots give.

part of small

// The cell in this row and column, or zeros outside the grid.
pub spec fn Grid.at(self, row: Int, column: Int) -> Wide {
  at = row * @columns + column
  if 0 <= at < @cells.size { @cells[at] } else { [0; width] }
}

spec fn Grid.has_shape_of(self, other: Grid) -> Bool {
  @size == other.size
    and @columns == other.columns
    and @cells.size == other.cells.size
    and @size <= @columns
    and @cells.size == @size * @columns
}

// Whether the other rows are the same.
spec fn Grid.differs_in_row(self, before: Grid, row: Int) -> Bool {
  @has_shape_of(before) and every i in 0..@size {
    every j in 0..@columns { i == row or @at(i, j) == before.at(i, j) }
  }
}

// An entry of a row, after the step whose pivot is `pivot`. The other two are in the same row below
// the pivot, and in the same column beside it.
spec fn stepped(moduli: Moduli, k: Lane, entry: Int, pivot: Int, below: Int, beside: Int) -> Int {
  opaque

  moduli.shrunk(k, pivot * entry - below * beside)
}

spec fn Grid.stepped_at(self, moduli: Moduli, k: Lane, step: Int, i: Int, j: Int) -> Int {
  stepped(moduli, k, @at(i, j)[k], @at(step, step)[k], @at(i, step)[k], @at(step, j)[k])
}

// An entry after this many steps. The first of a pair has only been applied to the next column.
spec fn Grid.entry(self, moduli: Moduli, k: Lane, step: Int, i: Int, j: Int) -> Int {
  if step % 2 == 1 and j > step { @stepped_at(moduli, k, step - 1, i, j) } else { @at(i, j)[k] }
}

// The rows that are left after this many steps.
spec fn Grid.rest(self, moduli: Moduli, k: Lane, step: Int) -> [Row] {
  opaque

  range_list(step, @size).map(i => range_list(0, @size).map(j => @entry(moduli, k, step, i, j)))
}

proof fn rest_has_entries(grid: Grid, moduli: Moduli, k: Lane, step: Int) {
  require 0 <= step <= grid.size
  claim grid.rest(moduli, k, step).size == grid.size - step
  claim every i in 0..grid.size - step {
    every j in 0..grid.size {
      item(grid.rest(moduli, k, step)[i], j) == grid.entry(moduli, k, step, step + i, j)
    }
  }
}

// The determinant of the first `size` columns, in lane k.
pub spec fn Grid.det(self, moduli: Moduli, k: Lane) -> Int { rows.det(@rest(moduli, k, 0), 0) }

spec fn Grid.pivot(self, k: Lane, step: Int) -> Int { @at(step, step)[k] }

spec fn Grid.pivots_product(self, k: Lane, steps: Int) -> Int {
  decreases max(steps, 0)

  if steps <= 0 { 1 } else { @pivots_product(k, steps - 1) * @pivot(k, steps - 1) }
}

// Each step multiplies every row below it by its pivot, and reduces it.
spec fn Grid.growth(self, moduli: Moduli, k: Lane, steps: Int) -> Int {
  decreases max(steps, 0)

  if steps <= 0 { return 1 }
  @growth(moduli, k, steps - 1) * moduli.shrunk(k, @pivot(k, steps - 1)).power(@size - steps)
}

spec fn Grid.has_pivots(self, moduli: Moduli, k: Lane, steps: Int) -> Bool {
  every step in 0..steps { is_unit(moduli, k, @pivot(k, step)) }
}

spec fn Grid.keeps_pivots(self, before: Grid, steps: Int) -> Bool {
  @size == before.size and every step in 0..steps { @at(step, step) == before.at(step, step) }
}

// Whether these steps and swaps could have brought a grid with this determinant here.
spec fn Grid.comes_from(self, whole: Int, moduli: Moduli, k: Lane, steps: Int, swaps: Int) -> Bool {
  opaque

  claim if result { @has_pivots(moduli, k, steps) }

  @has_pivots(moduli, k, steps)
    and moduli.agree(
      k,
      alternated(swaps, whole) * @growth(moduli, k, steps),
      @pivots_product(k, steps) * rows.det(@rest(moduli, k, steps), steps),
    )
}

spec fn Grid.has_reached(
  self,
  first: Grid,
  moduli: Moduli,
  live: LaneSet,
  steps: Int,
  swaps: Int,
) -> Bool {
  @has_shape_of(first) and every k in 0..width {
    not has_lane(live, k) or @comes_from(first.det(moduli, k), moduli, k, steps, swaps)
  }
}

proof fn same_pivots(after: Grid, before: Grid, moduli: Moduli, k: Lane, steps: Int) {
  require after.keeps_pivots(before, steps), steps >= 0
  decreases steps
  claim after.pivots_product(k, steps) == before.pivots_product(k, steps)
  claim after.growth(moduli, k, steps) == before.growth(moduli, k, steps)

  if steps > 0 { same_pivots(after, before, moduli, k, steps - 1) }
}

proof fn growth_is_a_unit(grid: Grid, moduli: Moduli, k: Lane, steps: Int) {
  require grid.has_pivots(moduli, k, steps), 0 <= steps <= grid.size
  decreases steps
  claim is_unit(moduli, k, grid.growth(moduli, k, steps))

  if steps == 0 { return }
  growth_is_a_unit(grid, moduli, k, steps - 1)
  pivot = grid.pivot(k, steps - 1)
  lanes.shrunk_is_a_unit(moduli, k, pivot)
  lanes.power_is_a_unit(moduli, k, moduli.shrunk(k, pivot), grid.size - steps)
  lanes.product_is_a_unit(
    moduli,
    k,
    grid.growth(moduli, k, steps - 1),
    moduli.shrunk(k, pivot).power(grid.size - steps),
  )
}

spec fn Grid.is_swap_of(self, before: Grid, a: Int, b: Int) -> Bool {
  @has_shape_of(before) and every i in 0..@size {
    every j in 0..@columns {
      @at(i, j) == before.at(if i == a { b } else if i == b { a } else { i }, j)
    }
  }
}

proof fn swap_keeps_lane(
  after: Grid,
  before: Grid,
  whole: Int,
  moduli: Moduli,
  k: Lane,
  step: Int,
  chosen: Int,
  swaps: Int,
) {
  require 0 <= step < chosen < before.size, after.is_swap_of(before, step, chosen), swaps >= 0
  require before.comes_from(whole, moduli, k, step, swaps)
  claim after.comes_from(whole, moduli, k, step, swaps + 1)

  same_pivots(after, before, moduli, k, step)
  swap_negates_rest(after, before, moduli, k, step, chosen)
  prove after.has_pivots(moduli, k, step)
}

proof fn swap_negates_rest(
  after: Grid,
  before: Grid,
  moduli: Moduli,
  k: Lane,
  step: Int,
  chosen: Int,
) {
  require 0 <= step < chosen < before.size, after.is_swap_of(before, step, chosen)
  claim moduli.agree(
    k,
    rows.det(after.rest(moduli, k, step), step),
    -rows.det(before.rest(moduli, k, step), step),
  )

  rest_has_entries(before, moduli, k, step)
  rest_has_entries(after, moduli, k, step)
  swapped = rows.swapped(before.rest(moduli, k, step), 0, chosen - step)
  rows.swap_negates(before.rest(moduli, k, step), step, 0, chosen - step)
  prove every i in step..after.size {
    every j in step..after.size {
      after.entry(moduli, k, step, i, j) == before.entry(
        moduli,
        k,
        step,
        if i == step { chosen } else if i == chosen { step } else { i },
        j,
      )
    }
  }

  rows.dets_agree(after.rest(moduli, k, step), swapped, step, moduli.primes[k])
}

proof fn zeros_make_singular(
  grid: Grid,
  whole: Int,
  moduli: Moduli,
  k: Lane,
  step: Int,
  swaps: Int,
) {
  require 0 <= step < grid.size, grid.comes_from(whole, moduli, k, step, swaps)
  require every i in step..grid.size { moduli.agree(k, grid.at(i, step)[k], 0) }
  claim moduli.agree(k, 0, whole)

  rest_has_entries(grid, moduli, k, step)

  rows.zero_column(grid.rest(moduli, k, step), step, moduli.primes[k])
  growth_is_a_unit(grid, moduli, k, step)
  lanes.unit_cancels(moduli, k, grid.growth(moduli, k, step), alternated(swaps, whole), 0)
}

// Whether what's left of the grid has had one more step than it had before.
spec fn Grid.follows(self, before: Grid, moduli: Moduli, k: Lane, step: Int) -> Bool {
  @keeps_pivots(before, step + 1) and every i in step + 1..@size {
    every j in step + 1..@size {
      moduli.agree(
        k,
        @entry(moduli, k, step + 1, i, j),
        stepped(
          moduli,
          k,
          before.entry(moduli, k, step, i, j),
          before.pivot(k, step),
          before.at(i, step)[k],
          before.entry(moduli, k, step, step, j),
        ),
      )
    }
  }
}

proof fn step_condenses(after: Grid, before: Grid, moduli: Moduli, k: Lane, step: Int) {
  spec pivot = before.pivot(k, step)

  require 0 <= step < before.size, after.follows(before, moduli, k, step)

  claim moduli.agree(
    k,
    pivot * rows.det(after.rest(moduli, k, step + 1), step + 1),
    moduli.shrunk(k, pivot).power(before.size - step - 1)
      * rows.det(before.rest(moduli, k, step), step),
  )

  rest_has_entries(before, moduli, k, step)
  rest_has_entries(after, moduli, k, step + 1)
  (old_rows, next, s) = (
    before.rest(moduli, k, step),
    after.rest(moduli, k, step + 1),
    lanes.shrinkage(moduli.primes[k]),
  )
  prove every i in 0..next.size {
    every j in step + 1..before.size {
      moduli.agree(
        k,
        item(next[i], j),
        s * (pivot * item(old_rows[i + 1], j) - item(old_rows[i + 1], step) * item(old_rows[0], j)),
      )
    }
  } by {
    prove moduli.agree(
      k,
      item(next[i], j),
      stepped(
        moduli,
        k,
        item(old_rows[i + 1], j),
        pivot,
        item(old_rows[i + 1], step),
        item(old_rows[0], j),
      ),
    )
  }

  rows.condenses(old_rows, next, step, s, moduli.primes[k])
}

proof fn step_keeps_lane(
  after: Grid,
  before: Grid,
  whole: Int,
  moduli: Moduli,
  k: Lane,
  step: Int,
  swaps: Int,
) {
  require 0 <= step < before.size, after.follows(before, moduli, k, step)
  require before.comes_from(whole, moduli, k, step, swaps),
    is_unit(moduli, k, before.pivot(k, step))
  claim after.comes_from(whole, moduli, k, step + 1, swaps)

  same_pivots(after, before, moduli, k, step + 1)
  step_condenses(after, before, moduli, k, step)
  prove after.has_pivots(moduli, k, step + 1)
  scale = moduli.shrunk(k, before.pivot(k, step)).power(before.size - step - 1)
  scaled_sides(
    moduli.primes[k],
    alternated(swaps, whole),
    before.growth(moduli, k, step),
    before.pivots_product(k, step),
    rows.det(before.rest(moduli, k, step), step),
    before.pivot(k, step),
    scale,
    rows.det(after.rest(moduli, k, step + 1), step + 1),
  )
}

proof fn scaled_sides(
  prime: Int,
  whole: Int,
  growth: Int,
  product: Int,
  rest: Int,
  pivot: Int,
  scale: Int,
  next: Int,
) {
  require congruent(whole * growth, product * rest, prime),
    congruent(pivot * next, scale * rest, prime)
  claim congruent(whole * (growth * scale), product * pivot * next, prime)
}

spec fn Grid.has_pivot(self, moduli: Moduli, live: LaneSet, step: Int) -> Bool {
  every k in 0..width { not has_lane(live, k) or is_unit(moduli, k, @pivot(k, step)) }
}

proof fn step_keeps(
  after: Grid,
  before: Grid,
  first: Grid,
  moduli: Moduli,
  live: LaneSet,
  step: Int,
  swaps: Int,
) {
  require 0 <= step < before.size, after.has_shape_of(before)
  require every k in 0..width { after.follows(before, moduli, k, step) }
  require before.has_reached(first, moduli, live, step, swaps), before.has_pivot(moduli, live, step)
  claim after.has_reached(first, moduli, live, step + 1, swaps)

  prove every k in 0..width {
    if has_lane(live, k) {
      after.comes_from(first.det(moduli, k), moduli, k, step + 1, swaps)
    }
  } by {
    step_keeps_lane(after, before, first.det(moduli, k), moduli, k, step, swaps)
  }
}

// Two steps at once. `below_next` has already had the first of them.
proof fn steps_merge(
  moduli: Moduli,
  k: Lane,
  found: Int,
  entry: Int,
  first: Int,
  below: Int,
  beside: Int,
  second: Int,
  below_next: Int,
  beside_next: Int,
  both: Int,
  of_first: Int,
  of_second: Int,
) {
  require moduli.agree(k, both, moduli.shrunk(k, first * second))
  require moduli.agree(k, of_first, moduli.shrunk(k, -below * second)),
    moduli.agree(k, of_second, -below_next)
  require moduli.agree(
    k,
    found,
    moduli.shrunk(k, both * entry + of_first * beside + of_second * beside_next),
  )
  claim moduli.agree(
    k,
    found,
    stepped(
      moduli,
      k,
      stepped(moduli, k, entry, first, below, beside),
      second,
      below_next,
      beside_next,
    ),
  )
}

proof fn takes_a_step(
  moduli: Moduli,
  k: Lane,
  found: Int,
  entry: Int,
  pivot: Int,
  below: Int,
  beside: Int,
  negated: Int,
  other: Int,
) {
  require moduli.agree(k, found, moduli.shrunk(k, pivot * entry + negated * other))
  require (other == below and moduli.agree(k, negated, -beside))
    or (other == beside and moduli.agree(k, negated, -below))
  claim moduli.agree(k, found, stepped(moduli, k, entry, pivot, below, beside))
}

proof fn same_step(
  moduli: Moduli,
  k: Lane,
  found: Int,
  entry: Int,
  pivot: Int,
  below: Int,
  beside: Int,
  same: Int,
) {
  require moduli.agree(k, found, stepped(moduli, k, entry, pivot, below, beside)),
    moduli.agree(k, beside, same)
  claim moduli.agree(k, found, stepped(moduli, k, entry, pivot, below, same))
}

// Whether row i has had both steps of the pair, from the second pivot's row as it was then.
spec fn Grid.has_had_pair(self, before: Grid, moduli: Moduli, top: Int, i: Int) -> Bool {
  every j in top + 2..@size {
    every k in 0..width {
      moduli.agree(
        k,
        @at(i, j)[k],
        stepped(
          moduli,
          k,
          before.stepped_at(moduli, k, top, i, j),
          before.pivot(k, top + 1),
          before.at(i, top + 1)[k],
          before.at(top + 1, j)[k],
        ),
      )
    }
  }
}

// Whether the second pivot's row has had the first step, and nothing else has changed.
spec fn Grid.has_second_row(self, before: Grid, moduli: Moduli, top: Int) -> Bool {
  @differs_in_row(before, top + 1)
    and @at(top + 1, top + 1) == before.at(top + 1, top + 1)
    and every j in top + 2..@size {
      every k in 0..width {
        moduli.agree(k, @at(top + 1, j)[k], before.stepped_at(moduli, k, top, top + 1, j))
      }
    }
}

proof fn pair_follows(after: Grid, middle: Grid, before: Grid, moduli: Moduli, k: Lane, top: Int) {
  require top % 2 == 0, 0 <= top < before.size - 1, middle.has_second_row(before, moduli, top)
  require after.keeps_pivots(middle, top + 2),
    every i in top + 2..after.size { after.has_had_pair(middle, moduli, top, i) }
  claim after.follows(before, moduli, k, top + 1)

  prove every i in top + 2..after.size {
    every j in top + 2..after.size {
      moduli.agree(
        k,
        after.at(i, j)[k],
        stepped(
          moduli,
          k,
          before.stepped_at(moduli, k, top, i, j),
          before.pivot(k, top + 1),
          before.at(i, top + 1)[k],
          before.stepped_at(moduli, k, top, top + 1, j),
        ),
      )
    }
  } by {
    prove after.has_had_pair(middle, moduli, top, i)
    same_step(
      moduli,
      k,
      after.at(i, j)[k],
      before.stepped_at(moduli, k, top, i, j),
      before.pivot(k, top + 1),
      before.at(i, top + 1)[k],
      middle.at(top + 1, j)[k],
      before.stepped_at(moduli, k, top, top + 1, j),
    )
  }
}

spec fn is_stepped(moduli: Moduli, found: Wide, pivot_row: [Wide], row: [Wide], j: Int) -> Bool {
  require 0 <= j < row.size, pivot_row.size == row.size

  every k in 0..width {
    moduli.agree(
      k,
      found[k],
      stepped(moduli, k, row[j][k], pivot_row[0][k], row[0][k], pivot_row[j][k]),
    )
  }
}

spec fn is_stepped_twice(
  moduli: Moduli,
  found: Wide,
  first_row: [Wide],
  second_row: [Wide],
  row: [Wide],
  j: Int,
) -> Bool {
  require 1 <= j < row.size, first_row.size == row.size, second_row.size == row.size

  every k in 0..width {
    once = stepped(moduli, k, row[j][k], first_row[0][k], row[0][k], first_row[j][k])
    moduli.agree(
      k,
      found[k],
      stepped(moduli, k, once, second_row[1][k], row[1][k], second_row[j][k]),
    )
  }
}

spec fn are_for_pair(
  moduli: Moduli,
  both: Wide,
  negated_second: Wide,
  first: Wide,
  second: Wide,
) -> Bool {
  moduli.is_loose(both) and moduli.is_within(2, negated_second) and every k in 0..width {
    moduli.agree(k, both[k], moduli.shrunk(k, first[k] * second[k]))
      and moduli.agree(k, negated_second[k], -second[k])
  }
}

spec fn Grid.is_singular(self, moduli: Moduli, live: LaneSet) -> Bool {
  every k in 0..width { not has_lane(live, k) or moduli.agree(k, 0, @det(moduli, k)) }
}

spec fn has_rows(values: [Int], matrix: Matrix, count: Int) -> Bool {
  every i in 0..count {
    every j in 0..matrix.rows.size {
      values.get(i * matrix.rows.size + j) == meaning.entry(matrix, i, j)
    }
  }
}

proof fn grid_has_determinant(grid: Grid, entries: Entries, moduli: Moduli, k: Lane) {
  require grid.size == entries.size,
    grid.columns == entries.size,
    grid.cells.size == entries.values.size
  require every at in 0..grid.cells.size {
    grid.cells[at][k] == moduli.primes[k] + entries.values[at]
  }

  claim moduli.agree(k, grid.det(moduli, k), meaning.determinant(entries.matrix))

  exact = rows.rows_of(entries.matrix, range_list(0, grid.size))
  rest_has_entries(grid, moduli, k, 0)
  prove every i in 0..grid.size {
    every j in 0..grid.size {
      item(grid.rest(moduli, k, 0)[i], j) == moduli.primes[k] + item(exact[i], j)
    }
  }

  rows.dets_agree(grid.rest(moduli, k, 0), exact, 0, moduli.primes[k])
  rows.det_has_its_meaning(entries.matrix)
}

// Whether this is the ratio of the first pivots' product to their growth. Each of the rows after
// them has been multiplied by `scale`, which is still to be divided out.
spec fn Grid.has_ratio(
  self,
  moduli: Moduli,
  k: Lane,
  steps: Int,
  numerator: Int,
  denominator: Int,
  scale: Int,
) -> Bool {
  opaque

  claim if result { is_unit(moduli, k, denominator) }

  is_unit(moduli, k, denominator)
    and is_unit(moduli, k, scale)
    and moduli.agree(
      k,
      numerator * @growth(moduli, k, steps),
      @pivots_product(k, steps) * denominator * scale.power(@size - steps),
    )
}

spec fn Grid.has_forms(
  self,
  moduli: Moduli,
  k: Lane,
  steps: Int,
  numerator: Int,
  denominator: Int,
  scale: Int,
) -> Bool {
  @has_ratio(
    moduli,
    k,
    steps,
    moduli.shrunk(k, numerator),
    moduli.shrunk(k, denominator),
    moduli.shrunk(k, scale),
  )
}

proof fn same_ratio(
  grid: Grid,
  moduli: Moduli,
  k: Lane,
  steps: Int,
  a: Int,
  b: Int,
  c: Int,
  x: Int,
  y: Int,
  z: Int,
) {
  require grid.has_ratio(moduli, k, steps, a, b, c), steps <= grid.size
  require moduli.agree(k, x, a), moduli.agree(k, y, b), moduli.agree(k, z, c)
  claim grid.has_ratio(moduli, k, steps, x, y, z)

  modular.powers_agree(z, c, grid.size - steps, moduli.primes[k])
  prove is_unit(moduli, k, y) and is_unit(moduli, k, z)
}

proof fn ratio_starts(grid: Grid, moduli: Moduli, k: Lane) {
  claim grid.has_forms(moduli, k, 0, moduli.one[k], moduli.one[k], moduli.one[k])

  prove every n in 0..grid.size + 1 { Int(1).power(n) == 1 }

  one = moduli.shrunk(k, moduli.one[k])
  prove moduli.agree(k, one, 1) by { lanes.constants(moduli, k) }
  same_ratio(grid, moduli, k, 0, 1, 1, 1, one, one, one)
}

proof fn exact_ratio_takes_pair(
  grid: Grid,
  moduli: Moduli,
  k: Lane,
  top: Int,
  numerator: Int,
  denominator: Int,
  scale: Int,
) {
  spec a = moduli.shrunk(k, grid.pivot(k, top))
  spec b = moduli.shrunk(k, grid.pivot(k, top + 1))
  spec of_row = moduli.shrunk(k, scale)

  require 0 <= top < grid.size - 1,
    grid.has_pivots(moduli, k, grid.size),
    grid.has_ratio(moduli, k, top, numerator, denominator, scale)

  claim grid.has_ratio(
    moduli,
    k,
    top + 2,
    numerator * b,
    denominator * (of_row * of_row),
    scale * (a * b),
  )

  lanes.shrunk_is_a_unit(moduli, k, grid.pivot(k, top))
  lanes.product_is_a_unit(moduli, k, scale, a * b)
  lanes.product_is_a_unit(moduli, k, denominator, of_row * of_row)

  left = grid.size - top - 2
  power_of_product(a, b, left)

  prove grid.growth(moduli, k, top + 2)
      == grid.growth(moduli, k, top) * (a * a.power(left)) * b.power(left) by {
    unfold grid.growth(moduli, k, top + 2) 2
  }

  prove grid.pivots_product(k, top + 2)
    == grid.pivots_product(k, top) * grid.pivot(k, top) * grid.pivot(k, top + 1)

  (product, powers) = (grid.pivots_product(k, top), a.power(left) * b.power(left))
  modular.multiples_agree(
    numerator * grid.growth(moduli, k, top),
    product * denominator * scale.power(left + 2),
    a * b * powers,
    moduli.primes[k],
  )
  factors_regroup(
    product,
    denominator,
    scale,
    scale.power(left),
    powers,
    grid.pivot(k, top),
    grid.pivot(k, top + 1),
    lanes.shrinkage(moduli.primes[k]),
    grid.pivots_product(k, top + 2),
    (scale * (a * b)).power(left),
    scale.power(left + 2),
  )
  prove numerator * b * grid.growth(moduli, k, top + 2)
    == numerator * grid.growth(moduli, k, top) * (a * b * powers)
}

proof fn factors_regroup(
  product: Int,
  denominator: Int,
  scale: Int,
  raised: Int,
  powers: Int,
  first: Int,
  second: Int,
  r: Int,
  next_product: Int,
  next_raised: Int,
  whole: Int,
) {
  require next_product == product * first * second,
    next_raised == raised * powers,
    whole == scale * scale * raised
  claim next_product * (denominator * (scale * r * (scale * r))) * next_raised
    == product * denominator * whole * (first * r * (second * r) * powers)
}

proof fn ratio_takes_pair(
  grid: Grid,
  moduli: Moduli,
  k: Lane,
  top: Int,
  numerator: Int,
  denominator: Int,
  scale: Int,
  of_row: Int,
  of_rows: Int,
  both: Int,
  x: Int,
  y: Int,
  z: Int,
) {
  spec first = grid.pivot(k, top)
  spec second = grid.pivot(k, top + 1)

  require 0 <= top < grid.size - 1,
    grid.has_pivots(moduli, k, grid.size),
    grid.has_forms(moduli, k, top, numerator, denominator, scale)
  require moduli.agree(k, of_row, moduli.shrunk(k, scale)),
    moduli.agree(k, of_rows, moduli.shrunk(k, of_row * of_row))
  require moduli.agree(k, both, moduli.shrunk(k, first * second)),
    moduli.agree(k, x, moduli.shrunk(k, numerator * second))
  require moduli.agree(k, y, moduli.shrunk(k, denominator * of_rows)),
    moduli.agree(k, z, moduli.shrunk(k, scale * both))

  claim grid.has_forms(moduli, k, top + 2, x, y, z)

  r = lanes.shrinkage(moduli.primes[k])
  lanes.forms_multiply(
    moduli,
    k,
    denominator,
    denominator * r,
    of_rows,
    scale * r * r * (scale * r * r),
    y,
  )
  lanes.forms_multiply(moduli, k, scale, scale * r, both, first * r * (second * r), z)
  exact_ratio_takes_pair(grid, moduli, k, top, numerator * r, denominator * r, scale * r)
  same_ratio(
    grid,
    moduli,
    k,
    top + 2,
    numerator * r * (second * r),
    denominator * r * (scale * r * r * (scale * r * r)),
    scale * r * (first * r * (second * r)),
    x * r,
    y * r,
    z * r,
  )
}

proof fn ratio_ends(
  grid: Grid,
  moduli: Moduli,
  k: Lane,
  numerator: Int,
  denominator: Int,
  scale: Int,
) {
  require grid.has_forms(moduli, k, grid.size, numerator, denominator, scale)
  claim grid.has_ratio(
    moduli,
    k,
    grid.size,
    moduli.shrunk(k, numerator),
    moduli.shrunk(k, denominator),
    1,
  )
}

proof fn ratio_takes_last(
  grid: Grid,
  moduli: Moduli,
  k: Lane,
  numerator: Int,
  denominator: Int,
  scale: Int,
  of_row: Int,
  x: Int,
  y: Int,
) {
  spec top = grid.size - 1

  require top >= 0,
    grid.has_forms(moduli, k, top, numerator, denominator, scale),
    moduli.agree(k, of_row, moduli.shrunk(k, scale))
  require moduli.agree(k, x, moduli.shrunk(k, numerator * grid.pivot(k, top))),
    moduli.agree(k, y, moduli.shrunk(k, denominator * of_row))

  claim grid.has_ratio(moduli, k, grid.size, moduli.shrunk(k, x), moduli.shrunk(k, y), 1)

  r = lanes.shrinkage(moduli.primes[k])
  lanes.one_is_a_unit(moduli, k)
  lanes.shrunk_is_a_unit(moduli, k, scale * r)
  lanes.product_is_a_unit(moduli, k, denominator * r, scale * r * r)
  prove grid.growth(moduli, k, grid.size) == grid.growth(moduli, k, top)
  modular.multiples_agree(
    numerator * r * grid.growth(moduli, k, top),
    grid.pivots_product(k, top) * (denominator * r) * (scale * r),
    grid.pivot(k, top) * r,
    moduli.primes[k],
  )
  prove grid.has_ratio(
    moduli,
    k,
    grid.size,
    numerator * r * (grid.pivot(k, top) * r),
    denominator * r * (scale * r * r),
    1,
  )
  same_ratio(
    grid,
    moduli,
    k,
    grid.size,
    numerator * r * (grid.pivot(k, top) * r),
    denominator * r * (scale * r * r),
    1,
    x * r,
    y * r,
    1,
  )
}

proof fn ratio_is_determinant(
  grid: Grid,
  whole: Int,
  moduli: Moduli,
  k: Lane,
  swaps: Int,
  numerator: Int,
  denominator: Int,
  found: Int,
) {
  require grid.comes_from(whole, moduli, k, grid.size, swaps),
    grid.has_ratio(moduli, k, grid.size, numerator, denominator, 1)
  require moduli.agree(k, found * denominator, alternated(swaps, numerator))
  claim moduli.agree(k, found, whole)

  unfold grid.has_ratio(moduli, k, grid.size, numerator, denominator, 1)
  (growth, product) = (grid.growth(moduli, k, grid.size), grid.pivots_product(k, grid.size))
  prove moduli.agree(k, alternated(swaps, whole) * growth, product)

  growth_is_a_unit(grid, moduli, k, grid.size)
  lanes.unit_cancels(moduli, k, growth, found * denominator, whole * denominator)
}
