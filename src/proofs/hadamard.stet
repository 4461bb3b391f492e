// Hadamard's inequality, for the determinant and for every coefficient of det(xI - A).
//
// The wedge product of a pencil's rows has a form for each power of x. The sum of their squared
// lengths grows with each row by no more than that row's squared length.

import ../meaning { Pencil, coefficient_of, expansion, minor }
import ./forms { Form, along, component, contract, dot, inner, mix, rise_within, wedge }

// The most that an entry's size can be, where x is on the unit circle.
pub spec fn reach(pencil: Pencil, row: Int, column: Int) -> Int {
  claim result >= 0

  pencil.constant(row, column).abs() + pencil.slope(row, column)
}

// The squared length of the first `count` entries of a row.
pub spec fn squared_length(pencil: Pencil, row: Int, count: Int) -> Int {
  decreases max(count, 0)
  claim result >= 0

  if count <= 0 { return 0 }
  squared_length(pencil, row, count - 1)
    + reach(pencil, row, count - 1) * reach(pencil, row, count - 1)
}

// The product of the squared lengths of the rows in `from..to`.
pub spec fn squared_volume(pencil: Pencil, from: Int, to: Int) -> Int {
  decreases max(to - from, 0)
  claim result >= 0

  if to <= from { return 1 }
  squared_volume(pencil, from, to - 1) * squared_length(pencil, to - 1, pencil.size())
}

pub proof fn inequality(pencil: Pencil, degree: Int) {
  claim coefficient_of(pencil, degree) * coefficient_of(pencil, degree)
    <= squared_volume(pencil, 0, pencil.size())

  size = pencil.size()
  minors_are_components(pencil, 0, range_list(0, size), degree)
  forms.component_is_within_length(product(pencil, 0, degree), 0, size, range_list(0, size))
  if degree < 0 {
    no_negative_powers(pencil, 0, degree)
  } else {
    total_is_within_volume(pencil, 0, degree)
  }
}

spec fn constants(pencil: Pencil, row: Int) -> [Int] {
  range_list(0, pencil.size()).map(column => pencil.constant(row, column))
}

spec fn slopes(pencil: Pencil, row: Int) -> [Int] {
  range_list(0, pencil.size()).map(column => pencil.slope(row, column))
}

// The coefficient of x^degree in the wedge product of the rows from `row` on.
spec fn product(pencil: Pencil, row: Int, degree: Int) -> Form {
  decreases max(pencil.size() - row, 0)

  if row >= pencil.size() { return :scalar(Int(degree == 0)) }
  mix(
    pencil.size(),
    1,
    wedge(constants(pencil, row), product(pencil, row + 1, degree)),
    1,
    wedge(slopes(pencil, row), product(pencil, row + 1, degree - 1)),
  )
}

proof fn minors_are_components(pencil: Pencil, row: Int, columns: [Int], degree: Int) {
  require 0 <= row, columns.size == pencil.size() - row, rise_within(columns, 0, pencil.size())
  decreases (columns.size, columns.size + 1)
  claim minor(pencil, range_list(row, pencil.size()), columns, degree)
    == component(product(pencil, row, degree), 0, pencil.size(), columns)

  if columns.size == 0 {
    forms.component_of_scalar(Int(degree == 0), 0, pencil.size())
    return
  }

  (a, u) = (constants(pencil, row), product(pencil, row + 1, degree))
  (b, v) = (slopes(pencil, row), product(pencil, row + 1, degree - 1))
  expansions_agree(pencil, row, columns, degree, columns.size)
  forms.component_of_mix(1, wedge(a, u), 1, wedge(b, v), 0, pencil.size(), columns)
  forms.component_of_wedge(a, u, 0, columns)
  forms.component_of_wedge(b, v, 0, columns)
}

proof fn expansions_agree(pencil: Pencil, row: Int, columns: [Int], degree: Int, count: Int) {
  require 0 <= row < pencil.size(), columns.size == pencil.size() - row, 0 <= count <= columns.size
  require rise_within(columns, 0, pencil.size())
  decreases (columns.size, count)
  claim expansion(pencil, range_list(row, pencil.size()), columns, degree, count)
    == along(constants(pencil, row), product(pencil, row + 1, degree), 0, columns, count)
      + along(slopes(pencil, row), product(pencil, row + 1, degree - 1), 0, columns, count)

  if count > 0 {
    expansions_agree(pencil, row, columns, degree, count - 1)
    prove range_list(row, pencil.size())[1..] == range_list(row + 1, pencil.size())
    minors_are_components(pencil, row + 1, columns.without(count - 1), degree)
    minors_are_components(pencil, row + 1, columns.without(count - 1), degree - 1)
  }
}

spec fn squared(size: Int, w: Form) -> Int {
  claim result >= 0 by { forms.is_positive(size, w) }

  inner(size, w, w)
}

// What a form gives to the squared length of the same power of x, when it's wedged with a + bx.
// With a and b swapped, it's what it gives to the next power.
spec fn share(a: [Int], b: [Int], w: Form) -> Int {
  squared(a.size, wedge(a, w))
    + squared(a.size, contract(b, w))
    + dot(a, b).abs() * squared(a.size, w)
}

spec fn growth(a: [Int], b: [Int]) -> Int { dot(a, a) + dot(b, b) + 2 * dot(a, b).abs() }

proof fn dot_is_symmetric(a: [Int], b: [Int]) { claim dot(a, b) == dot(b, a) }

proof fn shares_add_up(a: [Int], b: [Int], w: Form) {
  require a.size == b.size
  claim share(a, b, w) + share(b, a, w) == growth(a, b) * squared(a.size, w)
  claim share(a, b, w) >= 0 and share(b, a, w) >= 0

  dot_is_symmetric(a, b)
  forms.lagrange(a, a, w, w)
  forms.lagrange(b, b, w, w)
}

proof fn shares_cover(a: [Int], b: [Int], u: Form, v: Form) {
  require a.size == b.size
  claim squared(a.size, mix(a.size, 1, wedge(a, u), 1, wedge(b, v)))
    <= share(a, b, u) + share(b, a, v)

  size = a.size
  dot_is_symmetric(a, b)
  forms.lagrange(a, b, u, v)
  square_of_mix(size, wedge(a, u), 1, wedge(b, v))
  square_of_mix(size, contract(b, u), 1, contract(a, v))
  square_of_mix(size, u, 1, v)
  square_of_mix(size, u, -1, v)
  mul_monotonic(2 * inner(size, u, v), squared(size, u) + squared(size, v), dot(a, b).abs())
}

proof fn square_of_mix(size: Int, u: Form, t: Int, v: Form) {
  claim squared(size, mix(size, 1, u, t, v))
    == squared(size, u) + 2 * t * inner(size, u, v) + t * t * squared(size, v)

  forms.is_bilinear(size, 1, u, t, v, 1, u, t, v)
  forms.is_symmetric(size, u, v)
}

proof fn no_negative_powers(pencil: Pencil, row: Int, degree: Int) {
  require degree < 0
  decreases max(pencil.size() - row, 0)
  claim squared(pencil.size(), product(pencil, row, degree)) == 0

  if row >= pencil.size() {
    forms.scalar_length(pencil.size(), 0)
    return
  }

  (a, u) = (constants(pencil, row), product(pencil, row + 1, degree))
  (b, v) = (slopes(pencil, row), product(pencil, row + 1, degree - 1))
  no_negative_powers(pencil, row + 1, degree)
  no_negative_powers(pencil, row + 1, degree - 1)
  shares_cover(a, b, u, v)
  shares_add_up(a, b, u)
  shares_add_up(a, b, v)
}

// The sum of the squared lengths of the product's forms, up to this power of x.
spec fn total(pencil: Pencil, row: Int, degree: Int) -> Int {
  decreases max(degree + 1, 0)
  claim result >= 0

  if degree < 0 { return 0 }
  total(pencil, row, degree - 1) + squared(pencil.size(), product(pencil, row, degree))
}

proof fn total_grows(pencil: Pencil, row: Int, degree: Int) {
  require row < pencil.size(), degree >= -1
  decreases degree + 1

  spec a = constants(pencil, row)
  spec b = slopes(pencil, row)
  claim total(pencil, row, degree) + share(b, a, product(pencil, row + 1, degree))
    <= growth(a, b) * total(pencil, row + 1, degree)

  shares_add_up(a, b, product(pencil, row + 1, degree))
  if degree < 0 {
    no_negative_powers(pencil, row + 1, degree)
  } else {
    total_grows(pencil, row, degree - 1)
    shares_cover(a, b, product(pencil, row + 1, degree), product(pencil, row + 1, degree - 1))
  }
}

proof fn growth_is_within_length(pencil: Pencil, row: Int, from: Int) {
  require 0 <= from <= pencil.size()
  decreases pencil.size() - from
  claim growth(constants(pencil, row)[from..], slopes(pencil, row)[from..])
    <= squared_length(pencil, row, pencil.size()) - squared_length(pencil, row, from)

  if from < pencil.size() {
    growth_is_within_length(pencil, row, from + 1)
    prove constants(pencil, row)[from..][1..] == constants(pencil, row)[from + 1..]
    prove slopes(pencil, row)[from..][1..] == slopes(pencil, row)[from + 1..]
  }
}

proof fn volume_splits(pencil: Pencil, from: Int, to: Int) {
  require from < to
  decreases to - from
  claim squared_volume(pencil, from, to)
    == squared_length(pencil, from, pencil.size()) * squared_volume(pencil, from + 1, to)

  if from + 1 < to { volume_splits(pencil, from, to - 1) }
}

proof fn total_of_no_rows(pencil: Pencil, degree: Int) {
  decreases max(degree + 1, 0)
  claim total(pencil, pencil.size(), degree) == Int(degree >= 0)

  forms.scalar_length(pencil.size(), Int(degree == 0))
  if degree >= 0 { total_of_no_rows(pencil, degree - 1) }
}

proof fn total_is_within_volume(pencil: Pencil, row: Int, degree: Int) {
  require row <= pencil.size(), degree >= 0
  decreases pencil.size() - row
  claim total(pencil, row, degree) <= squared_volume(pencil, row, pencil.size())

  size = pencil.size()
  if row == size {
    total_of_no_rows(pencil, degree)
    return
  }

  total_is_within_volume(pencil, row + 1, degree)
  total_grows(pencil, row, degree)
  growth_is_within_length(pencil, row, 0)
  volume_splits(pencil, row, size)
}
