// Just enough exterior algebra to prove Hadamard's inequality, in whole numbers.
//
// A form has a coefficient for each set of columns. The wedge product of some rows is the form that
// holds all their minors, and wedging with a row multiplies a form's length by no more than the
// row's length.

import ../meaning { alternated }

// A split holds the sets that lack the first column, and then those that have it. A scalar is zero
// for every set but the empty one.
pub spec type Form = scalar(Int) | split(Form, Form)

spec fn lacking(w: Form) -> Form {
  if w is :split(part, _) { part } else { w }
}

spec fn having(w: Form) -> Form {
  if w is :split(_, part) { part } else { :scalar(0) }
}

spec fn number(w: Form) -> Int {
  if w is :scalar(n) { n } else { 0 }
}

// The inner product of two forms over `size` columns.
pub spec fn inner(size: Int, u: Form, v: Form) -> Int {
  decreases max(size, 0)

  if size <= 0 { return number(u) * number(v) }
  inner(size - 1, lacking(u), lacking(v)) + inner(size - 1, having(u), having(v))
}

// s * u + t * v
pub spec fn mix(size: Int, s: Int, u: Form, t: Int, v: Form) -> Form {
  decreases max(size, 0)

  if size <= 0 { return :scalar(s * number(u) + t * number(v)) }
  :split(mix(size - 1, s, lacking(u), t, lacking(v)), mix(size - 1, s, having(u), t, having(v)))
}

pub spec fn wedge(a: [Int], w: Form) -> Form {
  decreases a.size

  if a.size == 0 { return :scalar(0) }
  :split(wedge(a[1..], lacking(w)), mix(a.size - 1, a[0], lacking(w), -1, wedge(a[1..], having(w))))
}

// The adjoint of `wedge`.
pub spec fn contract(a: [Int], w: Form) -> Form {
  decreases a.size

  if a.size == 0 { return :scalar(0) }
  :split(
    mix(a.size - 1, a[0], having(w), 1, contract(a[1..], lacking(w))),
    mix(a.size - 1, 0, having(w), -1, contract(a[1..], having(w))),
  )
}

pub spec fn dot(a: [Int], b: [Int]) -> Int {
  if a.size == 0 or b.size == 0 { 0 } else { a[0] * b[0] + dot(a[1..], b[1..]) }
}

pub proof fn is_symmetric(size: Int, u: Form, v: Form) {
  decreases max(size, 0)
  claim inner(size, u, v) == inner(size, v, u)

  if size > 0 {
    is_symmetric(size - 1, lacking(u), lacking(v))
    is_symmetric(size - 1, having(u), having(v))
  }
}

pub proof fn is_positive(size: Int, w: Form) {
  decreases max(size, 0)
  claim inner(size, w, w) >= 0

  if size > 0 {
    is_positive(size - 1, lacking(w))
    is_positive(size - 1, having(w))
  }
}

pub proof fn scalar_length(size: Int, n: Int) {
  decreases max(size, 0)
  claim inner(size, :scalar(n), :scalar(n)) == n * n

  if size > 0 {
    scalar_length(size - 1, n)
    scalar_length(size - 1, 0)
  }
}

proof fn is_linear(size: Int, s: Int, u: Form, t: Int, v: Form, z: Form) {
  decreases max(size, 0)
  claim inner(size, mix(size, s, u, t, v), z) == s * inner(size, u, z) + t * inner(size, v, z)
  claim inner(size, z, mix(size, s, u, t, v)) == s * inner(size, z, u) + t * inner(size, z, v)

  if size > 0 {
    is_linear(size - 1, s, lacking(u), t, lacking(v), lacking(z))
    is_linear(size - 1, s, having(u), t, having(v), having(z))
  }
}

pub proof fn is_bilinear(
  size: Int,
  s: Int,
  u: Form,
  t: Int,
  v: Form,
  p: Int,
  y: Form,
  q: Int,
  z: Form,
) {
  claim inner(size, mix(size, s, u, t, v), mix(size, p, y, q, z))
    == s * p * inner(size, u, y)
      + s * q * inner(size, u, z)
      + t * p * inner(size, v, y)
      + t * q * inner(size, v, z)
}

proof fn is_adjoint(a: [Int], u: Form, v: Form) {
  decreases a.size
  claim inner(a.size, u, wedge(a, v)) == inner(a.size, contract(a, u), v)

  if a.size > 0 {
    (rest, size) = (a[1..], a.size - 1)
    is_adjoint(rest, lacking(u), lacking(v))
    is_adjoint(rest, having(u), having(v))
    is_linear(size, a[0], lacking(v), -1, wedge(rest, having(v)), having(u))
    is_linear(size, a[0], having(u), 1, contract(rest, lacking(u)), lacking(v))
    is_linear(size, 0, having(u), -1, contract(rest, having(u)), having(v))
  }
}

// Lagrange's identity. With a = b and u = v, it says that wedging and contracting share out the
// product of the two squared lengths.
pub proof fn lagrange(a: [Int], b: [Int], u: Form, v: Form) {
  require a.size == b.size
  decreases a.size
  claim inner(a.size, wedge(a, u), wedge(b, v)) + inner(a.size, contract(b, u), contract(a, v))
    == dot(a, b) * inner(a.size, u, v)

  if a.size > 0 {
    (a1, b1, size) = (a[1..], b[1..], a.size - 1)
    (u0, u1, v0, v1) = (lacking(u), having(u), lacking(v), having(v))
    lagrange(a1, b1, u0, v0)
    lagrange(a1, b1, u1, v1)
    is_bilinear(size, a[0], u0, -1, wedge(a1, u1), b[0], v0, -1, wedge(b1, v1))
    is_bilinear(size, b[0], u1, 1, contract(b1, u0), a[0], v1, 1, contract(a1, v0))
    is_bilinear(size, 0, u1, -1, contract(b1, u1), 0, v1, -1, contract(a1, v1))
    is_adjoint(b1, u0, v1)
    is_adjoint(a1, v0, u1)
    is_symmetric(size, wedge(a1, u1), v0)
    is_symmetric(size, u1, contract(a1, v0))
  }
}

// The coefficient for these columns, of a form over the columns `from..to`.
pub spec fn component(w: Form, from: Int, to: Int, columns: [Int]) -> Int {
  decreases max(to - from, 0)

  if from >= to { return number(w) }
  if columns.size > 0 and columns[0] == from {
    return component(having(w), from + 1, to, columns[1..])
  }

  component(lacking(w), from + 1, to, columns)
}

pub spec fn rise_within(columns: [Int], from: Int, to: Int) -> Bool {
  every j in 0..columns.size {
    from <= columns[j] < to and every i in 0..j { columns[i] < columns[j] }
  }
}

pub proof fn component_is_within_length(w: Form, from: Int, to: Int, columns: [Int]) {
  decreases max(to - from, 0)
  claim component(w, from, to, columns) * component(w, from, to, columns) <= inner(to - from, w, w)

  if from < to {
    is_positive(to - from - 1, lacking(w))
    component_is_within_length(lacking(w), from + 1, to, columns)
    if columns.size > 0 {
      component_is_within_length(having(w), from + 1, to, columns[1..])
    }
  }
}

pub proof fn component_of_scalar(n: Int, from: Int, to: Int) {
  decreases max(to - from, 0)
  claim component(:scalar(n), from, to, []) == n

  if from < to { component_of_scalar(n, from + 1, to) }
}

pub proof fn component_of_mix(
  s: Int,
  u: Form,
  t: Int,
  v: Form,
  from: Int,
  to: Int,
  columns: [Int],
) {
  decreases max(to - from, 0)
  claim component(mix(to - from, s, u, t, v), from, to, columns)
    == s * component(u, from, to, columns) + t * component(v, from, to, columns)

  if from < to {
    component_of_mix(s, lacking(u), t, lacking(v), from + 1, to, columns)
    if columns.size > 0 {
      component_of_mix(s, having(u), t, having(v), from + 1, to, columns[1..])
    }
  }
}

// The first `count` terms of an expansion along the row `a`, whose minors are the components of
// `w`.
pub spec fn along(a: [Int], w: Form, from: Int, columns: [Int], count: Int) -> Int {
  require 0 <= count <= columns.size
  decreases count

  if count == 0 { return 0 }
  at = count - 1
  along(a, w, from, columns, at)
    + alternated(at, (a.get(columns[at]) else 0) * component(w, from, a.size, columns.without(at)))
}

proof fn along_splits(a: [Int], w: Form, from: Int, columns: [Int], count: Int) {
  require 0 <= from < a.size, 0 < count <= columns.size, rise_within(columns, from, a.size)
  decreases count
  claim along(a, w, from, columns, count)
    == if columns[0] == from {
      a[from] * component(lacking(w), from + 1, a.size, columns[1..])
        - along(a, having(w), from + 1, columns[1..], count - 1)
    } else {
      along(a, lacking(w), from + 1, columns, count)
    }

  if count > 1 { along_splits(a, w, from, columns, count - 1) }
}

// Wedging is expansion along a row.
pub proof fn component_of_wedge(a: [Int], w: Form, from: Int, columns: [Int]) {
  require 0 <= from <= a.size, rise_within(columns, from, a.size)
  decreases a.size - from
  claim component(wedge(a[from..], w), from, a.size, columns)
    == along(a, w, from, columns, columns.size)

  if from == a.size { return }

  if columns.size > 0 { along_splits(a, w, from, columns, columns.size) }
  if columns.size > 0 and columns[0] == from {
    component_of_wedge(a, having(w), from + 1, columns[1..])
    component_of_mix(
      a[from],
      lacking(w),
      -1,
      wedge(a[from + 1..], having(w)),
      from + 1,
      a.size,
      columns[1..],
    )
  } else {
    component_of_wedge(a, lacking(w), from + 1, columns)
  }
}
