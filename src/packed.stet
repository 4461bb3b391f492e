// Big integers, laid out once for all the batches of primes to reduce.

part proofs/packed

import parallel
import ./halves { Halves, Vector, high_of, low_of, vector_size }
import ./integer { Integer }
import ./lanes { tile }
import ./matrix { Matrix }
import ./natural { Limb, base }
import ./right_side { RightSide }

// Digits have signs, which keeps them this small.
pub const largest_digit = 5000

// Sixteen numbers side by side, with two digits of each in a vector, lowest first.
pub type Bundle = List<Vector>

pub type Radix = Int where 2 <= it <= 2 * largest_digit

pub spec fn are_small(digits: Halves) -> Bool {
  Int(low_of(digits)).abs() <= largest_digit and Int(high_of(digits)).abs() <= largest_digit
}

pub spec fn has_small_digits(bundle: [Vector]) -> Bool {
  every place in 0..bundle.size {
    every at in 0..vector_size { are_small(bundle[place][at]) }
  }
}

// The number at this position of the bundle.
pub spec fn number_in(bundle: [Vector], at: Int, radix: Int) -> Int {
  require 0 <= at < vector_size
  decreases bundle.size

  if bundle.size == 0 { return 0 }
  top = bundle.size - 1
  number_in(bundle[..top], at, radix) + pair_value(bundle[top][at], radix) * worth(radix, top)
}

pub spec fn pair_value(digits: Halves, radix: Int) -> Int {
  low_of(digits) + high_of(digits) * radix
}

// What a 1 in this pair of digits is worth.
pub spec fn worth(radix: Int, place: Int) -> Int {
  decreases max(place, 0)

  if place <= 0 { 1 } else { radix * radix * worth(radix, place - 1) }
}

// Whether the bundle has the entries of tile (t, u).
pub spec fn is_tile_of(bundle: [Vector], rows: [List<Integer>], t: Int, u: Int) -> Bool {
  has_small_digits(bundle) and every at in 0..vector_size {
    number_in(bundle, at, decimal_radix)
      == padded_entry(rows, t * tile + at / tile, u * tile + at % tile)
  }
}

pub spec fn padded_entry(rows: [List<Integer>], row: Int, column: Int) -> Int {
  if 0 <= row < rows.size and 0 <= column < rows[row].size {
    rows[row][column].value()
  } else {
    Int(row == column)
  }
}

// Rows of numbers: a matrix, a right-hand side, or any list as a single row. They're padded to
// whole tiles with the identity, which leaves a determinant alone, and gives a system only unknowns
// that have nothing to do with the others.
pub type Packed {
  // The numbers of rows and of columns before it was padded.
  pub readonly size: Size,
  pub readonly column_count: Size,
  // `bundles[row / tile][column / tile]` has that tile's entries, row after row.
  pub readonly bundles: List<List<Bundle>>,
  // The size of the longest bundle.
  pub readonly longest: Size,
  pub readonly rows: ProofOnly<List<List<Integer>>>,
}
  claim @size == @rows.size and @bundles.size == @size.ceil_div(tile)
  claim every t in 0..@bundles.size { are_tiles_of(@bundles[t], @rows, @column_count, t) }

pub spec fn are_tiles_of(bundles: [Bundle], rows: [List<Integer>], columns: Int, t: Int) -> Bool {
  bundles.size == columns.ceil_div(tile)
    and every u in 0..bundles.size { is_tile_of(bundles[u], rows, t, u) }
}

// A limb is two of these digits.
pub const decimal_radix = 10_000

// With fewer limbs than this, the work isn't worth handing to another core.
const limbs_for_a_core = 8192

pub fn Packed.of(matrix: Matrix) -> Packed {
  claim result.rows == matrix.rows and result.column_count == matrix.rows.size

  pack(matrix.rows, matrix.size())
}

pub fn Packed.of_side(side: RightSide) -> Packed {
  claim result.rows == side.rows and result.column_count == side.column_count

  pack(side.rows, side.column_count)
}

pub fn Packed.of_row(take row: List<Integer>) -> Packed {
  column_count = row.size
  pack([row], column_count)
}

fn pack(rows: [List<Integer>], column_count: Size) -> Packed {
  claim result.rows == rows and result.column_count == column_count

  tiles = rows.size.ceil_div(tile)
  limbs_in_a_row = rows.first()?.sum(entry => entry.limb_count() + 1) else 0
  bundles = if rows.size * limbs_in_a_row < limbs_for_a_core {
    List.filled_by(tiles, t => bundles_at(rows, column_count, t))
  } else {
    parallel.filled_by(tiles, t => bundles_at(rows, column_count, t))
  }

  var longest: Size = 0
  for of_rows in bundles {
    for bundle in of_rows { longest = max(longest, bundle.size) }
  }

  Packed { size: rows.size, column_count, bundles, longest, rows: proof_only(rows) }
}

fn bundles_at(rows: [List<Integer>], column_count: Size, t: Size) -> List<Bundle> {
  claim are_tiles_of(result, rows, column_count, t)

  List.filled_by(column_count.ceil_div(tile), u => bundle_at(rows, t, u))
}

fn bundle_at(rows: [List<Integer>], t: Size, u: Size) -> Bundle {
  claim is_tile_of(result, rows, t, u)

  var bundle: Bundle = []
  bundle.reserve_exact(rows[t * tile][u * tile].limb_count())
  for at in 0..vector_size {
    (row, column) = (t * tile + at / tile, u * tile + at % tile)
    if row < rows.size and column < rows[row].size {
      put(edit bundle, at, rows[row][column])
    } else {
      put(edit bundle, at, Integer.of(Int(row == column)))
    }
  }

  bundle.shrink_to_fit()
  bundle
}

// Adding half of the radix to each digit, and taking it off after the carries, gives it a sign.
pub inline fn put(edit bundle: Bundle, at: Size, n: Integer) {
  require at < vector_size
  proved require has_small_digits(bundle), is_free_from(bundle, at)
  claim has_small_digits(bundle) and is_free_from(bundle, at + 1)
  claim number_in(bundle, at, decimal_radix) == n.value()
  claim every other in 0..at {
    number_in(bundle, other, decimal_radix) == number_in(old bundle, other, decimal_radix)
  }

  sign = 1 - 2 * i32(n.is_negative)
  var carry: u32 = 0
  bundle.grow_to(n.limb_count(), halves.zeros)
  for place in 0..n.limb_count() {
    invariant carry <= 1 and bundle.size >= n.limb_count()
    invariant differs_only_below(bundle, old bundle, at, place) and has_small_digits(bundle)
    invariant number_in(bundle[..place], at, decimal_radix)
      == signed(n, natural.value_of(n.limbs()[..place]) - carry * natural.place(place))

    spec before = bundle
    spec carried = carry
    bundle[place][at] = signed_digits(n.limb(place), sign, edit carry)
    proof takes_a_limb(before, bundle, at, n, place, carried, carry)
  }

  spec before = bundle
  if carry > 0 {
    bundle.grow_to(n.limb_count() + 1, halves.zeros)
    bundle[n.limb_count()][at] = halves.pack(sign, 0)
  }

  spec end = n.limb_count() + carry
  prove number_in(bundle[..end], at, decimal_radix) == n.value() by {
    same_digits(before[..n.limb_count()], bundle[..n.limb_count()], at)
    worth_is_place(n.limb_count())
  }

  proof same_digits(bundle[..end], bundle, at)
  prove every other in 0..at {
    number_in(bundle, other, decimal_radix) == number_in(old bundle, other, decimal_radix)
  } by {
    same_digits(old bundle, bundle, other)
  }
}

inline fn signed_digits(limb: Limb, sign: i32, edit carry: u32) -> Halves {
  proved require carry <= 1, sign == 1 or sign == -1
  claim carry <= 1 and are_small(result)
  claim pair_value(result, decimal_radix) == sign * (limb + old carry - carry * base)

  total = limb + carry + largest_digit * (decimal_radix + 1)
  carry = u32(total >= base)
  raised = total - carry * base
  halves.pack(
    sign * (i32(raised % decimal_radix) - largest_digit),
    sign * (i32(raised / decimal_radix) - largest_digit),
  )
}
