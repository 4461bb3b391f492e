// Big integers, laid out once for all the batches of primes to reduce.

import parallel
import ./halves { Vector, vector_size }
import ./integer { Integer }
import ./lanes { tile }
import ./matrix { Matrix }
import ./natural { base }

// Digits have signs, which keeps them this small.
pub const largest_digit = 5000

// Sixteen numbers side by side, with two digits of each in a vector, lowest first.
pub type Bundle = List<Vector>

pub type Radix = Int where 2 <= it <= 2 * largest_digit

// The matrix is padded to whole tiles with the identity, which leaves its determinant alone.
pub type Packed {
  // The size before it was padded.
  pub readonly size: Size,
  // `bundles[row / tile][column / tile]` has that tile's entries, row after row.
  pub readonly bundles: List<List<Bundle>>,
  // The size of the longest bundle.
  pub readonly longest: Size,
}

// A limb is two of these digits.
pub const decimal_radix = 10_000

// With fewer limbs than this, the work isn't worth handing to another core.
const limbs_for_a_core = 8192

pub fn Packed.of(matrix: Matrix) -> Packed {
  tiles = matrix.size().ceil_div(tile)
  limbs_in_a_row = matrix.rows.first()?.sum(entry => entry.limb_count() + 1) else 0
  bundles = if matrix.size() * limbs_in_a_row < limbs_for_a_core {
    List.filled_by(tiles, t => bundles_at(matrix, t))
  } else {
    parallel.filled_by(tiles, t => bundles_at(matrix, t))
  }

  var longest: Size = 0
  for of_rows in bundles {
    for bundle in of_rows { longest = max(longest, bundle.size) }
  }

  Packed { size: matrix.size(), bundles, longest }
}

fn bundles_at(matrix: Matrix, t: Size) -> List<Bundle> {
  List.filled_by(matrix.size().ceil_div(tile), u => bundle_at(matrix, t, u))
}

fn bundle_at(matrix: Matrix, t: Size, u: Size) -> Bundle {
  var bundle: Bundle = []
  bundle.reserve_exact(matrix.rows[t * tile][u * tile].limb_count())
  for at in 0..vector_size {
    (row, column) = (t * tile + at / tile, u * tile + at % tile)
    if row < matrix.size() and column < matrix.size() {
      put(edit bundle, at, matrix.rows[row][column])
    } else {
      put(edit bundle, at, Integer.of(Int(row == column)))
    }
  }

  bundle.shrink_to_fit()
  bundle
}

// Adding half of the radix to each digit, and taking it off after the carries, gives it a sign.
pub inline fn put(edit bundle: Bundle, at: Size, n: Integer) {
  require at < vector_size

  sign = 1 - 2 * i32(n.is_negative)
  var carry: u32 = 0
  bundle.grow_to(n.limb_count(), halves.zeros)
  for place in 0..n.limb_count() {
    total = n.limb(place) + carry + largest_digit * (decimal_radix + 1)
    carry = u32(total >= base)
    raised = total - carry * base
    bundle[place][at] = halves.pack(
      sign * (i32(raised % decimal_radix) - largest_digit),
      sign * (i32(raised / decimal_radix) - largest_digit),
    )
  }

  if carry > 0 {
    bundle.grow_to(n.limb_count() + 1, halves.zeros)
    bundle[n.limb_count()][at] = halves.pack(sign, 0)
  }
}
