// Decides whether a matrix's moments are worth finding, and in what size of block.
//
// Larger blocks need fewer powers of the matrix, and so shorter integers, but leave more for each
// prime to do. The costs are rough counts of cycles. They're the same on every machine, so the
// choice is too.

import ./dense
import ./extended { Block, Shape }
import ./lanes { width }
import ./matrix { Matrix }
import ./moments { Moments }
import ./profiles { Profile }
import ./sparse

pub type Goal = determinant | polynomial

// Below this, the moments seldom save anything, so it isn't worth looking at the entries.
const least_rows = 64

// Blocks of 4 are seldom faster, and fail for more matrices. The widest are for an eigenvalue that
// has too many vectors for the others.
const block_sizes: [Block; 4] = [8, 16, 32, 60]

// Leaving out more long entries than one for this many rows never pays.
const rows_per_long_entry = 8

type Product = dense(dense.Digits) | sparse(sparse.DigitBits)
pub type Plan { pub readonly shape: Shape, product: Product, cost: F64 }

// Returns none if it would be quicker to eliminate the matrix itself.
pub fn cheapest_for(matrix: Matrix, primes: Size, goal: Goal, least_block: Size = 0) -> Plan? {
  if matrix.size() < least_rows { return none }

  cuts = profiles.of(matrix, matrix.size() / rows_per_long_entry)
  plans = cuts.filter_map(profile => cheapest(matrix.size(), profile, primes, goal, least_block))
  plans.min_by(plan => plan.cost)
}

pub fn Plan.moments(self, matrix: Matrix) -> Moments {
  match @product {
    :dense(digits) => dense.moments(matrix, @shape, digits)
    :sparse(bits) => sparse.moments(matrix, @shape, bits)
  }
}

fn cheapest(
  size: Size,
  profile: Profile,
  primes: Size,
  goal: Goal,
  least_block: Size = 0,
) -> Plan? {
  batches = F64(primes.ceil_div(width))
  var plans = List<Plan>()
  for block in block_sizes {
    if block < least_block { continue }
    shape = Shape { size, block, long: profile.long }
    in_lanes = batches * block_cost(shape, profile, goal)
    if dense.digits_for(profile, shape) is some(digits) {
      cost = in_lanes + dense_cost(shape, profile, digits)
      plans.push(Plan { shape, product: :dense(digits), cost })
    }

    if sparse.digit_bits_for(profile, shape) is some(bits) {
      cost = in_lanes + sparse_cost(shape, profile, bits)
      plans.push(Plan { shape, product: :sparse(bits), cost })
    }
  }

  best = try plans.min_by(plan => plan.cost)
  if best.cost < batches * direct_cost(size, goal) { best } else { none }
}

// For one batch.
fn direct_cost(size: Size, goal: Goal) -> F64 {
  n = F64(size)
  match goal {
    :determinant => n * n * (0.25 * n + 30.0)
    :polynomial => n * n * (0.95 * n + 60.0)
  }
}

// For one batch.
fn block_cost(shape: Shape, profile: Profile, goal: Goal) -> F64 {
  (n, m) = (F64(shape.padded()), F64(shape.block))
  more = growth(shape)
  reducing = 2.0 * n * m * more * more * (25.0 + average_bits(shape, profile) / 40.0)
  eliminating = n * (1.7 * (m + F64(shape.long.size) * more) * n + 8.0 * m * m + 800.0)
  match goal {
    :determinant => reducing + eliminating
    :polynomial => reducing + eliminating + n * ((0.4 * m + 3.0) * n + m * m * m + 900.0)
  }
}

fn dense_cost(shape: Shape, profile: Profile, digits: dense.Digits) -> F64 {
  n = F64(shape.padded())
  places = average_bits(shape, profile) / F64(digits.bits) + 3.0
  2.0 * n * n * (n + 32.0) * F64(digits.pieces) * places * growth(shape) / 55.0
}

fn sparse_cost(shape: Shape, profile: Profile, bits: sparse.DigitBits) -> F64 {
  n = F64(shape.padded())
  layers = average_bits(shape, profile) / F64(bits * width) + 0.6
  2.0 * n * (1.5 * F64(profile.nonzeros) + 10.0 * n) * layers * growth(shape)
}

// How many times as many probes there are for the long entries' sake, and about as many vectors.
fn growth(shape: Shape) -> F64 { F64(shape.probes()) / F64(shape.block) }

// The length of a vector's entries, halfway through the steps. Signs that differ make it less than
// the norm would allow.
fn average_bits(shape: Shape, profile: Profile) -> F64 {
  F64(shape.blocks()) * max(F64(profile.norm).log2() - 3.0, 1.0)
}
