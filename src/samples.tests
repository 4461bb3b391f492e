// Matrices and numbers for tests to draw.

import big
import random
import ./lanes { LaneSet, Lanes, Moduli, width }
import ./natural { Natural, base }
import ./pivots { Outcome }
import ./plain { Rows, number }
import ./primes { Prime }

// The package's first primes. Entries that are multiples of them are zero in only some lanes.
pub const first_primes: List<Prime> = [
  268_435_399, 268_435_367, 268_435_361, 268_435_337, 268_435_331, 268_435_313, 268_435_291,
  268_435_273, 268_435_243, 268_435_183,
]

// Some of the largest primes and some of the smallest.
pub const ends: [Prime; width] = [
  268_435_399, 268_435_367, 268_435_361, 268_435_337, 134_217_757, 134_217_773, 134_217_779,
  134_217_781,
]

// Those of a number modulo each of the `ends`.
pub fn remainders(n: Int) -> Lanes {
  var out = lanes.zero
  for k, prime in ends { out[k] = u32(n.floor_mod(prime)) }
  out
}

pub type Entries = signs | sparse | bytes | extreme | huge | prime_multiples
pub type Shape = general | singular | triangular | two_blocks | long_column

// Nine rows reach into a third tile of the elimination.
pub type SmallSize = Int where 0 <= it <= 9

pub data Sample { size: SmallSize, entries: Entries, shape: Shape, seed: Int }

pub fn Sample.rows(self) -> Rows { draw(@size, @entries, @shape, @seed) }

pub fn draw(size: Size, entries: Entries, shape: Shape, seed: Int) -> Rows {
  var rng = random.new(seed), rows: Rows = []
  for i in 0..size {
    rows.push([])
    for j in 0..size {
      entry = draw_entry(entries, edit rng)
      rows[i].push(match shape {
        :triangular if i > j => number(0)
        :two_blocks if j < size / 2 <= i => number(0)
        :long_column if j == size / 2 => entry.shl(100)
        else => entry
      })
    }
  }

  if shape is :singular and size > 1 {
    copied = rng.below(size)
    rows[(copied + 1 + rng.below(size - 1)) % size] = rows[copied].map(n => n.mul_int(-3))
  }

  rows
}

// Five columns reach into a second panel.
pub type ColumnCount = Int where 0 <= it <= 5

pub data System { matrix: Sample, column_count: ColumnCount, entries: Entries }

pub fn System.side(self) -> Rows {
  draw_side(@matrix.size, @column_count, @entries, ~@matrix.seed)
}

pub fn draw_side(size: Size, column_count: Size, entries: Entries, seed: Int) -> Rows {
  var rng = random.new(seed)
  List.filled_by(size, _ => List.filled_by(column_count, _ => draw_entry(entries, edit rng)))
}

fn draw_entry(entries: Entries, edit rng: random.Rng) -> big.Integer {
  sign = 1 - 2 * rng.below(2)
  match entries {
    :signs => number(sign)
    :sparse => number(if rng.below(3) == 0 { sign } else { 0 })
    :bytes => number(sign * rng.below(256))
    :extreme =>
      number(if sign < 0 { Int.min_value() } else { Int.max_value() }).mul_int(rng.below(2))
    :huge => number(rng.below(1 << 60)).pow(rng.below(4)).mul_int(sign)
    :prime_multiples => {
      var entry = number(sign * rng.below(4))
      for prime in first_primes {
        if rng.below(4) == 0 { entry = entry.mul_int(prime) }
      }

      entry
    }
  }
}

// A quotient is hardest to guess from limbs that are nearly empty or full.
pub fn draw_natural(limbs: Size, edit rng: random.Rng) -> Natural {
  Natural.of_limbs(List.filled_by(limbs, _ => {
    u32([0, 1, base / 2, base - 1, rng.below(base), rng.below(base)][rng.below(6)])
  }))
}

// The first primes, one in each lane.
pub fn first_moduli() -> Moduli { Moduli.new(first_primes[..width]) }

// Checks each lane of the first moduli that was finished, and returns the others.
pub fn checked_lanes_set_aside(outcome: Outcome, expected: [big.Integer]) -> LaneSet {
  for k in 0..width {
    if not outcome.has_set_aside(k) {
      expect outcome.remainders.map(remainder => remainder[k])
        == expected.map(n => plain.remainder(n, first_primes[k]))
    }
  }

  outcome.set_aside
}
