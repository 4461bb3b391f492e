// Upper estimates of large numbers, for working out a bound. They keep only their leading bits, so
// each operation takes a few instructions however large the number is, and they always round up.

import ./natural { Natural, base, limb_bits }

const mantissa_bits = 60

type Mantissa = Int where 0 <= it <= 1 << mantissa_bits

// Stands for `mantissa * 2^exponent`. A number that fits in the mantissa is kept exactly.
pub type Estimate { mantissa: Mantissa, exponent: Size }

pub spec fn Estimate.value(self) -> Int {
  claim result >= 0

  @mantissa * (1 << @exponent)
}

pub fn Estimate.exactly(n: Mantissa) -> Estimate {
  claim result.value() == n

  Estimate { mantissa: n, exponent: 0 }
}

pub inline fn Estimate.of(n: Natural) -> Estimate {
  claim result.value() >= n.value()

  size = n.limbs.size
  if size <= 1 {
    return Estimate.exactly(if size == 0 { 0 } else { n.limbs[0] })
  }

  // The limbs below the top two are worth less than 1 more in those.
  leading = i128(n.limbs[size - 1]) * base + n.limbs[size - 2] + Int(size > 2)
  proof natural.top_two_limbs_bound(n.limbs)
  rounded_up(leading, (size - 2) * limb_bits)
}

pub inline fn Estimate.plus(self, other: Estimate) -> Estimate {
  claim result.value() >= @value() + other.value()

  (coarse, fine) = if @exponent >= other.exponent { (self, other) } else { (other, self) }

  // A longer shift would round any mantissa up to the same 0 or 1.
  shift = min(coarse.exponent - fine.exponent, mantissa_bits)
  aligned = (fine.mantissa + (1 << shift) - 1) >> shift
  proof rescaled(fine.mantissa, fine.exponent, aligned, shift)
  rounded_up(coarse.mantissa + aligned, coarse.exponent)
}

pub inline fn Estimate.times(self, other: Estimate) -> Estimate {
  claim result.value() >= @value() * other.value()

  rounded_up(i128(@mantissa) * other.mantissa, @exponent + other.exponent)
}

// Returns a whole number that's no less than the square root.
pub fn Estimate.square_root(self) -> Natural {
  claim result.value() * result.value() >= @value()

  square = if @exponent % 2 == 0 { @mantissa } else { 2 * @mantissa }
  below = square.isqrt()
  root = if below * below == square { below } else { below + 1 }
  Natural.of(u64(root)).shifted_left(@exponent / 2)
}

inline fn rounded_up(n: i128, exponent: Size) -> Estimate {
  require 0 <= n <= i128(1) << (2 * mantissa_bits)
  claim result.value() >= n * (1 << exponent)

  if n <= 1 << mantissa_bits { return Estimate { mantissa: Int(n), exponent } }
  shift = u64(n >> mantissa_bits).bit_width()
  mantissa = Int((n - 1) >> shift) + 1
  proof rescaled(n, exponent, mantissa, shift)
  Estimate { mantissa, exponent: exponent + shift }
}

proof fn rescaled(n: Int, exponent: Int, coarser: Int, shift: Int) {
  require exponent >= 0, shift >= 0, coarser * (1 << shift) >= n
  claim coarser * (1 << (exponent + shift)) >= n * (1 << exponent)

  shift_of_sum(exponent, shift)
}
