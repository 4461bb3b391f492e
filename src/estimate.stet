// Estimates of large numbers, which keep only their leading bits. So each operation takes a few
// instructions, however large the number is. An Estimate always rounds up, and serves for a bound.
// A Bracket rounds both ways, and serves for the product of primes that has to exceed that.

import ./integer { Integer }
import ./natural { Natural, base, place, value_of }

const mantissa_bits = 60

type Mantissa = Int where 0 <= it <= 1 << mantissa_bits

// Stands for `mantissa * 2^exponent`. A number that fits in the mantissa is kept exactly.
pub type Estimate { pub readonly mantissa: Mantissa, pub readonly exponent: Size }

pub spec fn Estimate.value(self) -> Int {
  claim result >= 0

  @mantissa * (1 << @exponent)
}

pub fn Estimate.exactly(n: Mantissa) -> Estimate {
  claim result.value() == n

  Estimate { mantissa: n, exponent: 0 }
}

// Returns an estimate of the number's magnitude.
pub inline fn Estimate.of(n: Integer) -> Estimate {
  claim result.value() >= n.value().abs()

  if n.long is some(long) { of_long(long.value) } else { Estimate.exactly(n.capped.abs()) }
}

fn of_long(n: Natural) -> Estimate {
  claim result.value() >= n.value()

  // The limbs below the top four are worth less than 1 more in those.
  lower = max(n.limbs.size - 4, 0)
  var leading: i128 = 0
  for at in reverse lower..n.limbs.size {
    invariant n.value() == leading * place(at) + value_of(n.limbs[..at])

    leading = leading * base + n.limbs[at]
  }

  rounded_up(leading + Int(lower > 0), 0).times(power_of_base(lower))
}

fn power_of_base(exponent: Size) -> Estimate {
  decreases exponent
  claim result.value() >= place(exponent)

  if exponent == 0 { return Estimate.exactly(1) }
  root = power_of_base(exponent / 2)
  proof natural.place_of_sum(exponent / 2, exponent / 2)
  square = root.times(root)
  if exponent % 2 == 0 { square } else { square.times(Estimate.exactly(base)) }
}

pub inline fn Estimate.plus(self, other: Estimate) -> Estimate {
  claim result.value() >= @value() + other.value()

  (coarse, fine) = if @exponent >= other.exponent { (self, other) } else { (other, self) }

  // A longer shift would round any mantissa up to the same 0 or 1.
  shift = min(coarse.exponent - fine.exponent, mantissa_bits)
  aligned = (fine.mantissa + (1 << shift) - 1) >> shift
  proof rescaled(fine.mantissa, fine.exponent, aligned, shift)
  rounded_up(coarse.mantissa + aligned, coarse.exponent)
}

pub inline fn Estimate.times(self, other: Estimate) -> Estimate {
  claim result.value() >= @value() * other.value()

  rounded_up(i128(@mantissa) * other.mantissa, @exponent + other.exponent)
}

// Returns a whole number that's no less than the square root.
pub fn Estimate.square_root(self) -> Estimate {
  claim result.value() * result.value() >= @value()

  square = if @exponent % 2 == 0 { @mantissa } else { 2 * @mantissa }
  below = square.isqrt()
  root = if below * below == square { below } else { below + 1 }
  Estimate { mantissa: root, exponent: @exponent / 2 }
}

pub fn Estimate.doubled(self) -> Estimate {
  claim result.value() == 2 * @value()

  Estimate { mantissa: @mantissa, exponent: @exponent + 1 }
}

pub fn Estimate.is_less_than(self, other: Estimate) -> Bool {
  claim result == (@value() < other.value())

  is_less(@mantissa, @exponent, other.mantissa, other.exponent)
}

pub fn Estimate.power_of_two(exponent: Size) -> Estimate {
  claim result.value() == 1 << exponent

  Estimate { mantissa: 1, exponent }
}

// This takes as long as multiplying numbers of that size.
pub fn Estimate.to_natural(self) -> Natural {
  claim result.value() == @value()

  Natural.of(u64(@mantissa)).times(Natural.power_of_two(@exponent))
}

// So many bits are kept that the product of all the primes is known to 1 part in 2^70.
const long_mantissa_bits = 96

type LongMantissa = i128 where 0 <= it < i128(1) << long_mantissa_bits

// Stands for some number from `low * 2^exponent` to `high * 2^exponent`.
pub type Bracket { low: LongMantissa, high: LongMantissa, exponent: Size } where low <= high

pub spec fn Bracket.least(self) -> Int { @low * (1 << @exponent) }
pub spec fn Bracket.most(self) -> Int { @high * (1 << @exponent) }

pub fn Bracket.one() -> Bracket {
  claim result.least() == 1 and result.most() == 1

  Bracket { low: 1, high: 1, exponent: 0 }
}

pub inline fn Bracket.times(self, factor: Int) -> Bracket {
  require 0 <= factor < 1 << 30
  claim result.least() <= @least() * factor and @most() * factor <= result.most()

  (low, high) = (@low * factor, @high * factor)
  shift = u64(high >> (long_mantissa_bits - 1)).bit_width()
  proof shift_of_sum(@exponent, shift)
  proof rescaled(high, @exponent, ((high - 1) >> shift) + 1, shift)
  Bracket { low: low >> shift, high: ((high - 1) >> shift) + 1, exponent: @exponent + shift }
}

// Returns none if that depends on which number it stands for.
pub inline fn Bracket.exceeds(self, other: Estimate) -> Bool? {
  claim (result == true) == (@least() > other.value())
  claim if result == false { @most() <= other.value() }
  claim if result is none { @most() > other.value() }

  if not is_less(other.mantissa, other.exponent, @high, @exponent) { return false }
  if is_less(other.mantissa, other.exponent, @low, @exponent) { true } else { none }
}

inline fn is_less(a: LongMantissa, a_exponent: Size, b: LongMantissa, b_exponent: Size) -> Bool {
  claim result == (a * (1 << a_exponent) < b * (1 << b_exponent))

  // A longer shift would take any mantissa to the same 0.
  shift = min((a_exponent - b_exponent).abs(), long_mantissa_bits)
  if a_exponent >= b_exponent {
    proof compares_after_shift(a, a_exponent, b - 1, b_exponent, shift)
    b > 0 and a <= (b - 1) >> shift
  } else {
    proof compares_after_shift(b, b_exponent, a, a_exponent, shift)
    a >> shift < b
  }
}

inline fn rounded_up(n: i128, exponent: Size) -> Estimate {
  require 0 <= n <= i128(1) << (2 * mantissa_bits)
  claim result.value() >= n * (1 << exponent)

  if n <= 1 << mantissa_bits { return Estimate { mantissa: Int(n), exponent } }
  shift = u64(n >> mantissa_bits).bit_width()
  mantissa = Int((n - 1) >> shift) + 1
  proof rescaled(n, exponent, mantissa, shift)
  Estimate { mantissa, exponent: exponent + shift }
}

proof fn rescaled(n: Int, exponent: Int, coarser: Int, shift: Int) {
  require exponent >= 0, shift >= 0, coarser * (1 << shift) >= n
  claim coarser * (1 << (exponent + shift)) >= n * (1 << exponent)
}

proof fn compares_after_shift(coarse: Int, larger: Int, fine: Int, smaller: Int, shift: Int) {
  require coarse >= 0, -1 <= fine < 1 << long_mantissa_bits, 0 <= smaller <= larger
  require shift == min(larger - smaller, long_mantissa_bits)
  claim (coarse * (1 << larger) <= fine * (1 << smaller)) == (fine >= 0 and coarse <= fine >> shift)
  claim (coarse * (1 << larger) < (fine + 1) * (1 << smaller))
    == (fine >= 0 and coarse <= fine >> shift)

  shift_of_sum(smaller, larger - smaller)
  shift_of_sum(shift, larger - smaller - shift)
  spec scaled = coarse * (1 << (larger - smaller))
  prove (coarse * (1 << shift) <= fine) == (fine >= 0 and coarse <= fine >> shift)
  prove (scaled <= fine) == (coarse * (1 << shift) <= fine)
}
