// Divides big integers, so that a factor that they share can be found and taken out.

import ./natural { Limb, Natural, base, value_of }

pub data Division { quotient: Natural, remainder: Natural }

pub spec fn Division.is_of(self, n: Int, divisor: Int) -> Bool {
  n == @quotient.value() * divisor + @remainder.value() and @remainder.value() < divisor
}

// Long division, a limb of the quotient at a time.
pub fn divide(n: Natural, divisor: Natural) -> Division {
  require not divisor.is_zero()
  claim result.is_of(n.value(), divisor.value())

  if divisor.limbs is [limb] { return divide_by_limb(n, limb) }

  size = max(n.limbs.size - divisor.limbs.size + 1, 0)
  var limbs = List<Limb>.filled(size, 0), remainder = Natural.of_limbs(copy n.limbs[size..])
  proof natural.shorter_is_less(remainder.limbs, divisor.limbs)
  for at in reverse 0..size {
    invariant limbs.size == size and remainder.value() < divisor.value()
    invariant value_of(n.limbs[at..]) == value_of(limbs[at..]) * divisor.value() + remainder.value()

    proof natural.lowest_limb([n.limbs[at]] + remainder.limbs)
    remainder = Natural.of_limbs([n.limbs[at]] + remainder.limbs)
    limbs[at] = take_multiples(edit remainder, divisor)
    proof natural.lowest_limb(limbs[at..])
  }

  Division { quotient: Natural.of_limbs(limbs), remainder }
}

// A divisor that's expected to go exactly into many numbers. Two products then find and check each
// quotient, which is far quicker than long division.
pub type Divisor { pub readonly value: Natural, reciprocal: Reciprocal? }
  claim @value.value() > 0

// Just over `base^places` divided by the divisor.
type Reciprocal { value: Natural, places: Size }

// The reciprocal takes one long division, so fewer numbers don't repay it.
const least_numbers = 8

// It's for this many numbers, of up to `longest` limbs.
pub fn Divisor.new(take value: Natural, count: Size, longest: Size) -> Divisor {
  require not value.is_zero()
  claim result.value == old value

  if count < least_numbers or value.limbs.size == 1 { return Divisor { value, reciprocal: none } }

  var power = List<Limb>.filled(longest + 1, 0)
  power[longest] = 1
  above = divide(Natural.of_limbs(power), value).quotient.plus(Natural.of(1))
  Divisor { value, reciprocal: Reciprocal { value: above, places: longest } }
}

pub fn Divisor.divide(self, n: Natural) -> Division {
  claim result.is_of(n.value(), @value.value())

  if @reciprocal is some(reciprocal) {
    scaled = n.times(reciprocal.value).limbs
    quotient = Natural.of_limbs(copy scaled[min(reciprocal.places, scaled.size)..])
    if quotient.times(@value) == n {
      return Division { quotient, remainder: Natural.of_limbs([]) }
    }
  }

  divide(n, @value)
}

fn divide_by_limb(n: Natural, divisor: Limb) -> Division {
  require divisor > 0
  claim result.is_of(n.value(), divisor)

  var limbs = List<Limb>.filled(n.limbs.size, 0), remainder: u64 = 0
  for at in reverse 0..limbs.size {
    invariant limbs.size == n.limbs.size and remainder < divisor
    invariant value_of(n.limbs[at..]) == value_of(limbs[at..]) * divisor + remainder

    total = remainder * base + n.limbs[at]
    limbs[at] = u32(total / divisor)
    remainder = total % divisor
    proof natural.lowest_limb(n.limbs[at..])
  }

  Division { quotient: Natural.of_limbs(limbs), remainder: Natural.of(remainder) }
}

// The leading limbs give a limb of the quotient to within 2^-22. Taking this off makes sure that
// the guess isn't too high, and it's still hardly ever too low.
const margin = 1.0 / 1024.0

// Takes the divisor from `n` as often as it goes, and returns how often that was.
fn take_multiples(edit n: Natural, divisor: Natural) -> Limb {
  claim (old n).value() == result * divisor.value() + n.value() and n.value() < divisor.value()

  lower = max(divisor.limbs.size - 3, 0)
  guess =
    (n.leading(lower) / divisor.leading(lower) - margin).to_int() else panic("a divisor isn't zero")

  var count = u32(guess)
  n = natural.difference_of_multiples(n, 1, divisor, count)
  while not n.is_less_than(divisor) {
    n = n.minus(divisor)
    count += 1
  }

  count
}
