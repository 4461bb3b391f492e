// The package's big integers, which are a matrix's entries and its answers.

part proofs/integer

import ./natural { Limb, Natural, base, limb_digits }

// A whole number of any size. Zero isn't negative, so `==` compares values. A number of one limb is
// kept in `capped`, and takes no allocation. For any other, `capped` is the base with its sign.
pub type Integer {
  pub readonly is_negative: Bool,
  internal readonly capped: Capped,
  internal readonly long: Box<Natural>?,
}
  claim @is_negative == (@capped < 0)
  claim (@long is none) == (-base < @capped < base)
  claim if @long is some(long) { long.limbs.size > 1 }

type Capped = i32 where -base <= it <= base

pub Integer is Equal

pub spec fn Integer.value(self) -> Int {
  long = @long else return @capped
  if @is_negative { -long.value.value() } else { long.value.value() }
}

pub inline fn Integer.of(n: Int) -> Integer {
  claim result.value() == n

  if -base < n < base {
    return Integer { is_negative: n < 0, capped: i32(n), long: none }
  }

  with_sign(n < 0, Natural.of(u64(i128(n).abs())))
}

pub inline fn with_sign(is_negative: Bool, take magnitude: Natural) -> Integer {
  claim result.value()
    == if is_negative { -(old magnitude).value() } else { (old magnitude).value() }

  sign = 1 - 2 * i32(is_negative)
  match magnitude.limbs {
    [] => Integer { is_negative: false, capped: 0, long: none }
    [limb] => Integer { is_negative, capped: sign * i32(limb), long: none }
    else => Integer { is_negative, capped: sign * base, long: Box.of(magnitude) }
  }
}

internal fn Integer.magnitude(self) -> Natural {
  claim result.value() == @value().abs()

  if @long is some(long) { long.value } else { Natural.of(u64(@capped.abs())) }
}

// Those of the magnitude.
internal spec fn Integer.limbs(self) -> [Limb] {
  claim @value() == if @is_negative { -natural.value_of(result) } else { natural.value_of(result) }

  if @long is some(long) { long.limbs } else if @capped == 0 { [] } else { [u32(@capped.abs())] }
}

internal inline fn Integer.limb_count(self) -> Size {
  claim result == @limbs().size

  if @long is some(long) { long.limbs.size } else { Int(@capped != 0) }
}

// Those above the last are 0.
internal inline fn Integer.limb(self, at: Size) -> Limb {
  claim result == (@limbs().get(at) else 0)

  if at >= @limb_count() { return 0 }
  if @long is some(long) { long.limbs[at] } else { u32(@capped.abs()) }
}

// Reads decimal digits, which may follow a `+` or a `-`. Returns none for any other text.
pub fn Integer.parse(text: Str) -> Integer? {
  spec unsigned = if text.size > 0 and text.bytes[0] is '+' | '-' {
    text.bytes[1..]
  } else {
    text.bytes
  }

  claim (result is not none) == (unsigned.size > 0 and are_digits(unsigned))
  claim if result is some(n) {
    n.value() == value_of_digits(unsigned, 10) * if text.bytes[0] == '-' { -1 } else { 1 }
  }

  is_negative = text.starts_with("-")
  digits = if is_negative or text.starts_with("+") { text.bytes[1..] } else { text.bytes }
  if digits.is_empty() { return none }

  var limbs = List<Limb>.filled(digits.size.ceil_div(limb_digits), 0)
  for at, edit limb in limbs {
    spec done = digits[max(digits.size - at * limb_digits, 0)..]

    invariant are_digits(done) and natural.value_of(limbs[..at]) == value_of_digits(done, 10)

    end = digits.size - at * limb_digits
    proof digits_are_short(digits[max(end - limb_digits, 0)..end])
    proof digits_of_parts(digits[max(end - limb_digits, 0)..], at * limb_digits)
    proof place_is_power(at)
    limb = u32(try digits[max(end - limb_digits, 0)..end].parse_digits(10))
  }

  with_sign(is_negative, Natural.of_limbs(limbs))
}

spec fn are_digits(bytes: [u8]) -> Bool {
  every byte in bytes { '0' <= byte <= '9' }
}

// Returns none if the number doesn't fit in an Int.
pub fn Integer.to_int(self) -> Int? {
  claim (result is not none) == (Int.min_value() <= @value() <= Int.max_value())
  claim if result is some(n) { n == @value() }

  if @limb_count() > 3 { return none }

  magnitude = (i128(@limb(2)) * base + @limb(1)) * base + @limb(0)
  Int.of(if @is_negative { -magnitude } else { magnitude })
}

pub Integer is Shown {
  fn text(self) -> Text {
    long = @long else return "{@capped}"
    top = long.limbs.size - 1
    leading = digits_of(long.limbs[top])
    zeros = leading.trailing_zeros() / 8

    // Without a sign, the first digit goes over the minus. The next limb covers what's left over.
    start = Int(@is_negative) + limb_digits - zeros
    var bytes = List<u8>.filled(start + top * limb_digits, '-')
    bytes.store_le64(Int(@is_negative), (leading | ascii_zeros) >> (8 * zeros))
    for at in 0..top {
      bytes.store_le64(start + at * limb_digits, digits_of(long.limbs[top - 1 - at]) | ascii_zeros)
    }

    bytes.into_text() else panic("digits are text")
  }
}

const ascii_zeros: u64 = 0x3030_3030_3030_3030

// Returns a limb's digits in the bytes of a word, with the first in the lowest byte. Each step
// splits all the groups at once, and divides by multiplying.
inline fn digits_of(limb: Limb) -> u64 {
  fours = u64(limb / 10_000) | (u64(limb % 10_000) << 32)
  hundreds = ((fours *% 10_486) >> 20) & 0x0000_007f_0000_007f
  twos = hundreds | ((fours -% 100 *% hundreds) <<% 16)
  tens = ((twos *% 103) >> 10) & 0x000f_000f_000f_000f
  tens | ((twos -% 10 *% tens) <<% 8)
}
