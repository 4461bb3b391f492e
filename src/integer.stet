// The package's big integers, which are a matrix's entries and its answers.

import ./natural { Natural }

// The most decimal digits that fit in a limb.
const group_digits = 16
const group_base = 10_000_000_000_000_000

// A whole number of any size. Zero isn't negative, so `==` compares values.
pub type Integer { pub readonly is_negative: Bool, internal readonly magnitude: Natural }

pub Integer is Equal

pub spec fn Integer.value(self) -> Int {
  if @is_negative { -@magnitude.value() } else { @magnitude.value() }
}

pub fn Integer.of(n: Int) -> Integer {
  claim result.value() == n

  Integer { is_negative: n < 0, magnitude: Natural.of(u64(i128(n).abs())) }
}

pub fn with_sign(is_negative: Bool, take magnitude: Natural) -> Integer {
  claim result.value()
    == if is_negative { -(old magnitude).value() } else { (old magnitude).value() }

  Integer { is_negative: is_negative and not magnitude.is_zero(), magnitude }
}

// Reads decimal digits, which may follow a `+` or a `-`. Returns none for any other text.
pub fn Integer.parse(text: Str) -> Integer? {
  is_negative = text.starts_with("-")
  digits = if is_negative or text.starts_with("+") { text.bytes[1..] } else { text.bytes }
  if digits.is_empty() { return none }

  var magnitude = Natural.of(0)
  for group in digits.chunks(group_digits) {
    magnitude.multiply_add(Int(10).pow(group.size), Int(try group.parse_digits(10)))
  }

  with_sign(is_negative, magnitude)
}

// Returns none if the number doesn't fit in an Int.
pub fn Integer.to_int(self) -> Int? {
  magnitude: i128 = match @magnitude.limbs {
    [] => 0
    [low] => low
    [low, high] => i128(high) * natural.base + low
    else => return none
  }

  Int.of(if @is_negative { -magnitude } else { magnitude })
}

pub Integer is Shown {
  fn text(self) -> Text {
    var rest = copy @magnitude, groups = List<Int>()
    while not rest.is_zero() { groups.push(rest.divide(group_base)) }

    leading = groups.pop() else return "0"
    var text = if @is_negative { "-{leading}" } else { "{leading}" }
    for group in reverse groups { text.add(group.zero_pad(group_digits)) }
    text
  }
}
