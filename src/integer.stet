// The package's big integers, which are a matrix's entries and its answers.

import ./natural { Limb, Natural, base, limb_digits }

// A whole number of any size. Zero isn't negative, so `==` compares values.
pub type Integer { pub readonly is_negative: Bool, internal readonly magnitude: Natural }

pub Integer is Equal

pub spec fn Integer.value(self) -> Int {
  if @is_negative { -@magnitude.value() } else { @magnitude.value() }
}

pub fn Integer.of(n: Int) -> Integer {
  claim result.value() == n

  Integer { is_negative: n < 0, magnitude: Natural.of(u64(i128(n).abs())) }
}

pub fn with_sign(is_negative: Bool, take magnitude: Natural) -> Integer {
  claim result.value()
    == if is_negative { -(old magnitude).value() } else { (old magnitude).value() }

  Integer { is_negative: is_negative and not magnitude.is_zero(), magnitude }
}

// Reads decimal digits, which may follow a `+` or a `-`. Returns none for any other text.
pub fn Integer.parse(text: Str) -> Integer? {
  is_negative = text.starts_with("-")
  digits = if is_negative or text.starts_with("+") { text.bytes[1..] } else { text.bytes }
  if digits.is_empty() { return none }

  var limbs = List<Limb>.filled(digits.size.ceil_div(limb_digits), 0)
  for at, edit limb in limbs {
    end = digits.size - at * limb_digits
    limb = u32(try digits[max(end - limb_digits, 0)..end].parse_digits(10))
  }

  with_sign(is_negative, Natural.of_limbs(limbs))
}

// Returns none if the number doesn't fit in an Int.
pub fn Integer.to_int(self) -> Int? {
  if @magnitude.limbs.size > 3 { return none }

  var magnitude: i128 = 0
  for limb in reverse @magnitude.limbs { magnitude = magnitude * base + limb }
  Int.of(if @is_negative { -magnitude } else { magnitude })
}

pub Integer is Shown {
  fn text(self) -> Text {
    limbs = @magnitude.limbs
    leading = limbs.last() else return "0"
    var text = if @is_negative { "-{leading}" } else { "{leading}" }
    for limb in reverse limbs[..limbs.size - 1] { text.add_padded(limb, limb_digits) }
    text
  }
}
