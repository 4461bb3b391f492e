// The package's big integers, which are a matrix's entries and its answers.

import ./natural { Limb, Natural, base, limb_digits }

// A whole number of any size. Zero isn't negative, so `==` compares values. A magnitude of one limb
// is kept in `capped`, and takes no allocation. For any other, `capped` is the base.
pub type Integer {
  pub readonly is_negative: Bool,
  internal readonly capped: Capped,
  internal readonly long: Box<Natural>?,
}
  claim (@long is none) == (@capped < base)
  claim if @long is some(long) { long.limbs.size > 1 }

type Capped = u32 where it <= base

pub Integer is Equal

pub spec fn Integer.value(self) -> Int {
  magnitude = if @long is some(long) { long.value.value() } else { Int(@capped) }
  if @is_negative { -magnitude } else { magnitude }
}

pub inline fn Integer.of(n: Int) -> Integer {
  claim result.value() == n

  if -base < n < base {
    return Integer { is_negative: n < 0, capped: u32(n.abs()), long: none }
  }

  with_sign(n < 0, Natural.of(u64(i128(n).abs())))
}

pub fn with_sign(is_negative: Bool, take magnitude: Natural) -> Integer {
  claim result.value()
    == if is_negative { -(old magnitude).value() } else { (old magnitude).value() }

  match magnitude.limbs {
    [] => Integer { is_negative: false, capped: 0, long: none }
    [limb] => Integer { is_negative, capped: limb, long: none }
    else => Integer { is_negative, capped: base, long: Box.of(magnitude) }
  }
}

// The number of limbs in the magnitude.
internal inline fn Integer.limb_count(self) -> Size {
  if @long is some(long) { long.limbs.size } else { Int(@capped > 0) }
}

// Those above the last are 0.
internal inline fn Integer.limb(self, at: Size) -> Limb {
  if at >= @limb_count() { return 0 }
  if @long is some(long) { long.limbs[at] } else { @capped }
}

// The number itself if it has one limb, and otherwise the base with the number's sign.
internal inline fn Integer.signed_capped(self) -> Int { Int(@capped) * (1 - 2 * Int(@is_negative)) }

// Reads decimal digits, which may follow a `+` or a `-`. Returns none for any other text.
pub fn Integer.parse(text: Str) -> Integer? {
  is_negative = text.starts_with("-")
  digits = if is_negative or text.starts_with("+") { text.bytes[1..] } else { text.bytes }
  if digits.is_empty() { return none }

  var limbs = List<Limb>.filled(digits.size.ceil_div(limb_digits), 0)
  for at, edit limb in limbs {
    end = digits.size - at * limb_digits
    limb = u32(try digits[max(end - limb_digits, 0)..end].parse_digits(10))
  }

  with_sign(is_negative, Natural.of_limbs(limbs))
}

// Returns none if the number doesn't fit in an Int.
pub fn Integer.to_int(self) -> Int? {
  if @limb_count() > 3 { return none }

  magnitude = (i128(@limb(2)) * base + @limb(1)) * base + @limb(0)
  Int.of(if @is_negative { -magnitude } else { magnitude })
}

pub Integer is Shown {
  fn text(self) -> Text {
    long = @long else return "{@signed_capped()}"
    top = long.limbs.size - 1
    var text = ""
    text.reserve(1 + long.limbs.size * limb_digits)
    text.add_int(Int(long.limbs[top]) * (1 - 2 * Int(@is_negative)))
    for limb in reverse long.limbs[..top] { text.add_padded(limb, limb_digits) }
    text
  }
}
