import big

fn reprinted(text: Str) -> Text? { Integer.parse(text).map(n => n.text()) }

test reprinted {
  "0"                                  => "0"
  "-0"                                 => "0"
  "+7"                                 => "7"
  "-000000000000000000042"             => "-42"
  "10000000000000000"                  => "10000000000000000"
  "-100000000000000000000000000000001" => "-100000000000000000000000000000001"
  ""                                   => none
  "-"                                  => none
  "--1"                                => none
  "-+1"                                => none
  " 1"                                 => none
  "1_000"                              => none
  "1.0"                                => none
  "1234567890123456+1"                 => none
  "1234567890123456-1"                 => none
  "١٢"                                 => none
}

test "an Int survives being converted, printed and read" (n: Int) {
  expect Integer.of(n).to_int() == n
  expect Integer.of(n).text() == "{n}"
  expect Integer.parse("{n}") == Integer.of(n)
}

test "only the numbers in an Int's range convert to one" {
  expect Integer.parse("9223372036854775807")?.to_int() == Int.max_value()
  expect Integer.parse("-9223372036854775808")?.to_int() == Int.min_value()

  text = each("9223372036854775808", "-9223372036854775809", "1" + "0".repeat(40))
  expect Integer.parse(text) is some(n) and n.to_int() is none
}

test "long numbers are read and printed as std does it" (is_negative: Bool, bytes: List<u8>) {
  plain = big.Integer.from_sign_and_magnitude(is_negative, big.Nat.from_bytes(bytes))
  n = Integer.parse(plain.decimal()) else panic("std's text wasn't read")
  expect n.text() == plain.decimal()
  expect n.is_negative == plain.negative
  for at, limb in n.magnitude.limbs {
    expect plain.magnitude.shr(56 * at).low_bits(56).to_u64() == u64(limb)
  }
}
