import big
import ./plain { number, remainder }
import ../support/numbers { to_integer }

fn reprinted(text: Str) -> Text? { Integer.parse(text).map(n => n.text()) }

test reprinted {
  "0"                                  => "0"
  "-0"                                 => "0"
  "+7"                                 => "7"
  "-000000000000000000042"             => "-42"
  "10000000000000000"                  => "10000000000000000"
  "-100000000000000000000000000000001" => "-100000000000000000000000000000001"
  ""                                   => none
  "-"                                  => none
  "--1"                                => none
  "-+1"                                => none
  " 1"                                 => none
  "1_000"                              => none
  "1.0"                                => none
  "1234567890123456+1"                 => none
  "1234567890123456-1"                 => none
  "١٢"                                 => none
}

test "an Int survives being converted, printed and read" (n: Int) {
  expect Integer.of(n).to_int() == n
  expect Integer.of(n).text() == "{n}"
  expect Integer.parse("{n}") == Integer.of(n)
}

test "only the numbers in an Int's range convert to one" {
  expect Integer.parse("9223372036854775807")?.to_int() == Int.max_value()
  expect Integer.parse("-9223372036854775808")?.to_int() == Int.min_value()

  text = each("9223372036854775808", "-9223372036854775809", "1" + "0".repeat(40))
  expect Integer.parse(text) is some(n) and n.to_int() is none
}

test "long numbers are read and printed as std does it" (is_negative: Bool, bytes: List<u8>) {
  exact = big.Integer.from_sign_and_magnitude(is_negative, big.Nat.from_bytes(bytes))
  n = to_integer(exact)
  expect n.text() == exact.decimal()
  expect n.is_negative == exact.negative
  for at in 0..=n.limb_count() {
    expect n.limb(at) == remainder(quotient(exact.abs(), number(base).pow(at)), base)
  }
}

fn quotient(n: big.Integer, divisor: big.Integer) -> big.Integer {
  n.div_rem_floor(divisor)?.quotient else panic("divided by zero")
}

test "a number is the same however it's made, on both sides of one limb" {
  n = each(base - 1, base, base + 1) * each(1, -1)
  expect Integer.parse("{n}") == Integer.of(n)
  expect Integer.of(n).text() == "{n}" and Integer.of(n).to_int() == n
}

test "each group of four digits is printed right, in both places of a limb" {
  for n in 0..10_000 {
    expect (digits_of(u32(n * 10_001)) | ascii_zeros).le_bytes()[..]
      == n.zero_pad(4).repeat(2).bytes
  }
}
