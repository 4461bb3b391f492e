// Why digits that are read a limb at a time make the number that they spell.

part of integer

proof fn digits_of_parts(digits: [u8], low: Int) {
  require 0 <= low <= digits.size
  decreases low

  spec at = digits.size - low
  claim value_of_digits(digits, 10)
    == value_of_digits(digits[..at], 10) * 10.power(low) + value_of_digits(digits[at..], 10)

  if low > 0 { digits_of_parts(digits[..digits.size - 1], low - 1) }
}

proof fn place_is_power(at: Int) {
  require at >= 0
  decreases at
  claim natural.place(at) == 10.power(at * limb_digits)

  if at == 0 { return }
  place_is_power(at - 1)
}

proof fn digits_are_short(digits: [u8]) {
  decreases digits.size
  claim if are_digits(digits) { value_of_digits(digits, 10) < 10.power(digits.size) }

  if digits.size > 0 { digits_are_short(digits[..digits.size - 1]) }
}
