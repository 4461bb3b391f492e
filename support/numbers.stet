// Ways to make and read an Integer that the tests, checks and benchmarks share. They all go through
// its text, so they use none of the package's arithmetic.

import big
import random
import ../src/integer { Integer }

pub fn parsed(digits: Str) -> Integer { Integer.parse(digits) else panic("these are all digits") }

pub fn to_integer(n: big.Integer) -> Integer { parsed(n.decimal()) }

pub fn to_integers(rows: List<List<big.Integer>>) -> List<List<Integer>> {
  rows.map(row => row.map(to_integer))
}

pub fn from_integer(n: Integer) -> big.Integer {
  text = n.text()
  big.Integer.parse_decimal(text, text.size) else panic("std didn't read {text}")
}

pub fn from_integers(rows: List<List<Integer>>) -> List<List<big.Integer>> {
  rows.map(row => row.map(from_integer))
}

// It has either sign, and its first digits may be zeros.
pub fn random_integer(digits: Size, edit rng: random.Rng) -> Integer {
  var text = if rng.below(2) == 0 { "-" } else { "+" }
  for _ in 0..digits { text.add_int(rng.below(10)) }
  parsed(text)
}

// This is never negative.
pub inline fn remainder(n: Integer, prime: Int) -> Int {
  var total = 0
  for digit in n.text().trim_prefix("-").bytes { total = (total * 10 + (digit - '0')) % prime }
  if n.is_negative { (prime - total) % prime } else { total }
}
