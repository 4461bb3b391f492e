import big
import ./natural
import ./plain { number }
import ./samples
import ../support/numbers { to_integer }

// The number goes in several positions of a bundle, beside shorter ones.
fn expect_right_residue(n: big.Integer) {
  (moduli, at) = (samples.first_moduli(), each(0, 6, 15))
  var bundle: Bundle = [], residues = List<lanes.Lanes>()
  for other in 0..vector_size {
    packed.put(edit bundle, other, to_integer(if other == at { n } else { number(other) }))
  }

  reducer = Reducer.new(moduli, packed.decimal_radix, bundle.size)
  reducer.reduce(bundle, (_, strip) => residues.extend(strip))
  expect moduli.decode(residues[at])[..]
    == moduli.primes.map(prime => plain.remainder(n, Int(prime)))
  expect moduli.decode(residues[1]) == [1; width]
}

test "a residue is the plain remainder" (n: Int, exponent: u8) {
  expect_right_residue(number(n).pow(each(1, exponent % 8)))
}

test "numbers whose limbs are all full don't overflow a sum" {
  limbs = each(0, 1, 2, run, run + 1, stretch - 1, stretch, stretch + 1, 1200)
  expect_right_residue(number(natural.base).pow(limbs).sub_int(1).mul_int(each(1, -1)))
}

test "digits that all push one lane's sum the same way don't overflow it" {
  (moduli, sign) = (samples.first_moduli(), each(1, -1))
  var reducer = Reducer.new(moduli, packed.decimal_radix, stretch)
  largest = i32(1 << (digit_bits - 1))
  reducer.weights.fill([halves.pack(largest, largest); vector_size])
  digit = i32(sign * largest_digit)

  // Each weight is now 2^13 + 2^27, and the sum is divided by 2^32, which `encode` undoes.
  var first = lanes.zero
  reducer.reduce(List.filled(stretch, [halves.pack(digit, digit); vector_size]), (_, strip) => {
    first = moduli.multiply(strip[0], moduli.radix)
  })

  sum = number(2 * stretch * sign * largest_digit * ((1 << 13) + (1 << 27)))
  expect first[..] == moduli.primes.map(prime => plain.remainder(sum, Int(prime)))
}

test "a right-hand side is packed in tiles, though it isn't square" {
  (size, column_count) = each((5, 1), (2, 9))
  rows = samples.draw_side(size, column_count, :huge, 1)
  (side, moduli) = (Packed.of_side(plain.to_side(rows)), samples.first_moduli())
  reducer = Reducer.for_matrix(side, moduli)
  for i, row in rows {
    for j, n in row {
      var strips = List<Strip>()
      reducer.reduce(side.bundles[i / tile][j / tile], (_, strip) => strips.push(strip))
      expect moduli.decode(strips[i % tile][j % tile])[..]
        == moduli.primes.map(prime => plain.remainder(n, Int(prime)))
    }
  }
}
