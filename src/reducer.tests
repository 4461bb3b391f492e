import big
import ./natural
import ./plain { number }
import ./samples

fn expect_right_residue(n: big.Integer) {
  (moduli, entry) = (samples.first_moduli(), plain.to_integer(n))
  residue = Reducer.new(moduli, entry.limb_count()).residue(entry)
  expect moduli.decode(residue)[..] == moduli.primes.map(prime => plain.remainder(n, Int(prime)))
}

test "a residue is the plain remainder" (n: Int, exponent: u8) {
  expect_right_residue(number(n).pow(each(1, exponent % 8)))
}

test "numbers whose limbs are all full don't overflow a sum" {
  limbs = each(0, 1, 2, 239, 240, 241, 1200)
  expect_right_residue(number(natural.base).pow(limbs).sub_int(1).mul_int(each(1, -1)))
}
