// Checks the choice of primes for bounds that are too large for a test.

import ../src/estimate { Estimate }
import ../src/primes

// The product of the first `count` primes has these 60 leading bits, and then this many others.
type Product { count: Size, leading_bits: Int, other_bits: Size }

// Returns how many primes are taken for a bound just under half of the product, or just over it.
fn taken_for(product: Product, is_over: Bool) -> Size? {
  bound = Estimate.exactly(product.leading_bits + Int(is_over))
    .times(Estimate.power_of_two(product.other_bits - 1))
  chosen = primes.enough_for(bound) catch primes.OutOfPrimes(_) { return none }
  chosen.primes.size
}

// A long run of zeros follows these bits, so estimates can't tell which side of it the bound is on.
fn check_close_call() {
  product = Product { count: 292_253, leading_bits: 726_732_936_729_063_845, other_bits: 8_178_537 }
  if taken_for(product, false) != product.count or taken_for(product, true) != product.count + 1 {
    panic("the wrong number of primes was taken for a close call")
  }
}

// These figures are for all the primes from 2^27 to 2^28, and come from a separate sieve. Those
// that are taken are proved to be different primes, so the count shows that none is ever skipped.
fn check_last_prime() {
  all = Product {
    count: 7_027_290,
    leading_bits: 1_010_470_148_251_304_087,
    other_bits: 193_632_304,
  }

  if taken_for(all, false) != all.count { panic("the largest bound didn't get all the primes") }
  if taken_for(all, true) is not none { panic("a bound that's too large wasn't refused") }
}

fn main() {
  check_close_call()
  check_last_prime()
}
