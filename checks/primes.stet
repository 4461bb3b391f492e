// Checks a bound that's too close to half of a product of primes for their leading bits to tell
// which is larger. It once got a prime too many, and no shorter bound did.

import ../src/estimate { Estimate }
import ../src/primes

const count = 292_253

// The product of that many primes has these 60 bits, then a long run of zeros, then others.
const leading_bits = 726_732_936_729_063_845
const other_bits = 8_178_537

fn main() {
  for extra in 0..2 {
    bound = Estimate.exactly(leading_bits + extra).times(Estimate.power_of_two(other_bits - 1))
    taken = primes.enough_for(bound).primes.size
    if taken != count + extra {
      panic("{taken} primes were taken, and {count + extra} needed")
    }
  }
}
