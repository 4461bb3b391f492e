import ./samples { first_primes }

// An elimination that finishes only the smallest of its primes, and gives that prime as its answer.
fn finish_smallest(moduli: Moduli) -> Outcome {
  var remainder = lanes.zero, set_aside: lanes.LaneSet = 0
  for k, prime in moduli.primes {
    if prime == moduli.primes.min() { remainder[k] = u32(prime) } else { set_aside |= u8(1) << k }
  }

  Outcome { remainders: [remainder], set_aside }
}

test "every prime is finished, in its own lane, even if it takes a round for each" {
  primes = first_primes[..each(1..width + 1)]
  finished = finish(primes, finish_smallest)
  expect finished.set_aside == primes.size - 1
  for k, prime in primes { expect finished.remainders[0][k] == prime }
}
