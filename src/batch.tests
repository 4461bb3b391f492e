import ./pivots { Pivots }

const first_primes = primes.first(2 * width)

// An elimination that finishes only the smallest of its primes, and gives that prime as its answer.
fn finish_smallest(moduli: Moduli) -> Outcome {
  var remainder = lanes.zero, pivots = Pivots.new()
  for k, prime in moduli.primes {
    if prime == moduli.primes.min() { remainder[k] = u32(prime) }
  }

  _ = pivots.choose(0, 1, _ => lanes.nonzero_lanes(remainder))
  Outcome.new(moduli, pivots, [remainder])
}

test "every prime is finished, in its own lane, even if it takes a round for each" {
  primes = first_primes[..each(1..width + 1)]
  finished = finish_in_turn(primes, finish_smallest)
  expect finished.count_set_aside(primes) == primes.size - 1
  for k, prime in primes { expect finished.remainders[0][0][k] == prime }
}

test "the moduli that are set up ahead are those of their primes" {
  start = each(0, 1, width)
  of_batch = primes.first(start + each(1..width + 1))[start..]
  expect moduli_of(of_batch) == Moduli.new(of_batch)
}

test "the batches come back in order, with their counts added up" {
  finished = each(
    finish_in_turn(first_primes, finish_smallest),
    finish_on_all_cores(first_primes, finish_smallest),
  )

  expect finished.count_set_aside(first_primes) == 2 * (width - 1)
  expect finished.remainders.map(of_batch => Int(of_batch[0][0]))
    == [first_primes[0], first_primes[width]]
}

test "a lone prime that an attempt can't finish falls back, and several end the attempt" {
  stuck = each(1, 2)
  finished = attempt_on_all_cores(first_primes[..stuck + 1], moduli => {
    if moduli.primes.has(u64(first_primes[stuck])) { finish_smallest(moduli) } else { none }
  }, finish_smallest)

  expect (finished is none) == (stuck == 2)
  if finished is some(found) {
    expect found.remainders[0][0][..2] == first_primes[..2].map(prime => u32(prime))
  }
}

test "a prime that's set aside for any of the parts is counted once" {
  primes = first_primes[..width + 3]
  unlucky: List<List<Size>> = [[1, width], [], [1, 5]]
  parts = unlucky.map(positions => finish_in_turn(primes, moduli => {
    var pivots = Pivots.new(), pivot: Lanes = [1; width]
    for k, prime in moduli.primes { pivot[k] = u32(not positions.any(at => primes[at] == prime)) }
    _ = pivots.choose(0, 1, _ => lanes.nonzero_lanes(pivot))
    Outcome.new(moduli, pivots, [[7; width]])
  }))

  finished = combined(primes, parts, (_, of_parts) => of_parts.map(of_part => of_part[0]))
  expect finished.count_set_aside(primes) == 3
  expect finished.remainders == List.filled(2, List<Lanes>.filled(3, [7; width]))
}

test "a batch's only prime ends an attempt, since nothing shows that the prime is to blame" {
  primes = first_primes[..each(1, width + 1)]
  expect attempt_on_all_cores(primes, moduli => {
    if moduli.primes[0] == primes[primes.size - 1] { none } else { finish_smallest(moduli) }
  }, finish_smallest) is none
}
