// Finishes every prime, a batch at a time, however many lanes are set aside on the way.

import parallel
import ./lanes { Lanes, Moduli, width }
import ./pivots { Outcome }
import ./primes { Prime, are_prime }

// Lane k of `remainders[batch][i]` has number i modulo that batch's prime k. `set_aside` counts the
// primes that hit a zero pivot.
pub data Finished { remainders: List<List<Lanes>>, set_aside: Size }

type Batch { remainders: List<Lanes>, set_aside: Size }

pub fn finish_on_all_cores<E>(
  primes: [Prime],
  eliminate: pure fn(Moduli) -> Outcome fails E,
) -> Finished fails E {
  proved require are_prime(primes)

  batches = parallel.filled_by(primes.size.ceil_div(width), at => {
    finish(primes.chunk_up_to(at, width), eliminate)
  })

  var finished = Finished { remainders: [], set_aside: 0 }
  for batch in take batches { finished.add(batch) }
  finished
}

type Unsuitable {}

// For an elimination that can't finish every matrix. If it can't finish a lone prime, which was
// probably set aside, `fallback` does. If it can't finish any of several, the matrix doesn't suit
// it, and this returns none without waiting for the other batches to find that out.
pub fn attempt_on_all_cores(
  primes: [Prime],
  eliminate: pure fn(Moduli) -> Outcome?,
  fallback: pure fn(Moduli) -> Outcome,
) -> Finished? {
  proved require are_prime(primes)

  finish_on_all_cores(primes, moduli => {
    if eliminate(moduli) is some(outcome) { return outcome }
    if moduli.primes[0] != moduli.primes[1] { fail Unsuitable {} }
    fallback(moduli)
  }) catch Unsuitable(_) {
    return none
  }
}

// This is for work that's over before another core could start.
pub fn finish_in_turn(primes: [Prime], eliminate: fn(Moduli) -> Outcome) -> Finished {
  proved require are_prime(primes)

  var finished = Finished { remainders: [], set_aside: 0 }
  for of_batch in primes.chunks(width) { finished.add(finish(of_batch, eliminate)) }
  finished
}

fn Finished.add(edit self, take batch: Batch) {
  @set_aside += batch.set_aside
  @remainders.push(batch.remainders)
}

// Small matrices need only the first two batches, whose moduli are set up when the package is
// built. Item k is for the batch that ends with prime k.
const first_moduli: List<Moduli> = List.filled_by(2 * width, k => moduli_up_to(k))

fn moduli_up_to(last: Size) -> Moduli { Moduli.new(primes.first(last + 1)[last / width * width..]) }

pub fn moduli_of(primes: [Prime]) -> Moduli {
  require 1 <= primes.size <= width
  proved require are_prime(primes)
  claim result.is_for(primes)

  find_moduli(first_moduli, primes) else Moduli.new(primes)
}

inline fn find_moduli(ready: [Moduli], primes: [Prime]) -> Moduli? {
  require 1 <= primes.size <= width
  claim if result is some(moduli) { moduli.is_for(primes) }

  for at in primes.size - 1..ready.size by width {
    moduli = ready[at]
    if every k in 0..width {
      moduli.primes[k] == primes[if k < primes.size { k } else { 0 }]
    } {
      return moduli
    }
  }

  none
}

// The lanes that are set aside start again in an elimination of their own, where they choose pivots
// that suit them. That may set some aside once more, but never all.
fn finish<E>(primes: [Prime], eliminate: fn(Moduli) -> Outcome fails E) -> Batch fails E {
  require 1 <= primes.size <= width
  proved require are_prime(primes)

  first = eliminate(moduli_of(primes))
  if first.set_aside == 0 { return Batch { remainders: first.remainders, set_aside: 0 } }

  var waiting = List.filled_by(primes.size, k => k).filter(k => first.has_set_aside(k))
  var remainders = first.remainders
  set_aside = waiting.size

  while not waiting.is_empty() {
    decreases waiting.size

    again = eliminate(Moduli.new(waiting.map(k => primes[k])))
    var still_waiting = List<Int>()
    for lane, k in waiting {
      if again.has_set_aside(lane) {
        still_waiting.push(k)
        continue
      }

      for i, edit remainder in remainders { remainder[k] = again.remainders[i][lane] }
    }

    if still_waiting.size >= waiting.size { panic("an elimination always finishes a lane") }
    waiting = still_waiting
  }

  Batch { remainders, set_aside }
}
