// Finishes every prime of a batch, however many of its lanes are set aside on the way.

import ./lanes { Lanes, Moduli, width }
import ./pivots { Outcome }
import ./primes { Prime }

// Lane k of each remainder is for the batch's prime k. `set_aside` counts the primes that hit a
// zero pivot.
pub data Finished { remainders: List<Lanes>, set_aside: Size }

// The lanes that are set aside start again in an elimination of their own, where they choose pivots
// that suit them. That may set some aside once more, but never all.
pub fn finish(primes: [Prime], eliminate: fn(Moduli) -> Outcome) -> Finished {
  require 1 <= primes.size <= width

  first = eliminate(Moduli.new(primes))
  var waiting = List.filled_by(primes.size, k => k).filter(k => first.has_set_aside(k))
  var remainders = first.remainders
  set_aside = waiting.size

  while not waiting.is_empty() {
    decreases waiting.size

    again = eliminate(Moduli.new(waiting.map(k => primes[k])))
    var still_waiting = List<Int>()
    for lane, k in waiting {
      if again.has_set_aside(lane) {
        still_waiting.push(k)
        continue
      }

      for i, edit remainder in remainders { remainder[k] = again.remainders[i][lane] }
    }

    if still_waiting.size >= waiting.size { panic("an elimination always finishes a lane") }
    waiting = still_waiting
  }

  Finished { remainders, set_aside }
}
