// Finishes every prime, a batch at a time, however many lanes are set aside on the way.

import parallel
import ./lanes { Lane, LaneSet, Lanes, Moduli, has_lane, width }
import ./matrix { Matrix }
import ./meaning
import ./modular { congruent }
import ./pivots { Outcome, Pivots }
import ./primes { Prime, are_prime }
import ./small

// Lane k of `remainders[batch][i]` has number i modulo that batch's prime k.
pub data Finished {
  remainders: List<List<Lanes>> = [],
  // The lanes that hit a zero pivot, for each batch up to the last that has any.
  set_aside: List<LaneSet> = [],
  // Where each prime was finished.
  sources: ProofOnly<List<Source>> = proof_only([]),
}

// A lane of an elimination that was run, and whether its prime was set aside on its first try.
pub spec data Source { outcome: Outcome, lane: Lane, was_set_aside: Bool }

// Whether the lane worked on this prime to the end, and its remainders are those in lane k.
pub spec fn Source.gave(self, prime: Int, remainders: [Lanes], k: Int) -> Bool {
  @outcome.moduli.primes[@lane] == prime
    and not has_lane(@outcome.set_aside, @lane)
    and remainders.size == @outcome.remainders.size
    and 0 <= k < width
    and every i in 0..remainders.size { remainders[i][k] == @outcome.remainders[i][@lane] }
}

// Every prime has its own remainders in its own place, and is marked if it was set aside.
pub spec fn Finished.covers(self, primes: [Prime]) -> Bool {
  @sources.size == primes.size
    and @remainders.size == primes.size.ceil_div(width)
    and @set_aside.size <= @remainders.size
    and every at in 0..primes.size {
      @sources[at].gave(primes[at], @remainders[at / width], at % width)
        and @sources[at].was_set_aside == has_lane(@set_aside.get(at / width) else 0, at % width)
    }
}

// Whether each lane that finished a prime found the remainders of these numbers.
pub spec fn are_right(sources: [Source], numbers: [Int]) -> Bool {
  every source in sources { source.outcome.is_right_in(source.lane, numbers) }
}

// Counts each prime that hit a zero pivot once. The last batch's spare lanes don't count.
pub fn Finished.count_set_aside(self, primes: [Prime]) -> Size {
  proved require @covers(primes)
  claim result == @sources.count(source => source.was_set_aside)

  var count: Size = 0
  for at in 0..primes.size {
    invariant count == @sources[..at].count(source => source.was_set_aside)

    of_batch = @set_aside.get(at / width) else 0
    count += Int((of_batch >> (at % width)) & 1)
  }

  count
}

// Whether the first number is zero modulo each prime. The last batch's spare lanes mean nothing.
pub fn Finished.is_zero(self, primes: [Prime]) -> Bool {
  every at in 0..primes.size {
    Int(@remainders[at / width][0][at % width]) % primes[at] == 0
  }
}

pub proof fn zero_means_divisible(finished: Finished, primes: [Prime], matrix: Matrix) {
  spec n = meaning.determinant(matrix)

  require finished.covers(primes), primes.size <= Size.max_items()

  claim if are_right(finished.sources, [n]) {
    finished.is_zero(primes) == every prime in primes { congruent(0, n, prime) }
  }
}

pub fn finish_on_all_cores<E>(
  primes: [Prime],
  eliminate: pure fn(Moduli) -> Outcome fails E,
) -> Finished fails E {
  proved require are_prime(primes)
  claim if succeeds { result.covers(primes) }

  joined(
    proof_only(primes),
    parallel.filled_by(primes.size.ceil_div(width), at => {
      finish(primes.chunk_up_to(at, width), eliminate)
    }),
  )
}

fn joined(primes: ProofOnly<List<Prime>>, take batches: List<Batch>) -> Finished {
  proved require batches.size == primes.size.ceil_div(width)
  proved require every at in 0..batches.size {
    batches[at].has_finished(primes[at * width..min((at + 1) * width, primes.size)])
  }

  claim result.covers(primes)
  claim every b in 0..(old batches).size {
    (result.set_aside.get(b) else 0) == (old batches)[b].set_aside
  }

  var finished = Finished {}
  for at, batch in take batches {
    invariant finished.covers(primes[..min(at * width, primes.size)])

    finished.add(batch, primes, proof_only(at))
  }

  finished
}

// For an answer that `combine` finds from those of some parts, given their remainders for a batch.
// A prime counts as set aside if it was for any part.
pub fn combined(
  primes: [Prime],
  parts: [Finished],
  combine: pure fn(Moduli, [List<Lanes>]) -> List<Lanes>,
) -> Finished {
  proved require are_prime(primes), every part in parts { part.covers(primes) }
  claim result.covers(primes)
  claim every at in 0..primes.size {
    result.sources[at].was_set_aside == parts.any(part => part.sources[at].was_set_aside)
  }

  batches = parallel.filled_by(primes.size.ceil_div(width), at => {
    of_batch = primes.chunk_up_to(at, width)
    moduli = moduli_of(of_batch)
    remainders = combine(moduli, parts.map(part => part.remainders[at]))
    outcome = Outcome.new(moduli, Pivots.new(), remainders)
    Batch.new(of_batch, outcome, earlier: set_aside_in_any(parts, at))
  })

  prove every b in 0..batches.size { is_union(batches[b].set_aside, parts, b) }
  whole = joined(proof_only(primes), batches)
  prove every at in 0..primes.size {
    whole.sources[at].was_set_aside == parts.any(part => part.sources[at].was_set_aside)
  } by {
    union_has_the_prime(whole, parts, primes, at)
  }

  whole
}

spec fn is_union(set: LaneSet, parts: [Finished], batch: Int) -> Bool {
  every k in 0..width {
    has_lane(set, k) == any part in parts { has_lane(part.set_aside.get(batch) else 0, k) }
  }
}

proof fn union_has_the_prime(whole: Finished, parts: [Finished], primes: [Prime], at: Int) {
  require 0 <= at < primes.size, whole.covers(primes), every part in parts { part.covers(primes) }
  require is_union(whole.set_aside.get(at / width) else 0, parts, at / width)
  claim whole.sources[at].was_set_aside == parts.any(part => part.sources[at].was_set_aside)
}

fn set_aside_in_any(parts: [Finished], batch: Size) -> LaneSet {
  claim is_union(result, parts, batch)

  var found: LaneSet = 0
  for part in parts { found |= part.set_aside.get(batch) else 0 }
  found
}

type Unsuitable {}

// For an elimination that can't finish every matrix. If it can't finish a lone prime that was set
// aside, `fallback` does. If it can't finish any of several, or a batch's only prime, the matrix
// doesn't suit it, and this returns none without waiting for the other batches to find that out.
pub fn attempt_on_all_cores(
  primes: [Prime],
  eliminate: pure fn(Moduli) -> Outcome?,
  fallback: pure fn(Moduli) -> Outcome,
) -> Finished? {
  proved require are_prime(primes)
  claim if result is some(finished) { finished.covers(primes) }

  finish_on_all_cores(primes, moduli => {
    if eliminate(moduli) is some(outcome) { return outcome }

    // A lone prime was set aside, unless it's all that the last batch has.
    is_whole_batch = primes.size % width == 1 and moduli.primes[0] == primes[primes.size - 1]
    if is_whole_batch or not moduli.has_one_prime() { fail Unsuitable {} }
    fallback(moduli)
  }) catch Unsuitable(_) {
    return none
  }
}

// This is for work that's over before another core could start.
pub fn finish_in_turn(primes: [Prime], eliminate: fn(Moduli) -> Outcome) -> Finished {
  proved require are_prime(primes)
  claim result.covers(primes)

  var finished = Finished {}
  for at in 0..primes.size.ceil_div(width) {
    finished.add(
      finish(primes.chunk_up_to(at, width), eliminate),
      proof_only(primes),
      proof_only(at),
    )
  }

  finished
}

// The same for a small determinant. A claim can't say what a closure finds, so this calls the
// elimination by name.
pub fn finish_determinant(primes: [Prime], entries: small.Entries) -> Finished {
  spec wanted = [meaning.determinant(entries.matrix)]
  proved require are_prime(primes)
  claim result.covers(primes) and are_right(result.sources, wanted)

  var finished = Finished {}
  for at in 0..primes.size.ceil_div(width) {
    of_batch = primes.chunk_up_to(at, width)
    var batch = Batch.new(of_batch, small.determinant(entries, moduli_of(of_batch)))
    while not batch.waiting.is_empty() {
      invariant every source in batch.sources { source.outcome.is_right(wanted) }
      decreases batch.waiting.size

      again = small.determinant(entries, batch.waiting_moduli(of_batch))
      batch.collect(proof_only(of_batch), again)
    }

    finished.add(batch, proof_only(primes), proof_only(at))
  }

  finished
}

fn Finished.add(edit self, take batch: Batch, primes: ProofOnly<List<Prime>>, at: ProofOnly<Size>) {
  spec end = min((at + 1) * width, primes.size)
  proved require at * width < primes.size, @covers(primes[..at * width])
  proved require batch.has_finished(primes[at * width..end])
  claim @covers(primes[..end])
  claim @sources == old @sources + (old batch).sources
  claim every b in 0..at + 1 {
    (@set_aside.get(b) else 0)
      == if b == at { (old batch).set_aside } else { (old @set_aside).get(b) else 0 }
  }

  if batch.set_aside != 0 {
    @set_aside.grow_to(@remainders.size, 0)
    @set_aside.push(batch.set_aside)
  }

  @sources = proof_only(@sources + batch.sources)
  @remainders.push(batch.remainders)
}

// Small matrices need only the first two batches, whose moduli are set up when the package is
// built. Item k is for the batch that ends with prime k.
const first_moduli: List<Moduli> = List.filled_by(2 * width, k => moduli_up_to(k))

fn moduli_up_to(last: Size) -> Moduli { Moduli.new(primes.first(last + 1)[last / width * width..]) }

pub fn moduli_of(primes: [Prime]) -> Moduli {
  require 1 <= primes.size <= width
  proved require are_prime(primes)
  claim result.is_for(primes)

  find_moduli(first_moduli, primes) else Moduli.new(primes)
}

inline fn find_moduli(ready: [Moduli], primes: [Prime]) -> Moduli? {
  require 1 <= primes.size <= width
  claim if result is some(moduli) { moduli.is_for(primes) }

  for at in primes.size - 1..ready.size by width {
    moduli = ready[at]
    if every k in 0..width {
      moduli.primes[k] == primes[if k < primes.size { k } else { 0 }]
    } {
      return moduli
    }
  }

  none
}

// The lanes that are set aside start again in an elimination of their own, where they choose pivots
// that suit them. That may set some aside once more, but never all.
fn finish<E>(primes: [Prime], eliminate: fn(Moduli) -> Outcome fails E) -> Batch fails E {
  require 1 <= primes.size <= width
  proved require are_prime(primes)
  claim if succeeds { result.has_finished(primes) }

  var batch = Batch.new(primes, eliminate(moduli_of(primes)))
  while not batch.waiting.is_empty() {
    // No lane is ever dropped: each is finished or still waiting.
    invariant batch.is_for(primes)
    decreases batch.waiting.size

    again = eliminate(batch.waiting_moduli(primes))
    batch.collect(proof_only(primes), again)
  }

  batch
}

type Batch {
  remainders: List<Lanes>,
  set_aside: LaneSet,
  // Those of them that haven't been finished yet.
  waiting: List<Lane>,
  sources: ProofOnly<List<Source>>,
}

// Each prime is either waiting or finished.
spec fn Batch.is_for(self, primes: [Prime]) -> Bool {
  @sources.size == primes.size
    and @waiting.size <= primes.size <= width
    and (every k in @waiting { k < primes.size })
    and (every k in 0..primes.size { @sources[k].was_set_aside == has_lane(@set_aside, k) })
    and every k in 0..primes.size {
      @waiting.has(k) or @sources[k].gave(primes[k], @remainders, k)
    }
}

// Whether this is the earlier source, or else a lane of this elimination.
spec fn Source.follows(self, earlier: Source, outcome: Outcome) -> Bool {
  self == earlier or self == Source { ..earlier, outcome, lane: @lane }
}

spec fn Batch.has_finished(self, primes: [Prime]) -> Bool { @is_for(primes) and @waiting.size == 0 }

// `earlier` has any lanes that were set aside and finished on the way to this outcome.
inline fn Batch.new(primes: [Prime], take first: Outcome, earlier: LaneSet = 0) -> Batch {
  require primes.size <= width
  proved require first.moduli.is_for(primes)
  claim result.is_for(primes) and result.set_aside == ((old first).set_aside | earlier)
  claim if (old first).set_aside == 0 { result.has_finished(primes) }
  claim every k in 0..primes.size {
    result.sources[k]
      == Source { outcome: old first, lane: k, was_set_aside: has_lane(result.set_aside, k) }
  }

  set_aside = first.set_aside | earlier
  var waiting = List<Lane>()
  spec var sources = List<Source>()
  for lane in 0..primes.size {
    invariant sources.size == lane and waiting.size <= lane
    invariant every k in waiting { k < lane and has_lane(first.set_aside, k) }

    // Each lane so far has its source, and is waiting just if this outcome set it aside.
    invariant every k in 0..lane {
      sources[k] == Source { outcome: first, lane: k, was_set_aside: has_lane(set_aside, k) }
        and waiting.has(k) == has_lane(first.set_aside, k)
    }

    if first.has_set_aside(lane) { waiting.push(lane) }
    spec sources += [Source { outcome: first, lane, was_set_aside: has_lane(set_aside, lane) }]
  }

  Batch { set_aside, waiting, sources: proof_only(sources), remainders: first.remainders }
}

fn Batch.waiting_moduli(self, primes: [Prime]) -> Moduli {
  require not @waiting.is_empty()
  proved require are_prime(primes), @is_for(primes)
  claim every lane, k in @waiting { result.primes[lane] == primes[k] }

  Moduli.new(@waiting.map(k => primes[k]))
}

// Moves the lanes that were finished this time to where they were waiting.
fn Batch.collect(edit self, primes: ProofOnly<List<Prime>>, again: Outcome) {
  require again.remainders.size == @remainders.size
  proved require @is_for(primes)
  proved require every lane, k in @waiting { again.moduli.primes[lane] == primes[k] }
  claim @is_for(primes) and @waiting.size < old @waiting.size
  claim every k in 0..primes.size { @sources[k].follows((old @sources)[k], again) }

  var still_waiting = List<Lane>()
  for lane, k in @waiting {
    invariant @sources.size == primes.size and @remainders.size == again.remainders.size
    invariant every j in 0..primes.size {
      still_waiting.has(j) or @waiting[lane..].has(j) or @sources[j].gave(primes[j], @remainders, j)
    }

    if again.has_set_aside(lane) {
      still_waiting.push(k)
      continue
    }

    copy_lane(again.remainders, lane, edit @remainders, k)
    @sources = proof_only(@sources.with_item_at(k, Source { ..@sources[k], outcome: again, lane }))
  }

  if still_waiting.size >= @waiting.size { panic("an elimination always finishes a lane") }
  @waiting = still_waiting
}

fn copy_lane(source: [Lanes], from: Lane, edit target: [Lanes], to: Lane) {
  require source.size == target.size
  claim every i in 0..target.size {
    every k in 0..width {
      target[i][k] == if k == to { source[i][from] } else { (old target)[i][k] }
    }
  }

  for i, edit remainder in target { remainder[to] = source[i][from] }
}
