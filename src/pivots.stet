// All lanes take their pivot from the same row, so that they can share each step. A lane in which
// that entry is zero can't follow, and is set aside.

import ./lanes { Lane, Lanes, LaneSet, Moduli, has_lane, width }
import ./modular { congruent }

// An answer's remainders. Those in a lane that was set aside mean nothing. It knows which primes it
// was found for, so that it can't be taken for that of others.
pub type Outcome {
  pub readonly remainders: List<Lanes>,
  pub readonly set_aside: LaneSet,
  pub readonly moduli: ProofOnly<Moduli>,
}

pub inline fn Outcome.new(moduli: Moduli, pivots: Pivots, take remainders: List<Lanes>) -> Outcome {
  Outcome { remainders, set_aside: pivots.set_aside(), moduli: proof_only(moduli) }
}

pub fn Outcome.has_set_aside(self, lane: Lane) -> Bool { (@set_aside >> lane) & 1 == 1 }

// Whether lane k has the remainders of these numbers.
pub spec fn Outcome.is_right_in(self, k: Lane, numbers: [Int]) -> Bool {
  @remainders.size == numbers.size
    and every i in 0..numbers.size { congruent(@remainders[i][k], numbers[i], @moduli.primes[k]) }
}

// The same for every lane that wasn't set aside.
pub spec fn Outcome.is_right(self, numbers: [Int]) -> Bool {
  every k in 0..width { has_lane(@set_aside, k) or @is_right_in(k, numbers) }
}

// There's always a live lane, so each elimination finishes at least one prime.
pub type Pivots { pub readonly live: LaneSet = lanes.all_lanes }
  claim @live != 0

pub fn Pivots.new() -> Pivots { Pivots {} }

// Returns the first row in `from..to` whose entry isn't zero in every live lane, and sets aside the
// lanes in which it is. Returns none if the live lanes have only zeros. `nonzero` gives the lanes
// in which a row's entry isn't zero.
pub inline fn Pivots.choose(
  edit self,
  from: Size,
  to: Size,
  nonzero: fn(Size) -> LaneSet,
) -> Size? {
  spec end = result else to
  claim if result is some(row) { from <= row < to }
  claim every row in from..end {
    every k in 0..width { not (has_lane(old @live, k) and has_lane(nonzero(row), k)) }
  }

  claim every k in 0..width {
    has_lane(@live, k) == (has_lane(old @live, k) and (result is none or has_lane(nonzero(end), k)))
  }

  for row in from..to {
    can_follow = @live & nonzero(row)
    if can_follow != 0 {
      @live = can_follow
      return row
    }
  }

  none
}

pub fn Pivots.set_aside(self) -> LaneSet {
  claim result != lanes.all_lanes
  claim every k in 0..width { has_lane(result, k) != has_lane(@live, k) }

  ~@live
}
