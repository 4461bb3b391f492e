// A few *long* entries would lengthen all of a matrix's moments, so they may be left out. A
// *profile* is one choice of those, with the measures of what's left, from which plan.stet works
// out the cost.

import parallel
import ./integer { Integer }
import ./matrix { Matrix }
import ./natural { base }

pub data Place { row: Size, column: Size }

// What's left of a matrix, or of one row, without its long entries.
pub data Profile {
  nonzeros: Size = 0,
  // The number of bits in the largest magnitude.
  entry_bits: Size = 0,
  // The most that the magnitudes in one row add up to.
  norm: i128 = 0,
  long: List<Place> = [],
}

// An entry can be given signed digits in an Int if it has no more bits than this.
const most_entry_bits = 62

// Returns a profile for each length at which the entries can be cut, so that at most `most_long`
// are longer. The first leaves out the fewest.
pub fn of(matrix: Matrix, most_long: Size) -> List<Profile> {
  // A row has none here if one of its entries is too long for any cut.
  uncut_rows = parallel.filled_by(matrix.size(), row => of_row(matrix, row, most_entry_bits, 0))
  var lengths = uncut_rows.filter_map(uncut => uncut?.entry_bits)
  lengths.sort_by_int(bits => -bits)
  lengths.dedup()

  var found = List<Profile>()
  for bits in lengths {
    var profile = Profile {}
    for row, uncut in uncut_rows {
      if uncut is some(whole) and whole.entry_bits <= bits {
        profile.add(whole)
      } else {
        cut = of_row(matrix, row, bits, most_long - profile.long.size) else return found
        profile.add(cut)
      }
    }

    found.push(profile)
  }

  found
}

// Returns none if more than `most_long` of the row's entries have over `most_bits` bits.
fn of_row(matrix: Matrix, row: Size, most_bits: Size, most_long: Size) -> Profile? {
  var profile = Profile {}, all_bits: u64 = 0
  for column, entry in matrix.rows[row] {
    if entry.capped == 0 { continue }
    if magnitude_within(entry, most_bits) is some(magnitude) {
      profile.nonzeros += 1
      profile.norm += magnitude
      all_bits |= magnitude
    } else {
      if profile.long.size == most_long { return none }
      profile.long.push(Place { row, column })
    }
  }

  Profile { ..profile, entry_bits: all_bits.bit_width() }
}

inline fn magnitude_within(entry: Integer, most_bits: Size) -> u64? {
  magnitude = u64(i128(try short_value(entry)).abs())
  if magnitude.bit_width() <= most_bits { magnitude } else { none }
}

// The same as `to_int`, but quicker for an entry of one limb.
pub inline fn short_value(entry: Integer) -> Int? {
  if entry.capped.abs() == base { entry.to_int() } else { Int(entry.capped) }
}

fn Profile.add(edit self, row: Profile) {
  @nonzeros += row.nonzeros
  @entry_bits = max(@entry_bits, row.entry_bits)
  @norm = max(@norm, row.norm)
  @long.extend(row.long)
}
