// Puts a matrix's long entries back into its moments, in every lane.
//
// At each step, a long entry reads a number from its column of the vector, and adds that times
// itself to its row. From there on, that grows like any other vector. So a moment of the whole
// matrix is the one without the long entries, plus each earlier reading times the entry's
// *response*: the moment, that many steps later, of a vector that has just the entry in its row.

import ./extended { Shape }
import ./halves { vector_size }
import ./lanes { tile }
import ./moments { Moments, Sequence }
import ./reducer as reducing { Reducer }
import ./tiles { Factors, Splits, Tiling, products_per_fold }

// About this many readings stay in the fastest cache, while they're added to all the later moments.
const readings_at_once = 5 * products_per_fold

// `[vector / tile][i * block + probe]`, in Montgomery's form.
pub simd fn whole_moments(found: Moments, reducer: Reducer, tiling: Tiling) -> List<List<Factors>> {
  proved require reducer.moduli == tiling.moduli

  shape = found.shape
  responses = responses_of(found, reducer, tiling)
  var whole = List.filled(shape.block / tile, List<Factors>()), readings = List<Factors>()
  period = readings_at_once.ceil_div(shape.long.size)
  for strip, edit of_strip in whole {
    var moments = side_by_side(found.of_vectors[strip * tile..][..tile], reducer, tiling)
    for start in 0..shape.steps() by period {
      end = min(start + period, shape.steps())
      readings.clear()
      for step in start..end {
        add_responses(tiling, shape, responses, readings, start, step, step + 1, edit moments)
        for probe, splits in moments[step * shape.probes()..][..shape.vectors()] {
          edit kept = if probe < shape.block { of_strip } else { readings }
          kept.push(tiling.factors(splits))
        }
      }

      add_responses(tiling, shape, responses, readings, start, end, shape.steps(), edit moments)
    }
  }

  whole
}

// Adds to the moments of the steps in `from..to`. The readings begin at step `start`.
simd fn add_responses(
  tiling: Tiling,
  shape: Shape,
  responses: [List<Splits>],
  readings: [Factors],
  start: Size,
  from: Size,
  to: Size,
  edit moments: [Splits],
) {
  for at, of_probes in responses {
    for step in from..to {
      tiling.add_products_to(
        edit moments[step * shape.probes() + at * tile..][..tile],
        of_probes[(shape.steps() - step + start) * shape.long.size..][..readings.size],
        readings,
      )
    }
  }
}

// `[probe / tile][(steps - 1 - i) * long entries + entry]`, as ordinary remainders. They go
// backward, so that the latest reading meets the first of them.
simd fn responses_of(found: Moments, reducer: Reducer, tiling: Tiling) -> List<List<Splits>> {
  proved require reducer.moduli == tiling.moduli

  (moduli, shape) = (tiling.moduli, found.shape)
  (strips, count) = (shape.probes() / tile, shape.long.size)
  var responses = List.filled(strips, List.filled(shape.steps() * count, tiles.zero_splits))
  for entry, form in reducing.residues(found.long_entries, moduli)[0] {
    for at, bundle in found.of_vectors[shape.block + entry].bundles {
      reducer.reduce(bundle, (i, four) => {
        (step, strip) = ((at * tile + i) / strips, (at * tile + i) % strips)
        if step >= shape.steps() { return }

        edit splits = responses[strip][(shape.steps() - 1 - step) * count + entry]
        for j in 0..tile {
          splits[j] = tiling.split(moduli.decode(moduli.multiply(four[j], form)))
        }
      })
    }
  }

  responses
}

// The forms of four vectors' moments.
simd fn side_by_side(sequences: [Sequence], reducer: Reducer, tiling: Tiling) -> List<Splits> {
  proved require reducer.moduli == tiling.moduli

  var moments = List.filled(sequences[0].bundles.size * vector_size, tiles.zero_splits)
  for v, sequence in sequences {
    for at, bundle in sequence.bundles {
      reducer.reduce(bundle, (i, four) => {
        for j in 0..tile {
          moments[at * vector_size + i * tile + j][v] = tiling.split(four[j])
        }
      })
    }
  }

  moments
}
