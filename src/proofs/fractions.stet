// Why cancelling the greatest common factor leaves the lowest terms.

part of fractions

// A factor that was left in common would make a larger one of the numbers before cancelling.
proof fn leaves_lowest_terms(
  rows: [List<Integer>],
  denominator: Int,
  factor: Int,
  numerators: [List<Integer>],
  least: Int,
) {
  require is_common_factor(factor.abs(), rows, denominator),
    least > 0,
    least * factor == denominator
  require numerators.size == rows.size,
    every i in 0..rows.size { are_quotients(numerators[i], rows[i], factor) }
  claim is_in_lowest_terms(numerators, least)

  prove every k: Whole {
    if divides(k.value, least) and divides_all(k.value, numerators) { k.value == 1 }
  } by {
    larger = Whole { value: k.value * factor.abs() }
    scales_a_divisor(k.value, least, factor)
    prove every i in 0..rows.size {
      every j in 0..rows[i].size { divides(larger.value, rows[i][j].value()) }
    } by {
      scales_a_divisor(k.value, numerators[i][j].value(), factor)
    }
  }
}

proof fn scales_a_divisor(k: Int, n: Int, factor: Int) {
  require divides(k, n), factor != 0
  claim divides(k * factor.abs(), n * factor)
}

// No smaller denominator makes all the entries whole. If one did, so would its remainder in this
// one, and the last of those remainders would leave a factor to cancel.
pub proof fn lowest_is_least(rows: [List<Integer>], denominator: Int, other: Int) {
  require is_in_lowest_terms(rows, denominator), other > 0
  require every i in 0..rows.size {
    every j in 0..rows[i].size { divides(denominator, other * rows[i][j].value()) }
  }

  decreases other
  claim denominator <= other

  if denominator <= other { return }
  (factor, rest) = (Whole { value: denominator / other }, denominator % other)
  prove every i in 0..rows.size {
    every j in 0..rows[i].size {
      divides(denominator, rest * rows[i][j].value())
        and (rest > 0 or divides(factor.value, rows[i][j].value()))
    }
  } by {
    remainder_will_do(denominator, other, rows[i][j].value())
  }

  if rest > 0 { lowest_is_least(rows, denominator, rest) }
}

proof fn remainder_will_do(denominator: Int, other: Int, n: Int) {
  require 0 < other < denominator, divides(denominator, other * n)
  claim divides(denominator, denominator % other * n)
  claim denominator % other > 0 or divides(denominator / other, n)

  if denominator % other == 0 { prove n == other * n / denominator * (denominator / other) }
}
