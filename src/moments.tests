import big
import ./extended
import ./matrix { Matrix }
import ./plain { number }

pub fn numbers_in(sequence: Sequence) -> List<big.Integer> {
  List.filled_by(sequence.count, at => {
    var total = number(0)
    for pairs in reverse sequence.bundles[at / vector_size] {
      pair = pairs[at % vector_size]
      expect max(halves.low_of(pair).abs(), halves.high_of(pair).abs()) <= packed.largest_digit
      total = total.mul_int(radix).add_int(halves.high_of(pair))
      total = total.mul_int(radix).add_int(halves.low_of(pair))
    }

    total
  })
}

// Compares with the moments in std's big integers.
pub fn expect_plain_moments(found: Moments, matrix: Matrix) {
  shape = found.shape
  expect found.of_vectors.size == shape.block
  for v, sequence in found.of_vectors {
    var vector = List.filled_by(shape.padded(), row => number(extended.start_entry(shape, v, row)))
    var expected = List<big.Integer>()
    for _ in 0..shape.steps() {
      vector = List.filled_by(shape.padded() + shape.block, row => {
        var sum = number(0)
        extended.each_entry(matrix, shape, row, (at, n) => { sum = sum.add(vector[at].mul_int(n)) })
        sum
      })

      expected.append(vector.split_off(shape.padded()))
    }

    expect numbers_in(sequence) == expected
  }
}

test "a number keeps its value when its digits are regrouped" (digits: List<Int>, bits: u8) {
  size = 1 + Int(bits) % 52
  var sequence = Sequence.new(), expected = number(0)
  for digit in reverse digits { expected = expected.shl(size).add_int(digit / 4) }
  for _ in 0..vector_size { sequence.push(1, size, _ => -1) }
  sequence.push(digits.size, size, at => digits[at] / 4)
  expect numbers_in(sequence) == List.filled(vector_size, number(-1)) + [expected]
}
