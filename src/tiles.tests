import random
import ./samples { ends, remainders }

fn Tiling.plain(self, splits: Splits, at: Size) -> Lanes { @moduli.tighten(@residue(splits[at])) }

test "a tile has the plain sums of products" (seed: Int, steps: u8) {
  tiling = Tiling.new(Moduli.new(ends))
  var rng = random.new(seed), splits = List<Splits>(), factors = List<Factors>()
  var expected = [[0; tile]; tile]
  for _ in 0..steps % 30 {
    a = List.filled_by(tile, _ => rng.below(1 << 29) - (1 << 28))
    b = List.filled_by(tile, _ => rng.below(1 << 29) - (1 << 28))
    splits.push(tiling.splits([
      remainders(a[0]),
      remainders(a[1]),
      remainders(a[2]),
      remainders(a[3]),
    ]))
    factors.push(tiling.factors(tiling.splits([
      remainders(b[0]),
      remainders(b[1]),
      remainders(b[2]),
      remainders(b[3]),
    ])))
    for i in 0..tile {
      for j in 0..tile { expected[i][j] += a[i] * b[j] }
    }
  }

  var sums = zero_tile
  tiling.add_products(edit sums, splits, factors)
  for i in 0..tile {
    reduced = tiling.reduce(sums[i])
    for j in 0..tile {
      expect tiling.plain(reduced, j) == remainders(expected[i][j])
    }
  }
}

test "any sums reduce to a small residue, and fold to the same one" (low: i32, high: i32) {
  tiling = Tiling.new(Moduli.new(ends))
  limit = i32(31 << 26)
  (a, b) = (each(low % limit, limit, -limit), each(high % limit, limit, -limit))
  var sums: Tile = [[[a; vector_size], [b; vector_size], halves.zeros, halves.zeros]; tile]
  expected = remainders(Int(a) + (Int(b) << digit_bits))

  reduced = tiling.reduce(sums[0])
  expect tiling.plain(reduced, 1) == expected
  expect reduced[1].digits.all(n => low_of(n).abs() <= 8192 and high_of(n).abs() <= 8765)
  start_row(edit sums[1], reduced)
  expect tiling.plain(tiling.reduce(sums[1]), 1) == expected

  var added: Added = proof_only(products_per_fold)
  tiling.fold(edit sums, edit added)
  expect tiling.plain(tiling.reduce(sums[0]), 1) == expected
  expect sums[0].all(vector => vector.all(n => n.abs() < 269_000_000))
}

test "the largest products don't overflow a sum between folds" {
  expect 269_000_000 + products_per_fold * (8192 + 8765) * 8765 < 31 << 26
}
