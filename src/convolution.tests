import random

fn plain_product(a: [u32], b: [u32]) -> List<u64> {
  var sums = List<u64>.filled(a.size + b.size, 0)
  for i, x in a {
    for j, y in b { sums[i + j] += u64(x) * y }
  }

  sums
}

fn flattened<T: Copy>(blocks: [[T; block_size]]) -> List<T> {
  blocks.flat_map(block => block[..].list())
}

fn drawn(blocks: Size, edit rng: random.Rng) -> List<Block> {
  var factor = List<Block>.filled(blocks, [0; block_size])
  for edit block in factor {
    for k in 0..block_size { block[k] = u32(rng.below(1 << 27)) }
  }

  factor
}

test "a product equals the plain one, for even and uneven sizes" {
  var rng = random.new(1)
  (a, b) = (drawn(each(0, 1, 4, 5, 9), edit rng), drawn(each(1, 3, 4, 7), edit rng))
  var sums = zeros(a.size + b.size)
  add_product(edit sums, a, b)
  expect flattened(sums) == plain_product(flattened(a), flattened(b))
}
