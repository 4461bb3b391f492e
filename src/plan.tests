fn choice(size: Size, profile: Profile, primes: Size, goal: Goal) -> Text {
  plan = cheapest(size, profile, primes, goal) else return "direct"
  "{if plan.product is :dense(_) { "dense" } else { "sparse" }} {plan.shape.block}"
}

fn full(size: Size, entry_bits: Size) -> Profile {
  Profile { nonzeros: size * size, entry_bits, norm: i128(size) << (entry_bits - 1) }
}

test "a block that has failed gives way to wider ones, while they're worth it" {
  grid = Profile { nonzeros: 9945, entry_bits: 3, norm: 8 }
  (failed, next) = each((8, some(16)), (16, some(32)), (32, some(60)), (60, none))
  expect cheapest(2025, grid, 176, :polynomial, failed + 1).map(plan => Int(plan.shape.block))
    == next
}

test "moments are for large matrices that need many primes" {
  expect choice(800, full(800, 10), 400, :determinant) == "dense 16"
  expect choice(1000, Profile { nonzeros: 11_000, entry_bits: 5, norm: 44 }, 120, :determinant)
    == "sparse 8"
  expect choice(1000, full(1000, 62), 1, :determinant) == "direct"
  expect choice(least_rows, full(least_rows, 30), 60, :determinant) == "direct"
}
