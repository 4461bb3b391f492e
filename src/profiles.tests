test "there's a profile for each cut that leaves out few enough entries" {
  matrix = Matrix.of_ints([[1, Int.min_value(), 1 << 40], [-1000, 2, 0], [3, 0, -3]])
  (most, expected) = each((1, ""), (2, "2 10 1002"), (3, "2 10 1002, 3 2 6"))
  cuts = of(matrix, most).map(cut => "{cut.long.size} {cut.entry_bits} {cut.norm}")
  expect cuts.join(", ") == expected
}

test "an entry that's too long has no profile" {
  expect of(Matrix.of_ints([[each(1 << 62, Int.min_value())]]), 0).is_empty()
}
