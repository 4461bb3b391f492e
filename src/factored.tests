fn factored_text(rows: List<List<Int>>, least: u32) -> Text {
  found = of(Matrix.of_ints(rows), least) else return "none"
  "{found.factor} times {found.rest.rows}"
}

test factored_text {
  [[100, 200], [300, 400]], 2        => "100 times [[1, 2], [3, 4]]"
  [[100, 200], [3, 4]], 2            => "none"
  [[0, -6], [-9, 0]], 2              => "3 times [[0, -2], [-3, 0]]"
  [[0, -6], [-9, 0]], 4              => "none"
  [[3 << 60, 0], [-(1 << 40), 0]], 2 => "1099511627776 times [[3145728, 0], [-1, 0]]"
  [[0, 0], [0, 0]], 2                => "none"
  [], 2                              => "none"
}
