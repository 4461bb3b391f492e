import system { FakeLog, FakeStdout }

// The count of spanning trees is term 10 of sequence A007341 in the OEIS.
test "the demo prints the known answers" {
  var stdout = FakeStdout.new()
  code = with Console = edit stdout, Log = FakeLog.new() { main() }
  expect code == 0
  expect stdout.out.utf8_lossy().lines() == [
    "determinant: 33",
    "polynomial, lowest power first: [-33, -13, -1, 1]",
    "solution for [1, 2, 3]: [17, 13, 7] over 33",
    "a 10 x 10 grid has 5694319004079097795957215725765328371712000 spanning trees (8 primes)",
    "four googols have determinant 0 (24 primes)",
  ]
}
