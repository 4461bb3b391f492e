import ./samples { ends, remainders }

test "each lane agrees with plain remainders" (x: u32, y: i32) {
  moduli = Moduli.new(ends)
  (m, n) = (Int(x), Int(y).abs())
  (a, b) = (moduli.encode(x), moduli.encode(u32(n)))
  expect moduli.decode(a) == remainders(m)
  expect moduli.decode(moduli.add(a, b)) == remainders(m + n)
  expect moduli.decode(moduli.multiply(a, b)) == remainders(m * n)
  expect moduli.decode(moduli.negate(a)) == remainders(-m)
  expect moduli.add(a, moduli.negate(a)) == zero
  expect moduli.power(a, 5) == moduli.multiply(moduli.power(a, 3), moduli.multiply(a, a))
  expect moduli.tighten(moduli.times(moduli.minus(widen(a)), moduli.minus(widen(b))))
    == moduli.multiply(a, b)
}

test "a lane times its inverse is one, unless it's zero" (x: u32) {
  moduli = Moduli.new(ends)
  n = each(x, u32(ends[2]), u32(ends[5] - 1))
  a = moduli.encode(n)
  product = moduli.decode(moduli.multiply(a, moduli.invert(a)))
  expect product[..] == ends.map(prime => u32(Int(n) % prime != 0))
}

test "a multiple of one prime is zero in just its lane" {
  lane = each(0..width)
  expect nonzero_lanes(Moduli.new(ends).encode(u32(3 * ends[lane]))) == ~(u8(1) << lane)
}

test "a sum of the largest residues doesn't overflow, however long it is" {
  moduli = Moduli.new(ends)
  size = each(0, 1, 239, 240, 241, 257, 480, 1000)
  largest = remainders(-1)
  xs = List.filled(size, largest)
  expect moduli.dot(xs, xs)
    == moduli.multiply(moduli.encode(u32(size)), moduli.multiply(largest, largest))
}

test "there's room for a whole run of products after the largest start" {
  moduli = Moduli.new(ends)
  largest = remainders(-1)
  var sums = start_sum(largest), expected = largest
  for _ in 0..products_per_fold {
    add_product(edit sums, largest, largest)
    expected = moduli.add(expected, moduli.multiply(largest, largest))
  }

  moduli.fold(edit sums)
  expect moduli.reduce(sums) == expected
}

test "spare lanes repeat the first prime" {
  expect Moduli.new(ends[3..5]).primes[..] == [3, 4, 3, 3, 3, 3, 3, 3].map(at => u64(ends[at]))
}

test "a lone prime is told from several" {
  count = each(1..=width)
  expect Moduli.new(ends[..count]).has_one_prime() == (count == 1)
}
