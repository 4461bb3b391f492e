// What the shares and the subtotals stand for, and why two subtotals can be joined.

part of rebuild

spec fn are_shares_of(shares: [Lanes], remainders: [Lanes], primes: [Prime], batch: Int) -> Bool {
  shares.size == remainders.size and every i in 0..shares.size {
    group.are_batch_shares(shares[i], remainders[i], primes, batch)
  }
}

// Those of number i, for the primes in `from..to`.
spec fn shares_of(shares: [List<Lanes>], i: Int, from: Int, to: Int) -> [u32] {
  range_list(from, to).map(at => group.cell(shares, i, at))
}

spec fn Shares.sum(self, i: Int, from: Int, to: Int) -> Int {
  require 0 <= from <= to <= @primes.size

  combined(@primes[from..to], shares_of(@table, i, from, to))
}

spec fn Subtotal.is_for(self, shares: Shares, from: Int, to: Int) -> Bool {
  require 0 <= from <= to <= shares.primes.size

  @product.value() == product_of(shares.primes[from..to])
    and @sums.size == shares.count
    and every i in 0..shares.count { @sums[i].value() == shares.sum(i, from, to) }
}

proof fn sums_join(shares: Shares, i: Int, from: Int, middle: Int, to: Int) {
  require 0 <= from <= middle <= to <= shares.primes.size
  claim shares.sum(i, from, to)
    == shares.sum(i, from, middle) * product_of(shares.primes[middle..to])
      + shares.sum(i, middle, to) * product_of(shares.primes[from..middle])

  all = shares_of(shares.table, i, from, to)
  chinese.combined_of_parts(shares.primes[from..to], all, middle - from)
  prove all[..middle - from] == shares_of(shares.table, i, from, middle)
  prove all[middle - from..] == shares_of(shares.table, i, middle, to)
}

proof fn halves_make_whole(
  whole: Subtotal,
  low: Subtotal,
  high: Subtotal,
  shares: Shares,
  from: Int,
  middle: Int,
  to: Int,
) {
  require 0 <= from <= middle <= to <= shares.primes.size
  require low.is_for(shares, from, middle), high.is_for(shares, middle, to)
  require whole.product.value() == low.product.value() * high.product.value()
  require whole.sums.size == shares.count,
    every i in 0..shares.count {
      whole.sums[i].value()
        == low.sums[i].value() * high.product.value() + high.sums[i].value() * low.product.value()
    }

  claim whole.is_for(shares, from, to)

  product_of_parts(shares.primes[from..to], middle - from)
  prove every i in 0..shares.count { whole.sums[i].value() == shares.sum(i, from, to) } by {
    sums_join(shares, i, from, middle, to)
  }
}
