// The sizes that a piece should have.

part of cuts

// A group with fewer children than this is too sparse.
pub fn min_size(limit: Limit) -> Int { max(2, limit.ceil_div(4)) }

// New groups aim to be half to three quarters full, which leaves them room to shrink and to grow.
// Those two sizes needn't be whole, so they're in quarters of a child.
data GoodSizes { low_quarters: i128, high_quarters: i128 }

fn good_sizes(limit: Limit) -> GoodSizes {
  GoodSizes { low_quarters: 2 * i128(limit), high_quarters: 3 * i128(limit) }
}

// The two ends are rounded up, and the middle to the nearest size.
fn GoodSizes.low(self) -> Int { Int((@low_quarters + 3) / 4) }
fn GoodSizes.high(self) -> Int { Int((@high_quarters + 3) / 4) }
fn GoodSizes.middle(self) -> Int { Int((@low_quarters + @high_quarters + 4) / 8) }

// How many quarters of a child a size is outside these.
fn GoodSizes.distance(self, size: i128) -> i128 {
  max(0, max(@low_quarters - 4 * size, 4 * size - @high_quarters))
}

// How badly some pieces are sized. The children that they lack to be healthy count first, and then
// their distances from the good sizes.
data Misfit { lacking: i128 = 0, distance: i128 = 0 }

Misfit is Ordered

fn misfit(cuts: [Int], limit: Limit) -> Misfit {
  good = good_sizes(limit)
  var total = Misfit {}
  for at in 1..cuts.size {
    size = i128(cuts[at]) - i128(cuts[at - 1])
    total.lacking += max(0, i128(min_size(limit)) - size)
    total.distance += good.distance(size)
  }

  total
}
