type SmallLimit = Int where 2 <= it <= 24

fn sizes(cuts: [Int]) -> List<Int> { List.filled_by(cuts.size - 1, i => cuts[i + 1] - cuts[i]) }

// The gaps of a row in which the cuts at `natural` have the given rating, and the rest have 0.
fn row(size: Int, natural: [Int] = [], rating: Int = 0) -> List<Int?> {
  List.filled_by(size - 1, gap => some(if natural.has(gap + 1) { rating } else { 0 }))
}

// Repeats a pattern of gaps, and opens a gap wherever a piece couldn't otherwise keep to the limit.
fn cuttable_row(pattern: [Int?], size: Int, limit: Int) -> List<Int?> {
  var ratings = List<Int?>(), closed = 0
  for gap in 0..size - 1 {
    var rating = if pattern.is_empty() { none } else { pattern[gap % pattern.size] }
    if closed == limit - 1 and rating is none { rating = 0 }
    closed = if rating is none { closed + 1 } else { 0 }
    ratings.push(rating)
  }

  ratings
}

test "with nothing to choose between breaks, sizes are even" (limit: SmallLimit, extra: u8) {
  size = limit + 1 + Int(extra)
  pieces = sizes(choose(row(size), limit))
  expect (try pieces.max()) - (try pieces.min()) <= 1
}

test "a natural break is worth some unevenness, and a better one is worth more" {
  expect choose(row(24, [10], 20), 20) == [0, 10, 24]
  expect choose(row(24, [6], 20), 20) == [0, 12, 24]
  expect choose(row(24, [6], 60), 20) == [0, 6, 24]
}

test "no rating pays for a sparse piece" {
  expect choose(row(24, [4], Int.max_value()), 20) == [0, 12, 24]
}

test "only the differences between ratings matter" (pattern: List<i16>, shift: i32) {
  ratings = cuttable_row(pattern.map(rating => some(Int(rating))), 90, 10)
  shifted = ratings.map(rating => rating.map(points => points + Int(shift)))
  expect choose(shifted, 10) == choose(ratings, 10)
}

test "natural breaks don't add a level" {
  every_tenth = List.filled_by(26, i => i * 10)
  cuts = choose(row(260, every_tenth, each(50, Int.max_value())), 20)
  expect cuts.size - 1 <= 20 and cuts.all(cut => cut % 10 == 0)
}

test "if equal keys keep a level from being saved, no natural break is given up for it" {
  // Of these 14 runs of seven, only the last three can be cut, which would still leave 13 pieces.
  natural = List.filled_by(15, run => run * 7)
  var ratings = row(98, natural, 100)
  for gap in 0..77 {
    if ratings[gap] == 0 { ratings[gap] = none }
  }

  expect choose(ratings, 12) == natural
}

test "pieces cover the row, keep to the limit and shorten it" (
  pattern: List<Int?>,
  limit: SmallLimit,
  extra: u8,
) {
  size = limit + 1 + Int(extra)
  ratings = cuttable_row(pattern, size, limit)
  cuts = choose(ratings, limit)
  expect cuts.first() == 0 and cuts.last() == size and cuts.size - 1 < size
  expect sizes(cuts).all(piece => 1 <= piece <= limit)
  expect cuts[1..cuts.size - 1].all(cut => ratings[cut - 1] is not none)
}

// The cost of one piece and the cut that ends it, worked out apart from the code's own sums.
fn plain_cost(ratings: [Int?], prices: Prices, start: Int, end: Int) -> (Int, i128)? {
  if end - start > prices.limit { return none }
  fee = if end > ratings.size { 0 } else { prices.per_cut - i128(try ratings[end - 1]) }
  (
    max(0, max(2, (prices.limit + 3) / 4) - (end - start)),
    i128(100 * (end - start - prices.target).pow(2)) + fee * i128(prices.target.pow(2)),
  )
}

// Tries every start for every end.
fn plain_least_cost(ratings: [Int?], prices: Prices) -> (Int, i128)? {
  var least: List<(Int, i128)?> = [some((0, 0))]
  for end in 1..=ratings.size + 1 {
    var options = List<(Int, i128)>()
    for start in 0..end {
      before = least[start] else continue
      piece = plain_cost(ratings, prices, start, end) else continue
      options.push((before.0 + piece.0, before.1 + piece.1))
    }

    least.push(options.min())
  }

  least[least.size - 1]
}

test "the fast search finds cuts as cheap as a plain search does" (
  pattern: List<i8?>,
  limit: SmallLimit,
  target: SmallLimit,
  per_cut: i8,
  extra: u8,
) {
  widened = pattern.map(rating => rating.map(points => Int(points)))
  ratings = cuttable_row(widened, limit + 1 + Int(extra) / 3, limit)
  prices = Prices { limit, target: min(target, limit), per_cut: i128(per_cut) }
  cuts = cheapest(ratings, prices)
  var total: (Int, i128) = (0, 0)
  for i in 1..cuts.size {
    piece = try plain_cost(ratings, prices, cuts[i - 1], cuts[i])
    total = (total.0 + piece.0, total.1 + piece.1)
  }

  expect plain_least_cost(ratings, prices) == total
}
