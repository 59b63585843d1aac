// Plans how many pieces a row should have, and what a cut has to cost to get that many.

part of cuts

// How many pieces to aim for, and how many there can be before they need an extra level above them.
data Plan { pieces: Int, max_pieces: Int }

// Plans for as few levels as hold the row with groups of the highest good size. The levels share
// the load equally, as far as that leaves groups a good size.
fn plan_for(size: Int, limit: Limit) -> Plan {
  proved require limit < size <= 1 << 57
  claim 2 <= result.pieces <= size and 2 <= result.max_pieces < size

  good = good_sizes(limit)
  roomy = good.high()
  var levels = 2, max_pieces: Int = limit
  while max_pieces < size.ceil_div(roomy) {
    levels += 1
    max_pieces *= roomy
  }

  var share = good.low()
  while share < roomy and share.checked_pow(levels) is some(held) and held < size { share += 1 }
  Plan { pieces: max(size / share, size.ceil_div(roomy)), max_pieces }
}

// The rating of the worst gap among the best `count`. Charging that for each cut keeps high ratings
// from buying more cuts than were planned, and low ones from buying fewer.
fn going_rate(ratings: [Int?], count: Int) -> Int {
  proved require count >= 1 and any rating in ratings { rating is not none }

  var rated = ratings.filter_map(rating => rating)
  rated.sort()
  rated[max(0, rated.size - count)]
}
