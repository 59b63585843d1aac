// Chooses where to cut a crowded row of children, weighing natural breaks against even sizes.
//
// This module sees only numbers. A row of n children has n - 1 gaps, and each gap has a rating, or
// none if it mustn't be cut. A list of cuts starts with 0 and ends with n, and each two cuts in a
// row enclose one piece.

part cuts/plan
part cuts/recut
part cuts/save_level
part cuts/search
part cuts/sizes
part proofs/pieces
part proofs/queue

// With a limit of 1, no amount of grouping would make a row shorter.
pub type Limit = Int where it >= 2

// There's a gap that can be cut among any `limit` gaps in a row.
pub spec fn can_cut(ratings: [Int?], limit: Int) -> Bool {
  every start in 0..=ratings.size - limit { not is_closed(ratings, start, start + limit) }
}

pub spec fn is_closed(ratings: [Int?], start: Int, end: Int) -> Bool {
  every gap, rating in ratings {
    if start <= gap < end { rating is none }
  }
}

// The pieces cover the row, and there are fewer of them than it has children.
pub spec fn are_cuts(cuts: [Int], ratings: [Int?], limit: Int) -> Bool {
  2 <= cuts.size <= ratings.size + 1
    and cuts[0] == 0
    and cuts[cuts.size - 1] == ratings.size + 1
    and every i in 1..cuts.size { is_piece(cuts[i - 1], cuts[i], ratings, limit) }
}

pub spec fn is_piece(start: Int, end: Int, ratings: [Int?], limit: Int) -> Bool {
  can_start(start, ratings) and start < end <= min(start + limit, ratings.size + 1)
}

pub spec fn can_start(at: Int, ratings: [Int?]) -> Bool {
  at == 0 or (0 < at <= ratings.size and ratings[at - 1] is not none)
}

// Returns the cuts for a row that's longer than the limit.
pub fn choose(ratings: [Int?], limit: Limit) -> List<Int> {
  require ratings.size >= limit
  proved require can_cut(ratings, limit)
  claim are_cuts(result, ratings, limit)
  claim terminates

  // A cost has 128 bits, which extreme ratings in a row of about a billion could overflow.
  claim never panics except [Prices.add_piece, Prices.add_cut]

  size = ratings.size + 1
  plan = plan_for(size, limit)
  prices = Prices {
    limit,
    target: (size + plan.pieces / 2) / plan.pieces,
    per_cut: i128(going_rate(ratings, plan.pieces - 1)),
  }

  cuts = cheapest_within(ratings, prices, plan.max_pieces)

  // Cutting again mustn't add a level. If equal keys have forced one already, the pieces only have
  // to be fewer than the children.
  is_within_plan = cuts.size - 1 <= plan.max_pieces
  recut_row(cuts, ratings, limit, if is_within_plan { plan.max_pieces } else { size - 1 })
}
