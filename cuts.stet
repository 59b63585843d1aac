// Chooses where to cut a crowded row of children, weighing natural breaks against even sizes.
//
// This module sees only numbers. A row of n children has n - 1 gaps, and each gap has a rating, or
// none if it mustn't be cut. A list of cuts starts with 0 and ends with n, and each two cuts in a
// row enclose one piece.

// With a limit of 1, no amount of grouping would make a row shorter.
pub type Limit = Int where it >= 2

// What a piece costs, in rating points, if it misses its target size by the whole of that size.
const unevenness_points = 100

// A group with fewer children than this is too sparse.
pub fn min_size(limit: Limit) -> Int { max(2, limit.ceil_div(4)) }

// Returns the cuts for a row that's longer than the limit. There must be a gap that can be cut
// among any `limit` gaps in a row.
pub fn choose(ratings: [Int?], limit: Limit) -> List<Int> {
  require ratings.size >= limit

  size = ratings.size + 1
  plan = plan_for(size, limit)
  var prices = Prices {
    limit,
    target: (size + plan.pieces / 2) / plan.pieces,
    per_cut: i128(going_rate(ratings, plan.pieces - 1)),
  }

  // An extra level costs every visitor a click, so cuts get dearer until there are few enough.
  // After 66 doublings a cut costs more than any two ratings differ, and equal keys must be in the
  // way.
  var cuts = cheapest(ratings, prices), surcharge: i128 = 1
  for _ in 0..66 {
    if cuts.size - 1 <= plan.max_pieces { break }
    prices.per_cut += surcharge
    surcharge *= 2
    cuts = cheapest(ratings, prices)
  }

  cuts
}

// How many pieces to aim for, and how many there can be before they need an extra level above them.
data Plan { pieces: Int, max_pieces: Int }

// Plans for as few levels as hold the row with groups three quarters full, which leaves them room
// to grow. The levels share the load equally, as far as that leaves groups half full.
fn plan_for(size: Int, limit: Limit) -> Plan {
  roomy = limit - limit / 4
  var levels = 2, max_pieces: Int = limit
  while max_pieces < size.ceil_div(roomy) {
    levels += 1
    max_pieces *= roomy
  }

  var share = limit.ceil_div(2)
  while share < roomy and share.checked_pow(levels) is some(held) and held < size { share += 1 }
  Plan { pieces: max(size / share, size.ceil_div(roomy)), max_pieces }
}

// The rating of the worst gap among the best `count`. Charging that for each cut keeps high ratings
// from buying more cuts than were planned, and low ones from buying fewer.
fn going_rate(ratings: [Int?], count: Int) -> Int {
  var rated = ratings.filter_map(rating => rating)
  rated.sort()
  rated[max(0, rated.size - count)]
}

data Prices { limit: Limit, target: Int, per_cut: i128 }

// No rating can pay for a sparse piece, so the children that pieces lack are compared first. Points
// are multiplied by the square of the target size, which keeps them whole.
data Cost { lacking: Int, points: i128 }

Cost is Ordered

fn Prices.add_piece(self, cost: Cost, size: Int) -> Cost {
  miss = i128(size - @target)
  Cost {
    lacking: cost.lacking + max(0, min_size(@limit) - size),
    points: cost.points + unevenness_points * miss * miss,
  }
}

fn Prices.add_cut(self, cost: Cost, rating: Int) -> Cost {
  Cost { ..cost, points: cost.points + (@per_cut - i128(rating)) * i128(@target) * i128(@target) }
}

// A place where a piece can start, with the least cost of all that comes before it. It beats the
// earlier places for a piece that ends at `best_from` or later.
data Start { at: Int, cost: Cost, best_from: Int }

// Returns the cuts with the least total cost, in O(n log limit) steps.
//
// A piece's cost is convex in its size. So once a later start beats an earlier one, it does so for
// all later ends, and a queue can hold just the starts that will have a turn at being the best.
fn cheapest(ratings: [Int?], prices: Prices) -> List<Int> {
  size = ratings.size + 1
  var start_of = List.filled(size + 1, 0), starts = Deque<Start>()
  starts.push_back(Start { at: 0, cost: Cost { lacking: 0, points: 0 }, best_from: 1 })
  for end in 1..=size {
    while starts.size > 1 and starts[1].best_from <= end { _ = starts.pop_front() }
    best = starts[0]
    start_of[end] = best.at
    if end < size and ratings[end - 1] is some(rating) {
      cost = prices.add_cut(prices.add_piece(best.cost, end - best.at), rating)
      enqueue(edit starts, Start { at: end, cost, best_from: end + 1 }, prices)
    }
  }

  var cuts: List<Int> = [size], at = size
  while at > 0 {
    at = start_of[at]
    cuts.push(at)
  }

  cuts.reversed()
}

// Adds a start to the queue, and drops those that it beats before they have had their turn.
fn enqueue(edit starts: Deque<Start>, new: Start, prices: Prices) {
  var best_from = new.best_from
  while starts.last() is some(last) {
    best_from = first_win(new, last, prices)
    if best_from > max(last.best_from, new.best_from) { break }
    _ = starts.pop_back()
    best_from = new.best_from
  }

  starts.push_back(Start { ..new, best_from })
}

// The first end for which `later` is the better start. That's at the latest when a piece from
// `earlier` would be over the limit.
fn first_win(later: Start, earlier: Start, prices: Prices) -> Int {
  var low = later.at + 1, high = earlier.at + prices.limit + 1
  while low < high {
    end = low + (high - low) / 2
    if prices.add_piece(later.cost, end - later.at)
        < prices.add_piece(earlier.cost, end - earlier.at) {
      high = end
    } else {
      low = end + 1
    }
  }

  low
}
