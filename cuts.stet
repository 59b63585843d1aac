// Chooses where to cut a crowded row of children, weighing natural breaks against even sizes.
//
// This module sees only numbers. A row of n children has n - 1 gaps, and each gap has a rating, or
// none if it mustn't be cut. A list of cuts starts with 0 and ends with n, and each two cuts in a
// row enclose one piece.

part recut
part proofs/pieces
part proofs/queue

// With a limit of 1, no amount of grouping would make a row shorter.
pub type Limit = Int where it >= 2

// What a piece costs, in rating points, if it misses its target size by the whole of that size.
const unevenness_points = 100

// A group with fewer children than this is too sparse.
pub fn min_size(limit: Limit) -> Int { max(2, limit.ceil_div(4)) }

// There's a gap that can be cut among any `limit` gaps in a row.
pub spec fn can_cut(ratings: [Int?], limit: Int) -> Bool {
  every start in 0..=ratings.size - limit { not is_closed(ratings, start, start + limit) }
}

pub spec fn is_closed(ratings: [Int?], start: Int, end: Int) -> Bool {
  every gap, rating in ratings {
    if start <= gap < end { rating is none }
  }
}

// The pieces cover the row, and there are fewer of them than it has children.
pub spec fn are_cuts(cuts: [Int], ratings: [Int?], limit: Int) -> Bool {
  2 <= cuts.size <= ratings.size + 1
    and cuts[0] == 0
    and cuts[cuts.size - 1] == ratings.size + 1
    and every i in 1..cuts.size { is_piece(cuts[i - 1], cuts[i], ratings, limit) }
}

pub spec fn is_piece(start: Int, end: Int, ratings: [Int?], limit: Int) -> Bool {
  can_start(start, ratings) and start < end <= min(start + limit, ratings.size + 1)
}

pub spec fn can_start(at: Int, ratings: [Int?]) -> Bool {
  at == 0 or (0 < at <= ratings.size and ratings[at - 1] is not none)
}

// Returns the cuts for a row that's longer than the limit.
pub fn choose(ratings: [Int?], limit: Limit) -> List<Int> {
  require ratings.size >= limit
  proved require can_cut(ratings, limit)
  claim are_cuts(result, ratings, limit)
  claim terminates

  // A cost has 128 bits, which extreme ratings in a row of about a billion could overflow.
  claim never panics except [Prices.add_piece, Prices.add_cut]

  size = ratings.size + 1
  plan = plan_for(size, limit)
  prices = Prices {
    limit,
    target: (size + plan.pieces / 2) / plan.pieces,
    per_cut: i128(going_rate(ratings, plan.pieces - 1)),
  }

  cuts = cheapest_within(ratings, prices, plan.max_pieces)
  is_level_saved = cuts.size - 1 <= plan.max_pieces
  recut_row(cuts, ratings, limit, if is_level_saved { plan.max_pieces } else { ratings.size })
}

// An extra level costs every visitor a click. So this returns the cheapest cuts that make at most
// `max_pieces`, unless equal keys are in the way.
fn cheapest_within(ratings: [Int?], prices: Prices, max_pieces: Int) -> List<Int> {
  proved require ratings.size >= prices.limit and can_cut(ratings, prices.limit)
  proved require -(1 << 63) <= prices.per_cut <= 1 << 63 and 0 <= max_pieces <= ratings.size
  claim are_cuts(result, ratings, prices.limit)

  first = cheapest(ratings, prices)
  if first.size - 1 <= max_pieces { return first }

  // Cuts get dearer until there are few enough. There are `more` than that at the price `low`.
  // After 66 doublings, a cut costs more than any two ratings differ.
  var more = first, fewer = first, low = prices.per_cut, step: i128 = 1
  for _round in 0..66 {
    invariant step == 1 << _round and -(1 << 63) <= low <= (1 << 63) + step

    fewer = cheapest(ratings, Prices { ..prices, per_cut: low + step })
    if fewer.size - 1 <= max_pieces { break }
    more = fewer
    low += step
    step *= 2
  }

  if fewer.size - 1 > max_pieces { return first }

  // A price that's higher than it need be gives up natural breaks for nothing.
  while step > 1 and fewer.size - 1 < max_pieces {
    invariant -(1 << 63) <= low and low + step <= 1 << 68
    decreases step

    step /= 2
    cuts = cheapest(ratings, Prices { ..prices, per_cut: low + step })
    if cuts.size - 1 <= max_pieces {
      fewer = cuts
    } else {
      more = cuts
      low += step
    }
  }

  splice(more, fewer, max_pieces, ratings, prices.limit)
}

// In a regular row, one more point on the price can remove many cuts at once. So this follows
// `more` for as long as it can, and then crosses over to `fewer`. It does so where a piece of the
// one is inside a piece of the other, which costs nothing extra, since a piece's cost is convex.
fn splice(more: [Int], fewer: [Int], max_pieces: Int, ratings: [Int?], limit: Int) -> List<Int> {
  proved require are_cuts(more, ratings, limit), are_cuts(fewer, ratings, limit)
  proved require fewer.size - 1 <= max_pieces <= ratings.size
  claim are_cuts(result, ratings, limit)

  var next = 1
  for at in 1..more.size {
    invariant 1 <= next < fewer.size and fewer[next - 1] <= more[at - 1]

    while fewer[next] <= more[at - 1] { next += 1 }
    if more[at] <= fewer[next] and at + fewer.size - next - 1 == max_pieces {
      return more[..at] + fewer[next..]
    }
  }

  fewer
}

// How many pieces to aim for, and how many there can be before they need an extra level above them.
data Plan { pieces: Int, max_pieces: Int }

// Plans for as few levels as hold the row with groups three quarters full, which leaves them room
// to grow. The levels share the load equally, as far as that leaves groups half full.
fn plan_for(size: Int, limit: Limit) -> Plan {
  proved require limit < size <= 1 << 57
  claim 2 <= result.pieces <= size and 2 <= result.max_pieces < size

  roomy = limit - limit / 4
  var levels = 2, max_pieces: Int = limit
  while max_pieces < size.ceil_div(roomy) {
    levels += 1
    max_pieces *= roomy
  }

  var share = limit.ceil_div(2)
  while share < roomy and share.checked_pow(levels) is some(held) and held < size { share += 1 }
  Plan { pieces: max(size / share, size.ceil_div(roomy)), max_pieces }
}

// The rating of the worst gap among the best `count`. Charging that for each cut keeps high ratings
// from buying more cuts than were planned, and low ones from buying fewer.
fn going_rate(ratings: [Int?], count: Int) -> Int {
  proved require count >= 1 and any rating in ratings { rating is not none }

  var rated = ratings.filter_map(rating => rating)
  rated.sort()
  rated[max(0, rated.size - count)]
}

data Prices { limit: Limit, target: Int, per_cut: i128 }

// No rating can pay for a sparse piece, so the children that pieces lack are compared first. Points
// are multiplied by the square of the target size, which keeps them whole.
data Cost { lacking: Int, points: i128 }

Cost is Ordered

fn Prices.add_piece(self, cost: Cost, size: Int) -> Cost {
  miss = i128(size - @target)
  Cost {
    lacking: cost.lacking + max(0, min_size(@limit) - size),
    points: cost.points + unevenness_points * miss * miss,
  }
}

fn Prices.add_cut(self, cost: Cost, rating: Int) -> Cost {
  Cost { ..cost, points: cost.points + (@per_cut - i128(rating)) * i128(@target) * i128(@target) }
}

// A place where a piece can start, with the least cost of all that comes before it. It beats the
// earlier places for a piece that ends at `best_from` or later.
data Start { at: Int, cost: Cost, best_from: Int }

// Returns the cuts with the least total cost, in O(n log limit) steps.
//
// A piece's cost is convex in its size. So once a later start beats an earlier one, it does so for
// all later ends, and a queue can hold just the starts that will have a turn at being the best.
fn cheapest(ratings: [Int?], prices: Prices) -> List<Int> {
  proved require ratings.size >= 1 and prices.limit <= 1 << 56 and can_cut(ratings, prices.limit)
  claim are_cuts(result, ratings, prices.limit)

  size = ratings.size + 1
  var start_of = List.filled(size + 1, 0), starts = Deque<Start>()
  starts.push_back(Start { at: 0, cost: Cost { lacking: 0, points: 0 }, best_from: 1 })
  for end in 1..=size {
    // The queue always has a start that's within the limit of this end.
    invariant is_queue(starts.items(), end, ratings, prices.limit)
    invariant start_of.size == size + 1
      and every done in 1..end { is_piece(start_of[done], done, ratings, prices.limit) }

    // The first two children never get a piece each, which is why the row gets shorter.
    invariant if end == 1 {
      starts.size == 1 and starts[0].cost.lacking == 0 and starts[0].best_from == 1
    }

    invariant if end == 2 {
      starts[0].at == 0 and (starts.size == 1 or starts[1].best_from > 2)
    }

    invariant start_of[2] == 0

    spec queued = starts.items()
    while starts.size > 1 and starts[1].best_from <= end {
      invariant is_queue(starts.items(), end, ratings, prices.limit)
      invariant if end <= 2 { identical(starts.items(), queued) }

      _ = starts.pop_front()
    }

    best = starts[0]

    // There's a gap to cut within any `limit` of them, so a later start would have taken over.
    prove end <= best.at + prices.limit by {
      if best.at + prices.limit <= ratings.size {
        prove not is_closed(ratings, best.at, best.at + prices.limit)
      }
    }

    start_of[end] = best.at
    if end < size and ratings[end - 1] is some(rating) {
      cost = prices.add_cut(prices.add_piece(best.cost, end - best.at), rating)
      enqueue(edit starts, Start { at: end, cost, best_from: end + 1 }, prices)
    }
  }

  var cuts: List<Int> = [size], at = size
  while at > 0 {
    invariant 0 <= at <= size and cuts.size >= 1 and cuts[0] == size and cuts[cuts.size - 1] == at
    invariant every i in 1..cuts.size { is_piece(cuts[i], cuts[i - 1], ratings, prices.limit) }
    invariant cuts.size + at <= if at < 2 { size } else { size + 1 }

    at = start_of[at]
    cuts.push(at)
  }

  cuts.reversed()
}

// Adds a start to the queue, and drops those that it beats before they have had their turn.
fn enqueue(edit starts: Deque<Start>, new: Start, prices: Prices) {
  spec queued = (old starts).items()

  proved require 0 <= new.at <= 1 << 57 and prices.limit <= 1 << 57 and new.best_from == new.at + 1
  proved require hands_over(queued, prices.limit)
    and every start in queued { 0 <= start.at < new.at }
  claim 0 < starts.size <= queued.size + 1 and starts[starts.size - 1].at == new.at
  claim identical(starts.items()[..starts.size - 1], queued[..starts.size - 1])
  claim hands_over(starts.items(), prices.limit)
  claim if has_next_turn(queued, new, prices.limit) {
    starts.size == 2 and starts[1].best_from > new.best_from
  }

  var best_from = new.best_from
  while starts.last() is some(last) {
    invariant best_from == new.best_from
      and starts.size <= queued.size
      and identical(starts.items(), queued[..starts.size])

    best_from = first_win(new, last, prices)
    if best_from > max(last.best_from, new.best_from) { break }
    _ = starts.pop_back()
    best_from = new.best_from
  }

  starts.push_back(Start { ..new, best_from })
}

// The first end for which `later` is the better start. That's at the latest when a piece from
// `earlier` would be over the limit.
fn first_win(later: Start, earlier: Start, prices: Prices) -> Int {
  spec last = earlier.at + prices.limit

  proved require 0 <= earlier.at < later.at <= 1 << 57 and prices.limit <= 1 << 57
  claim later.at < result <= max(later.at, last) + 1
  claim result > last
    or lacking(later, result, prices.limit) <= lacking(earlier, result, prices.limit)

  var low = later.at + 1, high = earlier.at + prices.limit + 1
  while low < high {
    // Within the limit, the later start can't win while it lacks more children.
    invariant high > last
      or lacking(later, high, prices.limit) <= lacking(earlier, high, prices.limit)

    end = low + (high - low) / 2
    if prices.add_piece(later.cost, end - later.at)
        < prices.add_piece(earlier.cost, end - earlier.at) {
      high = end
    } else {
      low = end + 1
    }
  }

  low
}
