// Finds the cheapest cuts at given prices.

part of cuts

// What a piece costs, in rating points, if it misses its target size by the whole of that size.
const unevenness_points = 100

data Prices { limit: Limit, target: Int, per_cut: i128 }

// No rating can pay for a sparse piece, so the children that pieces lack are compared first. Points
// are multiplied by the square of the target size, which keeps them whole.
data Cost { lacking: Int, points: i128 }

Cost is Ordered

fn Prices.add_piece(self, cost: Cost, size: Int) -> Cost {
  miss = i128(size - @target)
  Cost {
    lacking: cost.lacking + max(0, min_size(@limit) - size),
    points: cost.points + unevenness_points * miss * miss,
  }
}

fn Prices.add_cut(self, cost: Cost, rating: Int) -> Cost {
  Cost { ..cost, points: cost.points + (@per_cut - i128(rating)) * i128(@target) * i128(@target) }
}

// A place where a piece can start, with the least cost of all that comes before it. It beats the
// earlier places for a piece that ends at `best_from` or later.
data Start { at: Int, cost: Cost, best_from: Int }

// Returns the cuts with the least total cost, in O(n log limit) steps.
//
// A piece's cost is convex in its size. So once a later start beats an earlier one, it does so for
// all later ends, and a queue can hold just the starts that will have a turn at being the best.
fn cheapest(ratings: [Int?], prices: Prices) -> List<Int> {
  proved require ratings.size >= 1 and prices.limit <= 1 << 56 and can_cut(ratings, prices.limit)
  claim are_cuts(result, ratings, prices.limit)

  size = ratings.size + 1
  var start_of = List.filled(size + 1, 0), starts = Deque<Start>()
  starts.push_back(Start { at: 0, cost: Cost { lacking: 0, points: 0 }, best_from: 1 })
  for end in 1..=size {
    // The queue always has a start that's within the limit of this end.
    invariant is_queue(starts.items(), end, ratings, prices.limit)
    invariant start_of.size == size + 1
      and every done in 1..end { is_piece(start_of[done], done, ratings, prices.limit) }

    // The first two children never get a piece each, which is why the row gets shorter.
    invariant if end == 1 {
      starts.size == 1 and starts[0].cost.lacking == 0 and starts[0].best_from == 1
    }

    invariant if end == 2 {
      starts[0].at == 0 and (starts.size == 1 or starts[1].best_from > 2)
    }

    invariant start_of[2] == 0

    spec queued = starts.items()
    while starts.size > 1 and starts[1].best_from <= end {
      invariant is_queue(starts.items(), end, ratings, prices.limit)
      invariant if end <= 2 { identical(starts.items(), queued) }

      _ = starts.pop_front()
    }

    best = starts[0]

    // There's a gap to cut within any `limit` of them, so a later start would have taken over.
    prove end <= best.at + prices.limit by {
      if best.at + prices.limit <= ratings.size {
        prove not is_closed(ratings, best.at, best.at + prices.limit)
      }
    }

    start_of[end] = best.at
    if end < size and ratings[end - 1] is some(rating) {
      cost = prices.add_cut(prices.add_piece(best.cost, end - best.at), rating)
      enqueue(edit starts, Start { at: end, cost, best_from: end + 1 }, prices)
    }
  }

  var cuts: List<Int> = [size], at = size
  while at > 0 {
    invariant 0 <= at <= size and cuts.size >= 1 and cuts[0] == size and cuts[cuts.size - 1] == at
    invariant every i in 1..cuts.size { is_piece(cuts[i], cuts[i - 1], ratings, prices.limit) }
    invariant cuts.size + at <= if at < 2 { size } else { size + 1 }

    at = start_of[at]
    cuts.push(at)
  }

  cuts.reversed()
}

// Adds a start to the queue, and drops those that it beats before they have had their turn.
fn enqueue(edit starts: Deque<Start>, new: Start, prices: Prices) {
  spec queued = (old starts).items()

  proved require 0 <= new.at <= 1 << 57 and prices.limit <= 1 << 57 and new.best_from == new.at + 1
  proved require hands_over(queued, prices.limit)
    and every start in queued { 0 <= start.at < new.at }
  claim 0 < starts.size <= queued.size + 1 and starts[starts.size - 1].at == new.at
  claim identical(starts.items()[..starts.size - 1], queued[..starts.size - 1])
  claim hands_over(starts.items(), prices.limit)
  claim if has_next_turn(queued, new, prices.limit) {
    starts.size == 2 and starts[1].best_from > new.best_from
  }

  var best_from = new.best_from
  while starts.last() is some(last) {
    invariant best_from == new.best_from
      and starts.size <= queued.size
      and identical(starts.items(), queued[..starts.size])

    best_from = first_win(new, last, prices)
    if best_from > max(last.best_from, new.best_from) { break }
    _ = starts.pop_back()
    best_from = new.best_from
  }

  starts.push_back(Start { ..new, best_from })
}

// The first end for which `later` is the better start. That's at the latest when a piece from
// `earlier` would be over the limit.
fn first_win(later: Start, earlier: Start, prices: Prices) -> Int {
  spec last = earlier.at + prices.limit

  proved require 0 <= earlier.at < later.at <= 1 << 57 and prices.limit <= 1 << 57
  claim later.at < result <= max(later.at, last) + 1
  claim result > last
    or lacking(later, result, prices.limit) <= lacking(earlier, result, prices.limit)

  var low = later.at + 1, high = earlier.at + prices.limit + 1
  while low < high {
    // Within the limit, the later start can't win while it lacks more children.
    invariant high > last
      or lacking(later, high, prices.limit) <= lacking(earlier, high, prices.limit)

    end = low + (high - low) / 2
    if prices.add_piece(later.cost, end - later.at)
        < prices.add_piece(earlier.cost, end - earlier.at) {
      high = end
    } else {
      low = end + 1
    }
  }

  low
}
