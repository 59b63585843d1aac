// Makes do with fewer pieces, if the cheapest cuts would need an extra level above them.

part of cuts

// An extra level costs every visitor a click. So this returns the cheapest cuts that make at most
// `max_pieces`, unless equal keys are in the way.
fn cheapest_within(ratings: [Int?], prices: Prices, max_pieces: Int) -> List<Int> {
  proved require ratings.size >= prices.limit and can_cut(ratings, prices.limit)
  proved require -(1 << 63) <= prices.per_cut <= 1 << 63 and 0 <= max_pieces <= ratings.size
  claim are_cuts(result, ratings, prices.limit)

  first = cheapest(ratings, prices)
  if first.size - 1 <= max_pieces { return first }

  // Cuts get dearer until there are few enough. There are `more` than that at the price `low`.
  // After 66 doublings, a cut costs more than any two ratings differ.
  var more = first, fewer = first, low = prices.per_cut, step: i128 = 1
  for _round in 0..66 {
    invariant step == 1 << _round and -(1 << 63) <= low <= (1 << 63) + step

    fewer = cheapest(ratings, Prices { ..prices, per_cut: low + step })
    if fewer.size - 1 <= max_pieces { break }
    more = fewer
    low += step
    step *= 2
  }

  if fewer.size - 1 > max_pieces { return first }

  // A price that's higher than it need be gives up natural breaks for nothing.
  while step > 1 and fewer.size - 1 < max_pieces {
    invariant -(1 << 63) <= low and low + step <= 1 << 68
    decreases step

    step /= 2
    cuts = cheapest(ratings, Prices { ..prices, per_cut: low + step })
    if cuts.size - 1 <= max_pieces {
      fewer = cuts
    } else {
      more = cuts
      low += step
    }
  }

  splice(more, fewer, max_pieces, ratings, prices.limit)
}

// In a regular row, one more point on the price can remove many cuts at once. So this follows
// `more` for as long as it can, and then crosses over to `fewer`. It does so where a piece of the
// one is inside a piece of the other, which costs nothing extra, since a piece's cost is convex.
fn splice(more: [Int], fewer: [Int], max_pieces: Int, ratings: [Int?], limit: Int) -> List<Int> {
  proved require are_cuts(more, ratings, limit), are_cuts(fewer, ratings, limit)
  proved require fewer.size - 1 <= max_pieces <= ratings.size
  claim are_cuts(result, ratings, limit)

  var next = 1
  for at in 1..more.size {
    invariant 1 <= next < fewer.size and fewer[next - 1] <= more[at - 1]

    while fewer[next] <= more[at - 1] { next += 1 }
    if more[at] <= fewer[next] and at + fewer.size - next - 1 == max_pieces {
      return more[..at] + fewer[next..]
    }
  }

  fewer
}
