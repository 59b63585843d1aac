// Cuts a stretch again if its breaks are poorer than they need be, and its sizes are worse too.
//
// The cheapest cuts can be like that, since the prices favor one size and one number of pieces.
// They halve a month of 22 items where the target is 15, though 22 is a good size and 11 isn't.

part of cuts

// What a poor cut costs in a stretch that's cut again, where a better one is free. It's more than
// any piece of a good size costs.
const poor_cut_points = 10

// A cut that's better than all those after it so far, and its position among the cuts.
data Peak { index: Int, rating: Int }

// Tries each stretch whose cuts are all poorer than its two ends, from the inside out. The row's
// own ends count as its best break. It never gets more than `max_pieces`.
fn recut_row(cuts: [Int], ratings: [Int?], limit: Limit, max_pieces: Int) -> List<Int> {
  proved require are_cuts(cuts, ratings, limit), limit <= ratings.size
  proved require cuts.size - 1 <= max_pieces <= ratings.size
  claim are_cuts(result, ratings, limit)

  best = ratings.filter_map(rating => rating).max() else return cuts
  var kept: List<Int> = [0], peaks = List<Peak>(), spare_pieces = max_pieces - (cuts.size - 1)
  for at in 1..cuts.size {
    invariant kept.size >= 1 and kept[0] == 0 and kept[kept.size - 1] == cuts[at - 1]
    invariant are_pieces(kept, ratings, limit) and 0 <= spare_pieces <= max_pieces
    invariant (kept.size - 1) + cuts[at..].size + spare_pieces == max_pieces
    invariant every peak in peaks { 0 < peak.index < kept.size }
    invariant every i in 0..peaks.size, j in i + 1..peaks.size { peaks[i].index < peaks[j].index }

    kept.push(cuts[at])
    rating = if ratings.get(cuts[at] - 1) is some(some(points)) { points } else { best }
    while peaks.last() is some(inner) and inner.rating <= rating {
      invariant kept.size >= 2 and kept[0] == 0 and kept[kept.size - 1] == cuts[at]
      invariant are_pieces(kept, ratings, limit) and 0 <= spare_pieces <= max_pieces
      invariant every peak in peaks { 0 < peak.index < kept.size - 1 }
      decreases peaks.size

      _ = peaks.pop()
      if inner.rating == rating { break }
      start = peaks.last()?.index else 0
      stretch = kept[start..]
      better = recut(stretch, inner.rating, ratings, limit) else continue
      added_pieces = better.size - stretch.size
      if added_pieces <= spare_pieces {
        spare_pieces -= added_pieces
        kept.truncate(start)
        kept.append(better)
      }
    }

    peaks.push(Peak { index: kept.size - 1, rating })
  }

  kept
}

// Looks for other cuts between the same two ends that are more natural, and give better sizes. It
// tries the breaks that are rated above `poor`, and then those that are rated `poor` as well.
fn recut(stretch: [Int], poor: Int, ratings: [Int?], limit: Limit) -> List<Int>? {
  proved require stretch.size >= 3 and are_pieces(stretch, ratings, limit) and limit <= ratings.size
  claim if result is some(cuts) {
    cuts.size >= 2
      and cuts[0] == stretch[0]
      and cuts[cuts.size - 1] == stretch[stretch.size - 1]
      and are_pieces(cuts, ratings, limit)
  }

  proof pieces_rise(stretch, ratings, limit)
  (start, end) = (stretch[0], stretch[stretch.size - 1])
  for allows_poor in [false, true] {
    gaps = open_gaps(ratings[start..end - 1], poor, allows_poor, limit) else continue
    before = misfit(stretch, limit)
    if before == Misfit {} { return none }
    prices = Prices { limit, target: good_sizes(limit).middle(), per_cut: 0 }
    cuts = cheapest(gaps, prices).map(cut => start + cut)
    is_more_natural = naturalness(cuts, ratings).is_above(naturalness(stretch, ratings))
    if is_more_natural and misfit(cuts, limit) < before { return cuts }
  }

  none
}

// Rates each gap only as poor or better, and closes those that mustn't be used. It gives up as soon
// as too many in a row are closed, which is what keeps stretches within stretches cheap.
fn open_gaps(ratings: [Int?], poor: Int, allows_poor: Bool, limit: Limit) -> List<Int?>? {
  claim if result is some(gaps) {
    gaps.size == ratings.size
      and can_cut(gaps, limit)
      and every at, gap in gaps { gap is none or ratings[at] is not none }
  }

  var gaps = List<Int?>(), closed = 0
  for at, rating in ratings {
    invariant closed == at or (closed < at and gaps[at - closed - 1] is not none)

    if rating is some(points) and (points > poor or (allows_poor and points == poor)) {
      gaps.push(if points > poor { 0 } else { -poor_cut_points })
      closed = 0
    } else {
      gaps.push(none)
      closed += 1
      if closed == limit { return none }
    }
  }

  gaps
}

// The rating of the poorest cut between a stretch's two ends, and how many are as poor.
data Naturalness { poorest: Int, count: Int }

fn Naturalness.is_above(self, other: Naturalness) -> Bool {
  @poorest > other.poorest or (@poorest == other.poorest and @count < other.count)
}

fn naturalness(cuts: [Int], ratings: [Int?]) -> Naturalness {
  proved require cuts.size >= 2 and every cut in cuts[1..cuts.size - 1] { 0 < cut <= ratings.size }

  rated = cuts[1..cuts.size - 1].filter_map(cut => ratings[cut - 1])
  poorest = rated.min() else Int.max_value()
  Naturalness { poorest, count: rated.count(rating => rating == poorest) }
}
