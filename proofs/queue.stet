// What the search for cuts knows about its queue of starts.

part of cuts

// The queue ends with the last start before `end`, and each start gives way to the next before its
// piece would be over the limit.
spec fn is_queue(starts: [Start], end: Int, ratings: [Int?], limit: Int) -> Bool {
  starts.size > 0
    and is_closed(ratings, starts[starts.size - 1].at, end - 1)
    and hands_over(starts, limit)
    and every start in starts { start.at < end and can_start(start.at, ratings) }
}

spec fn hands_over(starts: [Start], limit: Int) -> Bool {
  every i in 1..starts.size { starts[i].best_from <= starts[i - 1].at + limit + 1 }
}

// How many children are lacking up to `end`, if the last piece is from this start.
spec fn lacking(start: Start, end: Int, limit: Limit) -> Int {
  start.cost.lacking + max(0, min_size(limit) - (end - start.at))
}

// The queue's only start lacks fewer children than the new one would at its first end.
spec fn has_next_turn(starts: [Start], new: Start, limit: Limit) -> Bool {
  end = new.at + 1
  starts.size == 1
    and starts[0].best_from <= end <= starts[0].at + limit
    and lacking(starts[0], end, limit) < lacking(new, end, limit)
}
