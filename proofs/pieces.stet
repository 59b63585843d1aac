// What's known of a list of cuts that covers only part of a row.

part of cuts

spec fn are_pieces(cuts: [Int], ratings: [Int?], limit: Int) -> Bool {
  every i in 1..cuts.size { is_piece(cuts[i - 1], cuts[i], ratings, limit) }
}

proof fn pieces_rise(cuts: [Int], ratings: [Int?], limit: Int) {
  require cuts.size >= 2, are_pieces(cuts, ratings, limit)
  claim cuts[cuts.size - 1] >= cuts[0] + cuts.size - 1

  if cuts.size > 2 { pieces_rise(cuts[..cuts.size - 1], ratings, limit) }
}
