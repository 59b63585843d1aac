// Tells apart siblings that share a key, any of which may have come, gone or moved.
//
// This module sees each of them only as the sorted list of its children's keys.

// These two have the same keys, and no other sibling has or had those, so they're the same one.
pub spec fn are_same<K: Ordered>(now: [List<K>], at: Int, before: [List<K>], was: Int) -> Bool {
  0 <= at < now.size
    and 0 <= was < before.size
    and is_only(now, at, before[was])
    and is_only(before, was, now[at])
}

spec fn is_only<K: Ordered>(lists: [List<K>], at: Int, keys: [K]) -> Bool {
  0 <= at < lists.size and every i, other in lists { identical(other, keys) == (i == at) }
}

// One of the siblings that there were before. It's taken if a present one is surely the same.
data Earlier<K> { keys: [K], is_taken: Bool }

// For each sibling, the position in `before` of the one that it was, if any. Those that are surely
// the same are paired first, and the others are guessed from among the rest.
pub fn pair_up<K: Ordered + Copy + Owned>(
  take now: List<List<K>>,
  take before: List<List<K>>,
) -> List<Int?> {
  claim result.size == (old now).size
  claim every found in result {
    if found is some(was) { 0 <= was < (old before).size }
  }

  // A sibling is always taken for the one that it's the same as, and no other sibling is.
  claim every at in 0..result.size, was in 0..(old before).size {
    if are_same(old now, at, old before, was) {
      every other, found in result { (found == was) == (other == at) }
    }
  }

  // While their number is the same, one with the keys that its position had stays there.
  claim every at, keys in old now {
    if (old now).size == (old before).size
        and keys.is_sorted()
        and identical(keys, (old before)[at]) {
      keys.is_empty() or result[at] == at
    }
  }

  // If there was only one, it's the first, unless it's the same as another.
  claim if (old before).size == 1 and result.size > 0 {
    result[0] == 0 or any other in 0..result.size { are_same(old now, other, old before, 0) }
  }

  // Two siblings are surely the same if each is the other's only match.
  (sources, heirs) = (only_matches(now, before), only_matches(before, now))

  // A guess goes by which keys a sibling has, and not by how often.
  for edit keys in now { keys.dedup() }
  for edit keys in before { keys.dedup() }
  earlier = List.filled_by(before.size, was => Earlier {
    keys: before[was],
    is_taken: heirs[was] is some(at) and sources[at] is not none,
  })

  holders = holders_of(earlier)
  List.filled_by(now.size, at => if sources[at] is some(was) and earlier[was].is_taken {
    some(was)
  } else {
    guess(now[at], at, now.size == before.size, earlier, holders)
  })
}

// For each list, the position of the one among `others` that has just the same keys, if only one
// has.
fn only_matches<K: Ordered>(lists: [List<K>], others: [List<K>]) -> List<Int?> {
  claim result.size == lists.size
  claim every at, found in result {
    if found is some(only) { is_only(others, only, lists[at]) }
  }

  claim every at, found in result, only in 0..others.size {
    if is_only(others, only, lists[at]) { found == only }
  }

  var order = List.filled_by(others.size, at => at)

  // With `get`, the proofs needn't assume that the sort passes only these positions.
  order.sort_with((a, b) => others.get(a) is some(x) and others.get(b) is some(y) and x < y)
  lists.map(keys => only_match(keys, others, order))
}

// `order` has the positions of `others`, sorted by their keys.
fn only_match<K: Ordered>(keys: [K], others: [List<K>], order: [Int]) -> Int? {
  proved require every at in order { 0 <= at < others.size }
  proved require every at in 0..others.size { order.has(at) }
  proved require every i in 0..order.size, j in i + 1..order.size {
    order[i] != order[j] and others[order[i]] <= others[order[j]]
  }

  claim if result is some(only) { is_only(others, only, keys) }
  claim every only in 0..others.size {
    if is_only(others, only, keys) { result == only }
  }

  first = order.partition_point(at => others[at] < keys)
  end = order.partition_point(at => others[at] <= keys)
  prove every i, at in order { identical(others[at], keys) == (first <= i < end) }
  prove if end > first + 1 {
    order[first] != order[first + 1]
      and identical(others[order[first]], keys)
      and identical(others[order[first + 1]], keys)
  }

  if end == first + 1 { order[first] } else { none }
}

// Guesses which earlier sibling the one at `at` was, among those that aren't taken. If none is much
// like it, that's the one that had its position.
fn guess<K: Ordered>(
  keys: [K],
  at: Size,
  has_same_number: Bool,
  earlier: [Earlier<K>],
  holders: [(K, Int)],
) -> Int? {
  proved require every pair in holders { is_free(earlier, pair.1) }
  claim if result is some(was) { is_free(earlier, was) }
  claim if is_free(earlier, at) { result is not none }
  claim if has_same_number
      and is_free(earlier, at)
      and keys.is_sorted()
      and identical(keys, earlier[at].keys) {
    keys.is_empty() or result == at
  }

  if not is_free(earlier, at) { return most_like(keys, at, :any_match, earlier, holders) }

  // Two folders can have much the same children. So one that's like the folder that had its
  // position is taken for another only if their number has changed, and that one is a close match.
  is_like_own = overlap(keys, earlier[at].keys).is_most()
  if is_like_own and has_same_number { return at }
  most_like(keys, at, if is_like_own { :close_match } else { :any_match }, earlier, holders) else at
}

fn is_free<K>(earlier: [Earlier<K>], was: Int) -> Bool {
  earlier.get(was) is some(sibling) and not sibling.is_taken
}

// Each key with the position of an earlier sibling that has it and isn't taken, in order.
fn holders_of<K: Ordered + Copy + Owned>(earlier: [Earlier<K>]) -> List<(K, Int)> {
  claim every pair in result { is_free(earlier, pair.1) }

  var holders = List<(K, Int)>()
  for was, sibling in earlier {
    if not sibling.is_taken { holders.append(sibling.keys.map(key => (key, was))) }
  }

  holders.sorted()
}

// How alike two siblings have to be. They have most of the smaller one's keys in common, and over
// this fraction of all their keys.
table Likeness | fraction: F64 {
  any_match    | 0.0
  close_match  | 0.5
}

// How many keys two lists share, and how many each has.
data Overlap { shared: Int, size: Size, other_size: Size }

fn Overlap.is_most(self) -> Bool { @shared > min(@size, @other_size) / 2 }

fn Overlap.fraction(self) -> F64 { F64(@shared) / (F64(@size + @other_size) - F64(@shared)) }

fn overlap<K: Ordered>(keys: [K], others: [K]) -> Overlap {
  claim result.size == keys.size and result.other_size == others.size
  claim if keys.is_sorted() and identical(keys, others) { result.shared == keys.size }

  shared = keys.count(key => is_among(key, others))
  Overlap { shared, size: keys.size, other_size: others.size }
}

fn is_among<K: Ordered>(key: K, keys: [K]) -> Bool {
  claim if keys.is_sorted() { result == keys.has(key) }

  keys.get(keys.partition_point(other => other < key)) == key
}

// The search goes through the holders of each key, so that a sibling which shares none costs
// nothing. Of those that are equally alike, the nearest to `at` is chosen. Any but the one at `at`
// has to have the likeness that's needed.
fn most_like<K: Ordered>(
  keys: [K],
  at: Int,
  needed: Likeness,
  earlier: [Earlier<K>],
  holders: [(K, Int)],
) -> Int? {
  proved require every pair in holders { is_free(earlier, pair.1) }
  claim if result is some(was) { is_free(earlier, was) }

  var counts = Map<Int, Int>()
  for key in keys {
    invariant every holder, _ in counts { is_free(earlier, holder) }

    for (held, holder) in holders[holders.partition_point(pair => pair.0 < key)..] {
      if held != key { break }
      counts.increment(holder)
    }
  }

  var scores = List<(F64, Int, Int)>()
  for holder, shared in counts {
    invariant every score in scores { is_free(earlier, score.2) }

    common = Overlap { shared, size: keys.size, other_size: earlier[holder].keys.size }
    if holder == at or (common.is_most() and common.fraction() > needed.fraction) {
      scores.push((-common.fraction(), (holder - at).abs(), holder))
    }
  }

  scores.min()?.2
}
