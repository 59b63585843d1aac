// Tells apart siblings that share a key, any of which may have come, gone or moved.
//
// This module sees each of them only as the sorted list of its children's keys.

// These two have the same keys, and no other sibling has or had those, so they're the same one.
pub spec fn are_same<K: Ordered>(now: [List<K>], at: Int, before: [List<K>], was: Int) -> Bool {
  0 <= at < now.size
    and 0 <= was < before.size
    and is_only(now, at, before[was])
    and is_only(before, was, now[at])
}

spec fn is_only<K: Ordered>(lists: [List<K>], at: Int, keys: [K]) -> Bool {
  0 <= at < lists.size and every i, other in lists { identical(other, keys) == (i == at) }
}

// For each sibling, the position in `before` of the one that it was. If none is much like it,
// that's its own position, which may be past the end.
pub fn pair_up<K: Ordered + Copy + Owned>(
  take now: List<List<K>>,
  take before: List<List<K>>,
) -> List<Int> {
  claim result.size == (old now).size
  claim every at, was in result { was == at or 0 <= was < (old before).size }

  // A sibling is always taken for the one that it's the same as, and no other sibling is.
  claim every at in 0..result.size, was in 0..(old before).size {
    if are_same(old now, at, old before, was) {
      every other, found in result { (found == was) == (other == at) }
    }
  }

  // While their number is the same, one with the keys that its position had stays there.
  claim every at, keys in old now {
    if (old now).size == (old before).size
        and keys.is_sorted()
        and identical(keys, (old before)[at]) {
      keys.is_empty() or result[at] == at
    }
  }

  for edit keys in now { keys.dedup() }
  for edit keys in before { keys.dedup() }
  holders = holders_of(before)
  var positions = List<Int>()
  for at, keys in now {
    // Two folders can have much the same children. So one that's like the folder that had its
    // position is taken for another only if their number has changed, and that one is a close
    // match.
    is_like_own = at < before.size and overlap(keys, before[at]).is_most()
    if is_like_own and now.size == before.size {
      positions.push(at)
    } else {
      positions.push(most_like(keys, at, if is_like_own { 0.5 } else { 0.0 }, before, holders))
    }
  }

  positions
}

// Each key with the position of a list that has it, in order.
fn holders_of<K: Ordered + Copy + Owned>(lists: [List<K>]) -> List<(K, Int)> {
  claim every pair in result { 0 <= pair.1 < lists.size }

  var holders = List<(K, Int)>()
  for at, keys in lists { holders.append(keys.map(key => (key, at))) }

  holders.sorted()
}

// How many keys two lists share, and how many each has.
data Overlap { shared: Int, size: Size, other_size: Size }

fn Overlap.is_most(self) -> Bool { @shared > min(@size, @other_size) / 2 }

fn Overlap.fraction(self) -> F64 { F64(@shared) / (F64(@size + @other_size) - F64(@shared)) }

fn overlap<K: Ordered>(keys: [K], others: [K]) -> Overlap {
  claim result.size == keys.size and result.other_size == others.size
  claim if keys.is_sorted() and identical(keys, others) { result.shared == keys.size }

  shared = keys.count(key => is_among(key, others))
  Overlap { shared, size: keys.size, other_size: others.size }
}

fn is_among<K: Ordered>(key: K, keys: [K]) -> Bool {
  claim if keys.is_sorted() { result == keys.has(key) }

  keys.get(keys.partition_point(other => other < key)) == key
}

// The search goes through the holders of `before`, so that a list which shares no key costs
// nothing. Of those that are equally alike, the nearest to `at` is chosen. Any but the one at `at`
// has to share more than the fraction `least`.
fn most_like<K: Ordered>(
  keys: [K],
  at: Int,
  least: F64,
  before: [List<K>],
  holders: [(K, Int)],
) -> Int {
  proved require every pair in holders { 0 <= pair.1 < before.size }
  claim result == at or 0 <= result < before.size

  var counts = Map<Int, Int>()
  for key in keys {
    invariant every holder, _ in counts { 0 <= holder < before.size }

    for (held, holder) in holders[holders.partition_point(pair => pair.0 < key)..] {
      if held != key { break }
      counts.increment(holder)
    }
  }

  var scores = List<(F64, Int, Int)>()
  for holder, shared in counts {
    invariant every score in scores { 0 <= score.2 < before.size }

    common = Overlap { shared, size: keys.size, other_size: before[holder].size }
    if holder == at or (common.is_most() and common.fraction() > least) {
      scores.push((-common.fraction(), (holder - at).abs(), holder))
    }
  }

  scores.min()?.2 else at
}
