// A NaN has no place in the order of keys, and the proofs are only for keys that can't hold one.
import rangegroups { Group, Node, Range, Style, group, group_for, regroup }
import sim
import tasks
import ./helpers { leaves }

fn no_preference<K>(_before: K, _after: K) -> Int { 0 }
fn second_of<K: Copy + Owned>(_before: K, after: K) -> K { after }
fn no_label<K>(_range: Range<K>) -> Text { "" }

fn plain<K: Copy + Owned>() -> Style<K> {
  Style { rate: no_preference, boundary: second_of, label: no_label }
}

test "a NaN is out of order" {
  expect group(leaves([2.0, 0.0 / 0.0, 1.0]), 2, plain<F64>()) fails :unsorted([1])
}

test "a NaN in a later part of a key is out of order too" {
  keys = [(0, 1.0), (1, 1.0), (2, 0.0 / 0.0), (3, 1.0)]
  expect group(leaves(keys), 2, plain<(Int, F64)>()) fails :unsorted([2])
}

test "a previous range that ends at a NaN is refused" {
  range = Range<F64> { start: 2.0, end: 0.0 / 0.0 }
  previous: List<Node<F64, Int>> = [:group(Group { label: "", range, children: [] })]
  expect regroup(leaves([1.0, 2.0, 3.0]), previous, 2, plain<F64>()) fails :damaged_previous
}

// A comparison stops at the first part that differs, so it may never reach this key's NaN.
type Pair = (Int, F64)

fn any_pair() -> Pair { (each(0..3), each(1.0, 2.0, 0.0 / 0.0)) }

fn any_end() -> Pair? {
  if each(true, false) { any_pair() } else { none }
}

fn has_nan(key: Pair?) -> Bool { key is some((_, part)) and part.is_nan() }

test "a tree is refused just if it's unsorted or has a NaN anywhere" {
  keys = [any_pair(), any_pair(), any_pair()]
  is_refused = group(leaves(keys), 3, plain<Pair>()).is_empty() catch :unsorted(_) { true }
  expect is_refused == (keys.any(key => has_nan(key)) or not (keys[0] <= keys[1] <= keys[2]))
}

test "a previous range is refused just if it's empty or has a NaN anywhere" {
  range = Range { start: any_end(), end: any_end() }
  previous: List<Node<Pair, Int>> = [:group(Group { label: "", range, children: [] })]
  is_refused = regroup(leaves([(1, 1.5)]), previous, 2, plain<Pair>())
      .is_empty() catch :damaged_previous {
    true
  }

  is_empty = range.start is some(start) and range.end is some(end) and start >= end
  expect is_refused == (is_empty or has_nan(range.start) or has_nan(range.end))
}

fn nan_between(before: Pair, _after: Pair) -> Pair { (before.0 + 1, 0.0 / 0.0) }

test "a style can't put a NaN in a range" {
  sim.allow_panics(1)
  style = Style { ..plain<Pair>(), boundary: nan_between }
  trees = leaves([(0, 1.0), (2, 1.0), (4, 1.0)])
  expect tasks.isolated(() => group(trees, 2, style)) fails tasks.StopReport { .. }
}

test "any key is in the range of at most one sibling, and leads to that one" {
  keys = List.filled_by(12, at => (at / 4, F64(at % 4)))
  nodes = group(leaves(keys), each(4, 6), plain<Pair>())
  key = any_pair()
  ranges = nodes
    .filter_map(node => if node is :group(inserted) { copy inserted.range } else { none })
    .filter(range => range.has(key))
  expect ranges.size <= 1 and group_for(nodes, key)?.range == ranges.first()
}
