// Inserts labeled range groups, such as "Ma to Me", wherever a node of a sorted tree has too many
// children, and keeps those groups steady as items come and go.

pub module

part arrange
part pack
part predecessors
part rules
part settle
part stability
part proofs/fates
part proofs/folders
part proofs/lemmas
part proofs/refill
part proofs/rows
part proofs/ties

import json { Json }
import ./cuts
import ./namesakes

// The most children that a node may show.
pub type Limit = cuts.Limit

// A node of your tree. Its children are sorted by key, and may have equal keys.
pub data Tree<K, V> { key: K, value: V, children: List<Tree<K, V>> = [] }

// A node of the grouped tree, which is either one of yours or a group that was inserted.
pub type Node<K, V> = item(Item<K, V>) | group(Group<K, V>)

pub data Item<K, V> { key: K, value: V, children: List<Node<K, V>> }
pub data Group<K, V> { label: Text, range: Range<K>, children: List<Node<K, V>> }

// A grouping can be stored, to be the previous one in a later run.
Node<K: Json, V: Json> is Json

// The keys from `start` up to but not including `end`. A side that's none is open.
pub data Range<K> { start: K? = none, end: K? = none }

pub fn Range.has<K: Ordered>(self, key: K) -> Bool {
  // Written this way round, the tests also fail for a NaN.
  if @start is some(start) and not (start <= key) { return false }
  if @end is some(end) and not (key < end) { return false }
  true
}

// A NaN has no place in the order, and nor has a key with one in it. Comparing two different keys
// won't show that, since it stops at the first part that differs.
fn has_nan<T: Equal>(value: T) -> Bool { value != value }

fn Range.is_empty<K: Ordered>(self) -> Bool {
  @start is some(start) and @end is some(end) and end <= start
}

fn Range.is_before<K: Ordered>(self, other: Range<K>) -> Bool {
  @end is some(end) and other.start is some(start) and end <= start
}

fn Range.is_within<K: Ordered>(self, outer: Range<K>) -> Bool {
  if outer.start is some(low) and not (@start is some(start) and low <= start) { return false }
  if outer.end is some(high) and not (@end is some(end) and end <= high) { return false }
  true
}

// Says where one kind of key breaks naturally, and what to call a range of them.
pub data Style<K> {
  // Rates a break between two neighboring keys, of which the first is less. Higher is more natural,
  // and only differences matter: 50 points are worth moving a break by half a group's size.
  rate: fn(K, K) -> Int,

  // Chooses where the second range starts, which must be above the first key and not above the
  // second. A round value makes for short labels, and the second key itself always works.
  boundary: fn(K, K) -> K,
  label: fn(Range<K>) -> Text,
}

// Why a tree was refused. A path has the position of an item among its siblings, for each level
// from the top down.
pub type Problem =
  | unsorted(path: List<Int>)
  | too_many_equal_keys(path: List<Int>)
  | damaged_previous

Problem is Shown {
  fn text(self) -> Text {
    match self {
      :unsorted(path) => "the item at {path} is out of order"
      :too_many_equal_keys(path) =>
        "the item at {path} is over the limit for siblings with one key, which can't be split up"
      :damaged_previous => "the previous grouping has ranges that are empty, overlap or don't nest"
    }
  }
}

// Groups the top level of a tree, and the children of every node below it.
pub fn group<K: Ordered + Copy + Owned, V: Copy + Owned>(
  trees: [Tree<K, V>],
  limit: Limit,
  style: Style<K>,
) -> List<Node<K, V>> fails Problem {
  claim if succeeds { result.size <= limit and all_fit(result, limit) }
  claim if succeeds { identical(without_groups(result), shapes_of(trees)) }
  claim if succeeds { is_row(result, Range<K> {}) }
  claim if succeeds { all_useful(result) and all_labeled(result, style) }
  claim if succeeds and trees.size <= limit { levels(result) == 0 }
  claim succeeds == (are_sorted(trees) and ties_fit(trees, limit))
  claim terminates

  regroup(trees, List<Node<K, V>>(), limit, style)
}

// Groups a tree that has changed since `previous` was made from it. A group keeps its range unless
// it's too full, too sparse, or all that's left under its node.
pub fn regroup<K: Ordered + Copy + Owned, V: Copy + Owned>(
  trees: [Tree<K, V>],
  previous: [Node<K, V>],
  limit: Limit,
  style: Style<K>,
) -> List<Node<K, V>> fails Problem {
  claim if succeeds { result.size <= limit and all_fit(result, limit) }
  claim if succeeds { identical(without_groups(result), shapes_of(trees)) }
  claim if succeeds { is_row(result, Range<K> {}) }
  claim if succeeds { all_useful(result) and all_labeled(result, style) }

  // Siblings that fit get no groups, unless they had some.
  claim if succeeds and trees.size <= limit and levels(previous) == 0 { levels(result) == 0 }

  // Healthy groups stay. An earlier result is always a row, so then they stay in every folder.
  claim if succeeds { keeps_groups(trees, previous, result, limit) }
  claim if succeeds and is_row(previous, Range<K> {}) { is_stable(trees, previous, result, limit) }

  // It refuses only what can't be grouped, and gives a true reason.
  claim succeeds == (are_sorted(trees) and ties_fit(trees, limit) and nests(previous, Range<K> {}))
  claim if fails :unsorted(_) { not are_sorted(trees) }
  claim if fails :too_many_equal_keys(_) { not ties_fit(trees, limit) }
  claim if fails :damaged_previous { not nests(previous, Range<K> {}) }
  claim terminates

  // In the last three functions, all that's left is an overflow, which takes a vast tree.
  claim never panics except [
    bad_boundary,
    cuts.Prices.add_piece,
    cuts.Prices.add_cut,
    height,
    "deep recursion",
  ]

  var path = List<Int>()
  check_trees(trees, limit, edit path)
  if not ranges_nest(previous, Range<K> {}) { fail :damaged_previous }
  arrange(trees, previous, Rules { limit, style })
}

// Takes the groups out again.
pub fn ungroup<K: Copy + Owned, V: Copy + Owned>(nodes: [Node<K, V>]) -> List<Tree<K, V>> {
  claim identical(shapes_of(result), without_groups(nodes))

  nodes.flat_map(node => match node {
    :item(item) => [Tree { key: item.key, value: item.value, children: ungroup(item.children) }]
    :group(inserted) => ungroup(inserted.children)
  })
}

// Returns the one group among these siblings that a key leads to, whether or not an item has that
// key. If there's none, such an item would be one of the siblings itself.
pub fn group_for<K: Ordered, V>(nodes: [Node<K, V>], key: K) -> read Group<K, V>? {
  from nodes
  claim if result is some(found) {
    found.range.has(key) and any node in nodes { node is :group(own) and identical(own, found) }
  }

  claim if is_row(nodes, Range<K> {}) {
    every node in nodes {
      if node is :group(own) and own.range.has(key) {
        result is some(found) and identical(own, found)
      }
    }
  }

  :group(inserted) = try nodes.get(position_of(nodes, key)) else return none
  if inserted.range.has(key) { inserted } else { none }
}

// Returns the items among these siblings that have the key, however deep in groups they are.
pub fn find<K: Ordered, V>(nodes: [Node<K, V>], key: K) -> List<read Item<K, V>> {
  from nodes
  claim if nests(nodes, Range<K> {}) {
    every item in result { nests(item.children, Range<K> {}) }
  }

  claim if is_row(nodes, Range<K> {}) { identical(result, with_key(members(nodes), key)) }

  proof key_is_in_its_group(nodes, key)
  if group_for(nodes, key) is some(inserted) { return find(inserted.children, key) }
  var found = List<read Item<K, V>>()
  start = position_of(nodes, key)
  for at, node in nodes[start..] {
    invariant found.size == at
      and identical(found, with_key(members(nodes[start..start + at]), key))

    :item(item) = node else break
    if item.key != key { break }
    found.push(item)
  }

  proof if is_row(nodes, Range<K> {}) { only_between(nodes, key, start, start + found.size) }
  found
}

// The position of the first node that isn't wholly below the key.
fn position_of<K: Ordered, V>(nodes: [Node<K, V>], key: K) -> Int {
  claim 0 <= result <= nodes.size
  claim if is_row(nodes, Range<K> {}) {
    every at, node in nodes { (at < result) == ends_by(node, key) }
  }

  nodes.partition_point(node => match node {
    :item(item) => item.key < key
    :group(inserted) => inserted.range.end is some(end) and end <= key
  })
}

// `path` leads to the parent of `trees`.
fn check_trees<K: Ordered, V>(trees: [Tree<K, V>], limit: Limit, edit path: List<Int>)
    fails Problem {
  claim if succeeds { are_sorted(trees) and ties_fit(trees, limit) }
  claim if fails :unsorted(_) { not are_sorted(trees) }
  claim if fails :too_many_equal_keys(_) { not ties_fit(trees, limit) }
  claim never fails :damaged_previous

  for at, tree in trees {
    path.push(at)
    if has_nan(tree.key) or (at > 0 and tree.key < trees[at - 1].key) { fail :unsorted(path) }
    if at >= limit and tree.key == trees[at - limit].key { fail :too_many_equal_keys(path) }
    check_trees(tree.children, limit, edit path)
    _ = path.pop()
  }
}

// A previous grouping may have been stored or built by hand, and its ranges go into the new one.
fn ranges_nest<K: Ordered, V>(nodes: [Node<K, V>], bounds: Range<K>) -> Bool {
  claim result == nests(nodes, bounds)

  var earlier: read Range<K>? = none
  for at, node in nodes {
    invariant every done in nodes[..at] {
      if done is :group(known) {
        earlier is some(last) and (known.range == last or known.range.is_before(last))
      }
    }

    invariant if earlier is some(last) {
      has_room(last) and any done in nodes[..at] { done is :group(known) and known.range == last }
    }

    match node {
      :item(item) => if not ranges_nest(item.children, Range<K> {}) { return false }
      :group(inserted) => {
        if has_nan(inserted.range) { return false }
        if inserted.range.is_empty() or not inserted.range.is_within(bounds) { return false }
        if earlier is some(range) and not range.is_before(inserted.range) { return false }
        if not ranges_nest(inserted.children, inserted.range) { return false }
        earlier = inserted.range
      }
    }
  }

  true
}
