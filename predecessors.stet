// Finds the previous item whose groups each folder starts from.

part of rangegroups

// A tree's predecessor is the previous item with its key, or one of them if there are several. A
// tree with no children may be given none, as it has no use for one.
fn predecessors<K: Ordered + Copy + Owned, V>(
  trees: [Tree<K, V>],
  previous: [Node<K, V>],
) -> List<read Item<K, V>?> {
  from previous
  proved require are_sorted(trees), nests(previous, Range<K> {})
  claim result.size == trees.size
  claim every at, item in result { is_predecessor(item, trees, at, previous) }
  claim terminates

  var found = List<read Item<K, V>?>()
  while found.size < trees.size {
    invariant every at, item in found { is_predecessor(item, trees, at, previous) }
    invariant divides(trees, found.size)
    decreases trees.size - found.size

    start = found.size
    var end = start + 1
    while end < trees.size and trees[end].key == trees[start].key { end += 1 }
    run = trees[start..end]
    proof run_is_counted(trees, start, end)
    if run.all(tree => tree.children.is_empty()) {
      found.grow_to(end, none)
      continue
    }

    known = find(previous, trees[start].key)
    if run.size == 1 and known.size <= 1 {
      found.push(known.get(0))
      continue
    }

    for position in earlier_positions(run, known) {
      found.push(if position is some(was) { known[was] } else { none })
    }
  }

  found
}

// For each tree of a run with one key, the position among the known items of the one that it was,
// if any.
fn earlier_positions<K: Ordered + Copy + Owned, V>(
  run: [Tree<K, V>],
  known: [read Item<K, V>],
) -> List<Int?> {
  proved require every tree in run { are_sorted(tree.children) }
  claim result.size == run.size
  claim every position in result {
    if position is some(was) { 0 <= was < known.size }
  }

  claim every at, tree in run {
    if sure_position(run, at, known) is some(was) { tree.children.is_empty() or result[at] == was }
  }

  now = run.map(tree => tree.children.map(child => child.key))
  before = known.map(item => keys_of(item.children))

  prove every at in 0..run.size, was in 0..known.size {
    is_same_folder(run, at, known, was) == namesakes.are_same(now, at, before, was)
  }

  namesakes.pair_up(now, before)
}

// The keys of the items among these siblings, however deep in groups they are.
fn keys_of<K: Copy + Owned, V>(nodes: [Node<K, V>]) -> List<K> {
  claim identical(result, member_keys(nodes))

  nodes.flat_map(node => match node {
    :item(item) => [item.key]
    :group(inserted) => keys_of(inserted.children)
  })
}
