// Finds the previous item whose groups each folder starts from.

part of rangegroups

// A folder's predecessor is the previous item with its key, or if several have that key, the one in
// the same position among them. A tree with no children needs none.
fn predecessors<K: Ordered, V>(
  trees: [Tree<K, V>],
  previous: [Node<K, V>],
) -> List<read Item<K, V>?> {
  from previous

  var found = List<read Item<K, V>?>()
  while found.size < trees.size {
    start = found.size
    var end = start + 1
    while end < trees.size and trees[end].key == trees[start].key { end += 1 }
    namesakes = trees[start..end]
    if namesakes.all(tree => tree.children.is_empty()) {
      found.grow_to(end, none)
      continue
    }

    known = find(previous, trees[start].key)
    for at in 0..namesakes.size { found.push(known.get(at)) }
  }

  found
}
