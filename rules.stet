// The words in which the package's claims are written.

part of rangegroups

// No node here or below has more children than the limit.
pub spec fn all_fit<K, V>(nodes: [Node<K, V>], limit: Int) -> Bool {
  every node in nodes { fits(node, limit) }
}

pub spec fn fits<K, V>(node: Node<K, V>, limit: Int) -> Bool {
  match node {
    :item(item) => item.children.size <= limit and item.children.all(child => fits(child, limit))
    :group(inserted) =>
      inserted.children.size <= limit and inserted.children.all(child => fits(child, limit))
  }
}

// A tree as proofs see it, which unlike a Tree can be of any size.
pub spec data Shape<K, V> { key: K, value: V, children: List<Shape<K, V>> }

pub spec fn shapes_of<K, V>(trees: [Tree<K, V>]) -> [Shape<K, V>] {
  trees.map(tree => shape_of(tree))
}

pub spec fn shape_of<K, V>(tree: Tree<K, V>) -> Shape<K, V> {
  Shape { key: tree.key, value: tree.value, children: tree.children.map(child => shape_of(child)) }
}

// What's left of these nodes when each group is replaced by its children.
pub spec fn without_groups<K, V>(nodes: [Node<K, V>]) -> [Shape<K, V>] {
  nodes.flat_map(node => items_of(node))
}

pub spec fn items_of<K, V>(node: Node<K, V>) -> [Shape<K, V>] {
  match node {
    :item(item) => [
      Shape {
        key: item.key,
        value: item.value,
        children: item.children.flat_map(child => items_of(child)),
      },
    ]
    :group(inserted) => inserted.children.flat_map(child => items_of(child))
  }
}

// Taking out the groups gives back the very tree that went in.
pub proof fn ungroup_undoes_regroup<K: Ordered + Copy + Owned, V: Copy + Owned>(
  trees: [Tree<K, V>],
  previous: [Node<K, V>],
  limit: Limit,
  style: Style<K>,
) {
  claim if regroup(trees, previous, limit, style) returns nodes { identical(ungroup(nodes), trees) }

  if regroup(trees, previous, limit, style) returns nodes { same_shapes(ungroup(nodes), trees) }
}

proof fn same_shapes<K, V>(first: [Tree<K, V>], second: [Tree<K, V>]) {
  require identical(shapes_of(first), shapes_of(second))
  claim identical(first, second)

  prove every i in 0..first.size { identical(first[i], second[i]) } by {
    prove identical(shapes_of(first)[i], shapes_of(second)[i])
    same_shapes(first[i].children, second[i].children)
  }
}
