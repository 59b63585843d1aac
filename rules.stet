// The words in which the package's claims are written, and the laws that follow from them.

part of rangegroups

pub spec fn are_sorted<K: Ordered, V>(trees: [Tree<K, V>]) -> Bool {
  (every tree in trees { are_sorted(tree.children) })
    and every i in 0..trees.size, j in i + 1..trees.size { trees[i].key <= trees[j].key }
}

// Sorted siblings that share a key are next to each other, and there are at most `limit` of them.
pub spec fn ties_fit<K: Ordered, V>(trees: [Tree<K, V>], limit: Int) -> Bool {
  (every tree in trees { ties_fit(tree.children, limit) })
    and every i in 0..trees.size, j in i + 1..trees.size {
      if trees[i].key == trees[j].key { j - i < limit }
    }
}

// What a previous grouping has to meet. It says nothing of the items' keys.
pub spec fn nests<K: Ordered, V>(nodes: [Node<K, V>], range: Range<K>) -> Bool {
  (every node in nodes {
    match node {
      :item(item) => nests(item.children, Range<K> {})
      :group(inserted) => has_room(inserted.range)
        and starts_from(node, range.start)
        and ends_by(node, range.end)
        and nests(inserted.children, inserted.range)
    }
  })
    and every i in 0..nodes.size, j in i + 1..nodes.size {
      if nodes[i] is :group(_) and nodes[j] is :group(_) { precedes(nodes[i], nodes[j]) }
    }
}

// No node here or below has more children than the limit.
pub spec fn all_fit<K, V>(nodes: [Node<K, V>], limit: Int) -> Bool {
  every node in nodes { fits(node, limit) }
}

pub spec fn fits<K, V>(node: Node<K, V>, limit: Int) -> Bool {
  match node {
    :item(item) => item.children.size <= limit and item.children.all(child => fits(child, limit))
    :group(inserted) =>
      inserted.children.size <= limit and inserted.children.all(child => fits(child, limit))
  }
}

// No group here or below is a wasted click, with one child or none.
pub spec fn all_useful<K, V>(nodes: [Node<K, V>]) -> Bool {
  every node in nodes { is_useful(node) }
}

pub spec fn is_useful<K, V>(node: Node<K, V>) -> Bool {
  match node {
    :item(item) => item.children.all(child => is_useful(child))
    :group(inserted) =>
      inserted.children.size >= 2 and inserted.children.all(child => is_useful(child))
  }
}

// Every group here or below has the label that the style gives its range.
pub spec fn all_labeled<K, V>(nodes: [Node<K, V>], style: Style<K>) -> Bool {
  every node in nodes { is_labeled(node, style) }
}

pub spec fn is_labeled<K, V>(node: Node<K, V>, style: Style<K>) -> Bool {
  match node {
    :item(item) => item.children.all(child => is_labeled(child, style))
    :group(inserted) => inserted.label == style.label(inserted.range)
      and inserted.children.all(child => is_labeled(child, style))
  }
}

// A tree as proofs see it, which unlike a Tree can be of any size.
pub spec data Shape<K, V> { key: K, value: V, children: List<Shape<K, V>> }

pub spec fn shapes_of<K, V>(trees: [Tree<K, V>]) -> [Shape<K, V>] {
  trees.map(tree => shape_of(tree))
}

pub spec fn shape_of<K, V>(tree: Tree<K, V>) -> Shape<K, V> {
  Shape { key: tree.key, value: tree.value, children: tree.children.map(child => shape_of(child)) }
}

// What's left of these nodes when each group is replaced by its children.
pub spec fn without_groups<K, V>(nodes: [Node<K, V>]) -> [Shape<K, V>] {
  nodes.flat_map(node => items_of(node))
}

pub spec fn items_of<K, V>(node: Node<K, V>) -> [Shape<K, V>] {
  match node {
    :item(item) => [
      Shape {
        key: item.key,
        value: item.value,
        children: item.children.flat_map(child => items_of(child)),
      },
    ]
    :group(inserted) => inserted.children.flat_map(child => items_of(child))
  }
}

// The items among these siblings, however deep in groups they are.
pub spec fn members<K, V>(nodes: [Node<K, V>]) -> [Item<K, V>] {
  nodes.flat_map(node => members_of(node))
}

pub spec fn members_of<K, V>(node: Node<K, V>) -> [Item<K, V>] {
  match node {
    :item(item) => [item]
    :group(inserted) => inserted.children.flat_map(child => members_of(child))
  }
}

pub spec fn with_key<K: Ordered, V>(items: [Item<K, V>], key: K) -> [Item<K, V>] {
  items.filter(item => item.key == key)
}

// These siblings are within the range and in order, with no overlap, and so are all those below.
pub spec fn is_row<K: Ordered, V>(nodes: [Node<K, V>], range: Range<K>) -> Bool {
  (every node in nodes {
    is_sound(node) and starts_from(node, range.start) and ends_by(node, range.end)
  }) and every i in 0..nodes.size, j in i + 1..nodes.size { precedes(nodes[i], nodes[j]) }
}

pub spec fn is_sound<K: Ordered, V>(node: Node<K, V>) -> Bool {
  match node {
    :item(item) => is_row(item.children, Range<K> {})
    :group(inserted) => has_room(inserted.range) and is_row(inserted.children, inserted.range)
  }
}

pub spec fn has_room<K: Ordered>(range: Range<K>) -> Bool {
  if range.start is some(start) and range.end is some(end) { start < end } else { true }
}

pub spec fn starts_from<K: Ordered, V>(node: Node<K, V>, bound: K?) -> Bool {
  low = bound else return true
  match node {
    :item(item) => low <= item.key
    :group(inserted) => inserted.range.start is some(start) and low <= start
  }
}

pub spec fn ends_by<K: Ordered, V>(node: Node<K, V>, bound: K?) -> Bool {
  high = bound else return true
  match node {
    :item(item) => item.key < high
    :group(inserted) => inserted.range.end is some(end) and end <= high
  }
}

pub spec fn precedes<K: Ordered, V>(first: Node<K, V>, second: Node<K, V>) -> Bool {
  match (first, second) {
    (:item(a), :item(b)) => a.key <= b.key
    (:item(a), :group(b)) => b.range.start is some(start) and a.key < start
    (:group(a), _) => a.range.end is not none and starts_from(second, a.range.end)
  }
}

// Taking out the groups gives back the very tree that went in.
pub proof fn ungroup_undoes_regroup<K: Ordered + Copy + Owned, V: Copy + Owned>(
  trees: [Tree<K, V>],
  previous: [Node<K, V>],
  limit: Limit,
  style: Style<K>,
) {
  claim if regroup(trees, previous, limit, style) returns nodes { identical(ungroup(nodes), trees) }

  if regroup(trees, previous, limit, style) returns nodes { same_shapes(ungroup(nodes), trees) }
}

// If a key is in a group's range, it's in no sibling's range, and no sibling item has it.
pub proof fn key_leads_one_way<K: Ordered, V>(nodes: [Node<K, V>], range: Range<K>, key: K) {
  require is_row(nodes, range)
  claim every i in 0..nodes.size, j in 0..nodes.size {
    if i != j and nodes[i] is :group(inserted) and inserted.range.has(key) {
      match nodes[j] {
        :item(item) => item.key != key
        :group(other) => not other.range.has(key)
      }
    }
  }
}

// A result of `group` or `regroup` is a row, so it's never refused as the previous grouping.
pub proof fn row_can_be_previous<K: Ordered, V>(nodes: [Node<K, V>], range: Range<K>) {
  require is_row(nodes, range)
  claim nests(nodes, range)

  prove every node in nodes {
    match node {
      :item(item) => nests(item.children, Range<K> {})
      :group(inserted) => nests(inserted.children, inserted.range)
    }
  } by {
    if node is :item(item) { row_can_be_previous(item.children, Range<K> {}) }
    if node is :group(inserted) { row_can_be_previous(inserted.children, inserted.range) }
  }
}
