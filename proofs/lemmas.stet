// Facts that the package's proofs need, and its users don't.

part of rangegroups

// What holds of a node from when it's made, wherever it's then put.
spec fn all_follow<K, V>(nodes: [Node<K, V>], rules: Rules<K>) -> Bool {
  all_fit(nodes, rules.limit) and all_useful(nodes) and all_labeled(nodes, rules.style)
}

proof fn same_shapes<K, V>(first: [Tree<K, V>], second: [Tree<K, V>]) {
  require identical(shapes_of(first), shapes_of(second))
  claim identical(first, second)

  prove every i in 0..first.size { identical(first[i], second[i]) } by {
    same_shapes(first[i].children, second[i].children)
  }
}

spec fn may_have<K: Ordered, V>(node: Node<K, V>, key: K) -> Bool {
  match node {
    :item(item) => item.key == key
    :group(inserted) => inserted.range.has(key)
  }
}

proof fn none_elsewhere<K: Ordered, V>(nodes: [Node<K, V>], key: K) {
  require every node in nodes { is_sound(node) and not may_have(node, key) }
  claim with_key(members(nodes), key).is_empty()

  prove every node in nodes {
    every item in members_of(node) { may_have(node, item.key) }
  } by {
    members_are_within(node)
  }
}

proof fn members_are_within<K: Ordered, V>(node: Node<K, V>) {
  require is_sound(node)
  claim every item in members_of(node) { may_have(node, item.key) }

  if node is :group(inserted) {
    prove every child in inserted.children {
      every item in members_of(child) { may_have(node, item.key) }
    } by {
      members_are_within(child)
    }
  }
}

// A search for a key can skip the nodes that can't have it.
proof fn only_between<K: Ordered, V>(nodes: [Node<K, V>], key: K, start: Int, end: Int) {
  require 0 <= start <= end <= nodes.size
  require every at, node in nodes {
    is_sound(node) and (start <= at < end or not may_have(node, key))
  }

  claim identical(with_key(members(nodes), key), with_key(members(nodes[start..end]), key))

  none_elsewhere(nodes[..start], key)
  none_elsewhere(nodes[end..], key)
  prove identical(nodes, nodes[..start] + nodes[start..end] + nodes[end..])
}

proof fn key_is_in_its_group<K: Ordered, V>(nodes: [Node<K, V>], key: K) {
  claim every at, node in nodes {
    if is_row(nodes, Range<K> {}) and node is :group(inserted) and inserted.range.has(key) {
      identical(with_key(members(nodes), key), with_key(members(inserted.children), key))
    }
  } by {
    only_between(nodes, key, at, at + 1)
  }
}

spec fn are_below<K, V>(nodes: [Node<K, V>], level: Int) -> Bool {
  every node in nodes { levels_of(node) < level }
}

// How many of the user's nodes there are, which is what the recursion runs out of.
spec fn weight<K, V>(trees: [Tree<K, V>]) -> Int {
  claim result >= 0

  trees.sum(tree => weight_of(tree))
}

spec fn weight_of<K, V>(tree: Tree<K, V>) -> Int {
  claim result > 0

  1 + tree.children.sum(child => weight_of(child))
}

proof fn slices_weigh_less<K, V>(trees: [Tree<K, V>], start: Int, middle: Int, end: Int) {
  require 0 <= start <= middle <= end <= trees.size
  claim weight(trees[start..middle]) + weight(trees[middle..end]) <= weight(trees)
}
