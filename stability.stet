// What it means to say that healthy groups stay.

part of rangegroups

// Healthy groups stay at this level of the tree, and in each folder below it.
pub spec fn is_stable<K: Ordered, V>(
  trees: [Tree<K, V>],
  previous: [Node<K, V>],
  nodes: [Node<K, V>],
  limit: Int,
) -> Bool {
  keeps_groups(trees, previous, nodes, limit)
    and folders_are_stable(trees, members(previous), members(nodes), limit)
}

// Each folder that has a sure predecessor keeps that one's healthy groups, and so on all the way
// down. `known` has the previous items, and `items` has the new one for each tree.
pub spec fn folders_are_stable<K: Ordered, V>(
  trees: [Tree<K, V>],
  known: [Item<K, V>],
  items: [Item<K, V>],
  limit: Int,
) -> Bool {
  opaque
  items.size == trees.size and every at, tree in trees {
    if predecessor(trees, at, known) is some(earlier) {
      keeps_groups(tree.children, earlier.children, items[at].children, limit)
        and folders_are_stable(
          tree.children,
          members(earlier.children),
          members(items[at].children),
          limit,
        )
    }
  }
}

// The previous item that the tree at `at` was, where there's nothing to guess.
pub spec fn predecessor<K: Ordered, V>(
  trees: [Tree<K, V>],
  at: Int,
  known: [Item<K, V>],
) -> Item<K, V>? {
  key = (try trees.get(at)).key
  items = with_key(known, key)
  items.get(try sure_position(namesakes_of(trees, key), count_of_key(trees[..at], key), items))
}

// Which of the previous items a tree was, where they and the trees of `run` all share one key. If
// it's the same folder as none of them, it's the one in its place in two cases. Either they're as
// many as before, and that one had its children's keys. Or there was only one, and it's no other's.
pub spec fn sure_position<K: Ordered, V>(run: [Tree<K, V>], at: Int, items: [Item<K, V>]) -> Int? {
  opaque
  same = range_list(0, items.size).first_where(was => is_same_folder(run, at, items, was))
  if same is some(was) { return was }
  is_unchanged = has_keys_of(try run.get(at), try items.get(at)) and run.size == items.size
  is_taken = any other in 0..run.size { is_same_folder(run, other, items, at) }
  if is_unchanged or (items.size == 1 and not is_taken) { at } else { none }
}

// The tree and the item have the same children's keys, and no other tree or item has those.
pub spec fn is_same_folder<K: Ordered, V>(
  run: [Tree<K, V>],
  at: Int,
  items: [Item<K, V>],
  was: Int,
) -> Bool {
  0 <= at < run.size
    and 0 <= was < items.size
    and (every i, tree in run { has_keys_of(tree, items[was]) == (i == at) })
    and every i, item in items { has_keys_of(run[at], item) == (i == was) }
}

pub spec fn has_keys_of<K, V>(tree: Tree<K, V>, item: Item<K, V>) -> Bool {
  identical(tree.children.map(child => child.key), member_keys(item.children))
}

pub spec fn namesakes_of<K: Ordered, V>(trees: [Tree<K, V>], key: K) -> [Tree<K, V>] {
  trees.filter(tree => tree.key == key)
}

pub spec fn count_of_key<K: Ordered, V>(trees: [Tree<K, V>], key: K) -> Int {
  trees.count(tree => tree.key == key)
}

pub spec fn member_keys<K, V>(nodes: [Node<K, V>]) -> [K] { members(nodes).map(item => item.key) }

// Each previous group that's still healthy is among the nodes, unless it would hold all the trees.
pub spec fn keeps_groups<K: Ordered, V>(
  trees: [Tree<K, V>],
  previous: [Node<K, V>],
  nodes: [Node<K, V>],
  limit: Int,
) -> Bool {
  every range: Range<K> {
    if has_healthy(previous, range, trees, limit) {
      has_group(nodes, range, limit) or every tree in trees { range.has(tree.key) }
    }
  }
}

// Whether a previous group has this range, and is neither too full nor too sparse with these trees.
pub spec fn has_healthy<K: Ordered, V>(
  previous: [Node<K, V>],
  range: Range<K>,
  trees: [Tree<K, V>],
  limit: Int,
) -> Bool {
  any node in previous {
    node is :group(known)
      and ((identical(known.range, range) and is_healthy(node, trees, limit))
        or has_healthy(known.children, range, trees_in(trees, known.range), limit))
  }
}

// A group of items is judged by the trees that are now in its range. A group of groups is judged
// only if its size can't have changed: its groups are all healthy, however deep each is, and no
// tree has come between them.
pub spec fn is_healthy<K: Ordered, V>(node: Node<K, V>, trees: [Tree<K, V>], limit: Int) -> Bool {
  :group(known) = node else return false
  inside = trees_in(trees, known.range)
  if levels(known.children) == 0 { return is_healthy_size(inside.size, limit) }
  is_healthy_size(known.children.size, limit) and is_steady(known.children, inside, limit)
}

pub spec fn is_steady<K: Ordered, V>(
  previous: [Node<K, V>],
  trees: [Tree<K, V>],
  limit: Int,
) -> Bool {
  (every node in previous { is_healthy(node, trees, limit) }) and every tree in trees {
    any node in previous { node is :group(known) and known.range.has(tree.key) }
  }
}

pub spec fn trees_in<K: Ordered, V>(trees: [Tree<K, V>], range: Range<K>) -> [Tree<K, V>] {
  trees.filter(tree => range.has(tree.key))
}

// How many levels of groups there are above the deepest item.
pub spec fn levels<K, V>(nodes: [Node<K, V>]) -> Int {
  claim result >= 0 and every node in nodes { levels_of(node) <= result }
  claim result == 0 or any node in nodes { levels_of(node) == result }

  if nodes.is_empty() { return 0 }
  max(levels(nodes[..nodes.size - 1]), levels_of(nodes[nodes.size - 1]))
}

pub spec fn levels_of<K, V>(node: Node<K, V>) -> Int {
  claim result >= 0

  if node is :group(inserted) { levels(inserted.children) + 1 } else { 0 }
}

pub spec fn is_healthy_size(size: Int, limit: Int) -> Bool {
  size <= limit and not is_sparse(size, limit)
}

pub spec fn is_sparse(size: Int, limit: Int) -> Bool { size < 2 or size * 4 < limit }

// Whether a group that isn't sparse has this range, among these siblings or in their groups.
pub spec fn has_group<K, V>(nodes: [Node<K, V>], range: Range<K>, limit: Int) -> Bool {
  any node in nodes { is_or_has_group(node, range, limit) }
}

pub spec fn is_or_has_group<K, V>(node: Node<K, V>, range: Range<K>, limit: Int) -> Bool {
  :group(inserted) = node else return false
  (identical(inserted.range, range) and not is_sparse(inserted.children.size, limit))
    or has_group(inserted.children, range, limit)
}
