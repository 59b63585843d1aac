// Why each folder is regrouped from its own previous groups.

part of rangegroups

// What `folders_are_stable` says, if the previous grouping is a row, as every earlier result is. In
// one that isn't, a key may not lead to its item, so nothing is promised.
spec fn folders_are_stable_if_row<K: Ordered, V>(
  trees: [Tree<K, V>],
  previous: [Node<K, V>],
  items: [Item<K, V>],
  limit: Int,
) -> Bool {
  opaque
  if is_row(previous, Range<K> {}) { folders_are_stable(trees, members(previous), items, limit) }
}

// `found` is fit to regroup from, and it's the predecessor of the folder at `at` if that has one.
spec fn is_predecessor<K: Ordered, V>(
  found: read Item<K, V>?,
  trees: [Tree<K, V>],
  at: Int,
  previous: [Node<K, V>],
) -> Bool {
  (if found is some(item) { nests(item.children, Range<K> {}) })
    and if is_row(previous, Range<K> {})
        and not trees[at].children.is_empty()
        and predecessor(trees, at, members(previous)) is some(known) {
          found is some(item) and identical(item, known)
        }
}

// The children of each item in a row are a row too.
proof fn members_are_sound<K: Ordered, V>(nodes: [Node<K, V>]) {
  require every node in nodes { is_sound(node) }
  claim every item in members(nodes) { is_row(item.children, Range<K> {}) }

  prove every node in nodes {
    every item in members_of(node) { is_row(item.children, Range<K> {}) }
  } by {
    if node is :group(inserted) { members_are_sound(inserted.children) }
  }
}

// The trees from `start` to `end` are all those with one key, so counting that key gives positions.
proof fn run_is_counted<K: Ordered, V>(trees: [Tree<K, V>], start: Int, end: Int) {
  require 0 <= start < end <= trees.size
  require every at, tree in trees { (tree.key == trees[start].key) == (start <= at < end) }
  claim every at in start..end { count_of_key(trees[..at], trees[at].key) == at - start }
  claim identical(namesakes_of(trees, trees[start].key), trees[start..end])
}

// The item was made from the tree at `at`, starting from that tree's predecessor if it has one.
spec fn is_regrouped_from_predecessor<K: Ordered, V>(
  trees: [Tree<K, V>],
  at: Int,
  previous: [Node<K, V>],
  item: Item<K, V>,
  limit: Int,
) -> Bool {
  opaque
  if is_row(previous, Range<K> {}) and predecessor(trees, at, members(previous)) is some(known) {
    (trees[at].children.is_empty() and item.children.is_empty())
      or (keeps_groups(trees[at].children, known.children, item.children, limit)
        and folders_are_stable_if_row(
          trees[at].children,
          known.children,
          members(item.children),
          limit,
        ))
  }
}

// If each item was regrouped from its predecessor, all the folders are stable.
proof fn predecessors_give_stability<K: Ordered, V>(
  trees: [Tree<K, V>],
  previous: [Node<K, V>],
  items: [Item<K, V>],
  limit: Int,
) {
  require items.size == trees.size
  require every at, item in items {
    is_regrouped_from_predecessor(trees, at, previous, item, limit)
  }

  claim folders_are_stable_if_row(trees, previous, items, limit)

  if is_row(previous, Range<K> {}) { members_are_sound(previous) }
}

// A tree's predecessor depends only on the trees with its key, which are all on its side.
proof fn predecessor_in_part<K: Ordered, V>(
  front: [Tree<K, V>],
  back: [Tree<K, V>],
  at: Int,
  known: [Item<K, V>],
) {
  require 0 <= at < front.size + back.size
  require every earlier in front, later in back { earlier.key != later.key }
  claim if at < front.size {
    identical(predecessor(front + back, at, known), predecessor(front, at, known))
  } else {
    identical(predecessor(front + back, at, known), predecessor(back, at - front.size, known))
  }

  key = (front + back)[at].key
  if at >= front.size {
    prove namesakes_of(front, key).is_empty() and count_of_key(front, key) == 0
  }
}

// Two neighboring runs of stable folders make one, if no key is in both.
proof fn folders_join<K: Ordered, V>(
  task: Refill<K, V>,
  middle: Int,
  end: Int,
  front: [Item<K, V>],
  back: [Item<K, V>],
) {
  spec trees = task.trees

  require 0 <= middle <= end <= trees.size, divides(trees, middle)
  require folders_are_stable_if_row(trees[..middle], task.previous, front, task.limit)
  require folders_are_stable_if_row(trees[middle..end], task.previous, back, task.limit)

  claim folders_are_stable_if_row(trees[..end], task.previous, front + back, task.limit)

  known = members(task.previous)
  prove every at in 0..end {
    if at < middle {
      identical(predecessor(trees[..end], at, known), predecessor(trees[..middle], at, known))
    } else {
      identical(
        predecessor(trees[..end], at, known),
        predecessor(trees[middle..end], at - middle, known),
      )
    }
  } by {
    predecessor_in_part(trees[..middle], trees[middle..end], at, known)
  }
}

// The folders are still stable once one more previous group has been refilled. The predecessors of
// those in its range are all inside it.
proof fn span_has_stable_folders<K: Ordered, V>(
  task: Refill<K, V>,
  now: Filled<K, V>,
  span: Span<K, V>,
  between: [Item<K, V>],
  placed: [Item<K, V>],
) {
  spec inside = task.trees[span.start..span.end]

  require is_next(task, now, span),
    0 <= now.done <= span.start <= span.end,
    divides(task.trees, now.done)
  require folders_are_stable_if_row(
    task.trees[..now.done],
    task.previous,
    members(now.nodes),
    task.limit,
  )
  require folders_are_stable_if_row(
    task.trees[now.done..span.start],
    task.previous,
    between,
    task.limit,
  )
  require folders_are_stable_if_row(inside, span.known.children, placed, task.limit)

  claim folders_are_stable_if_row(
    task.trees[..span.end],
    task.previous,
    members(now.nodes) + between + placed,
    task.limit,
  )

  prove folders_are_stable_if_row(inside, task.previous, placed, task.limit) by {
    if is_row(task.previous, Range<K> {}) {
      prove every tree in inside {
        identical(
          with_key(members(task.previous), tree.key),
          with_key(members(span.known.children), tree.key),
        )
      } by {
        key_is_in_its_group(task.previous, tree.key)
      }
    }
  }

  folders_join(task, now.done, span.start, members(now.nodes), between)
}
