// Why each folder is regrouped from its own previous groups.

part of rangegroups

spec fn keeps_folders<K: Ordered, V>(
  trees: [Tree<K, V>],
  previous: [Node<K, V>],
  items: [Item<K, V>],
  limit: Int,
) -> Bool {
  opaque
  if is_row(previous, Range<K> {}) { folders_are_stable(trees, members(previous), items, limit) }
}

spec fn is_predecessor<K: Ordered, V>(
  found: read Item<K, V>?,
  trees: [Tree<K, V>],
  at: Int,
  previous: [Node<K, V>],
) -> Bool {
  (if found is some(item) { nests(item.children, Range<K> {}) })
    and if is_row(previous, Range<K> {})
        and not trees[at].children.is_empty()
        and predecessor(trees[..at], trees[at].key, members(previous)) is some(known) {
          found is some(item) and identical(item, known)
        }
}

proof fn members_are_sound<K: Ordered, V>(nodes: [Node<K, V>]) {
  require every node in nodes { is_sound(node) }
  claim every item in members(nodes) { is_row(item.children, Range<K> {}) }

  prove every node in nodes {
    every item in members_of(node) { is_row(item.children, Range<K> {}) }
  } by {
    if node is :group(inserted) { members_are_sound(inserted.children) }
  }
}

proof fn one_more_folder<K: Ordered, V>(
  trees: [Tree<K, V>],
  at: Int,
  previous: [Node<K, V>],
  items: [Item<K, V>],
  item: Item<K, V>,
  limit: Int,
) {
  require 0 <= at < trees.size, keeps_folders(trees[..at], previous, items, limit)
  require if is_row(previous, Range<K> {})
      and predecessor(trees[..at], trees[at].key, members(previous)) is some(known) {
    (trees[at].children.is_empty() and item.children.is_empty())
      or (keeps_groups(trees[at].children, known.children, item.children, limit)
        and keeps_folders(trees[at].children, known.children, members(item.children), limit))
  }

  claim keeps_folders(trees[..at + 1], previous, items + [item], limit)

  if is_row(previous, Range<K> {}) { members_are_sound(previous) }
}

proof fn folders_join<K: Ordered, V>(
  task: Refill<K, V>,
  middle: Int,
  end: Int,
  front: [Item<K, V>],
  back: [Item<K, V>],
) {
  spec trees = task.trees

  require 0 <= middle <= end <= trees.size, divides(trees, middle)
  require keeps_folders(trees[..middle], task.previous, front, task.limit)
  require keeps_folders(trees[middle..end], task.previous, back, task.limit)

  claim keeps_folders(trees[..end], task.previous, front + back, task.limit)
}

proof fn span_keeps_folders<K: Ordered, V>(
  task: Refill<K, V>,
  now: Filled<K, V>,
  span: Span<K, V>,
  between: [Item<K, V>],
  placed: [Item<K, V>],
) {
  spec inside = task.trees[span.start..span.end]

  require is_next(task, now, span),
    0 <= now.done <= span.start <= span.end,
    divides(task.trees, now.done)
  require keeps_folders(task.trees[..now.done], task.previous, members(now.nodes), task.limit)
  require keeps_folders(task.trees[now.done..span.start], task.previous, between, task.limit)
  require keeps_folders(inside, span.known.children, placed, task.limit)

  claim keeps_folders(
    task.trees[..span.end],
    task.previous,
    members(now.nodes) + between + placed,
    task.limit,
  )

  prove keeps_folders(inside, task.previous, placed, task.limit) by {
    if is_row(task.previous, Range<K> {}) {
      prove every tree in inside {
        identical(
          with_key(members(task.previous), tree.key),
          with_key(members(span.known.children), tree.key),
        )
      } by {
        key_is_in_its_group(task.previous, tree.key)
      }
    }
  }

  folders_join(task, now.done, span.start, members(now.nodes), between)
}
