// The steps of `arrange`, `refill` and `place`.

part of rangegroups

// What `keeps_groups` says, without its exception for a group that holds all the trees. Only
// `arrange` removes that one, at the very end.
spec fn keeps_even_a_sole_group<K: Ordered, V>(
  trees: [Tree<K, V>],
  previous: [Node<K, V>],
  nodes: [Node<K, V>],
  limit: Int,
) -> Bool {
  opaque
  every range: Range<K> {
    if has_healthy(previous, range, trees, limit) { has_group(nodes, range, limit) }
  }
}

// The refilled row has the size that `is_healthy` goes by.
spec fn has_due_size<K: Ordered, V>(
  trees: [Tree<K, V>],
  previous: [Node<K, V>],
  nodes: [Node<K, V>],
  limit: Int,
) -> Bool {
  (if levels(previous) == 0 { nodes.size == trees.size and levels(nodes) == 0 })
    and if is_steady(previous, trees, limit) and is_healthy_size(previous.size, limit) {
      nodes.size == previous.size
    }
}

// The nodes are an item for each tree, with no groups beside them.
spec fn are_items_of<K: Ordered, V>(trees: [Tree<K, V>], nodes: [Node<K, V>]) -> Bool {
  nodes.size == trees.size
    and identical(without_groups(nodes), shapes_of(trees))
    and every at, node in nodes {
      is_sound(node) and node is :item(item) and item.key == trees[at].key
    }
}

// What a call was given.
spec data Refill<K, V> {
  trees: List<Tree<K, V>>,
  previous: List<Node<K, V>>,
  bounds: Range<K>,
  limit: Int,
}

// The previous nodes before `at` have been passed, and the trees before `done` have become `nodes`.
spec data Filled<K, V> { at: Int, done: Int, nodes: List<Node<K, V>> }

// A previous group, and the positions of the trees that are in its range.
spec data Span<K, V> { known: Group<K, V>, start: Int, end: Int }

// The call was given what it requires.
spec fn is_valid<K: Ordered, V>(task: Refill<K, V>) -> Bool {
  are_sorted(task.trees)
    and nests(task.previous, task.bounds)
    and every tree in task.trees { task.bounds.has(tree.key) }
}

// All that `place` claims holds of the part that it has done.
spec fn is_refilled<K: Ordered, V>(task: Refill<K, V>, now: Filled<K, V>) -> Bool {
  opaque
  0 <= now.at <= task.previous.size
    and 0 <= now.done <= task.trees.size
    and is_valid(task)
    and is_in_step(task, now.at, now.done)
    and is_in_order(task, now)
    and identical(without_groups(now.nodes), shapes_of(task.trees[..now.done]))
    and keeps_even_a_sole_group(task.trees, task.previous[..now.at], now.nodes, task.limit)
    and folders_are_stable_if_row(
      task.trees[..now.done],
      task.previous,
      members(now.nodes),
      task.limit,
    )
    and (if levels(task.previous) == 0 { now.nodes.is_empty() and now.done == 0 })
    and if is_steady(task.previous, task.trees, task.limit) { now.nodes.size == now.at }
}

// The two positions divide the trees and the previous groups at the same key.
spec fn is_in_step<K: Ordered, V>(task: Refill<K, V>, at: Int, done: Int) -> Bool {
  opaque
  (every i, node in task.previous, j, tree in task.trees {
    if node is :group(known) {
      (if i < at and j >= done { ends_by(node, tree.key) })
        and if i >= at and j < done { known.range.start is some(start) and tree.key < start }
    }
  }) and divides(task.trees, done)
}

// No key is on both sides of this position.
spec fn divides<K: Ordered, V>(trees: [Tree<K, V>], at: Int) -> Bool {
  every i, earlier in trees, j, later in trees {
    if i < at <= j { earlier.key < later.key }
  }
}

// The nodes are a row, and come before the trees and the previous groups that are left.
spec fn is_in_order<K: Ordered, V>(task: Refill<K, V>, now: Filled<K, V>) -> Bool {
  opaque
  is_row(now.nodes, task.bounds)
    and (every node in now.nodes, j, tree in task.trees {
      if j >= now.done { ends_by(node, tree.key) }
    })
    and every node in now.nodes, i, later in task.previous {
      if i >= now.at and later is :group(_) { precedes(node, later) }
    }
}

// The span is that of the next previous node.
spec fn is_next<K: Ordered, V>(task: Refill<K, V>, now: Filled<K, V>, span: Span<K, V>) -> Bool {
  0 <= now.at < task.previous.size
    and task.previous[now.at] is :group(known)
    and identical(known, span.known)
    and 0 <= span.start <= task.trees.size
    and 0 <= span.end <= task.trees.size
    and every j, tree in task.trees {
      (j < span.start) == (known.range.start is some(start) and tree.key < start)
        and (j >= span.end) == (known.range.end is some(end) and tree.key >= end)
    }
}

// A previous item has no range, so passing it changes nothing.
proof fn refill_skips_item<K: Ordered, V>(task: Refill<K, V>, now: Filled<K, V>) {
  require is_refilled(task, now), 0 <= now.at < task.previous.size
  claim if task.previous[now.at] is :item(_) { is_refilled(task, Filled { ..now, at: now.at + 1 }) }
}

// The next group can be refilled with the trees of its span.
proof fn span_is_next<K: Ordered, V>(task: Refill<K, V>, now: Filled<K, V>, span: Span<K, V>) {
  require is_refilled(task, now), is_next(task, now, span)
  claim now.done <= span.start <= span.end and is_valid(Refill {
    trees: task.trees[span.start..span.end],
    previous: span.known.children,
    bounds: span.known.range,
    limit: task.limit,
  })

  span_keeps_step(task, now, span)
}

// The end of a span divides the trees and the previous groups at the same key.
proof fn span_keeps_step<K: Ordered, V>(task: Refill<K, V>, now: Filled<K, V>, span: Span<K, V>) {
  require is_valid(task),
    is_in_step(task, now.at, now.done),
    is_next(task, now, span),
    0 <= now.done <= task.trees.size
  claim now.done <= span.start <= span.end
  claim is_in_step(task, now.at + 1, span.end)
  claim if is_steady(task.previous, task.trees, task.limit) { now.done == span.start }
}

// The items before a span, and then what it became, go on from the row so far.
proof fn span_keeps_order<K: Ordered, V>(
  task: Refill<K, V>,
  now: Filled<K, V>,
  span: Span<K, V>,
  between: [Node<K, V>],
  placed: [Node<K, V>],
) {
  require is_valid(task),
    is_in_order(task, now),
    is_next(task, now, span),
    0 <= now.done <= span.start <= span.end
  require are_items_of(task.trees[now.done..span.start], between), is_row(placed, span.known.range)
  claim is_in_order(task, Filled {
    at: now.at + 1,
    done: span.end,
    nodes: now.nodes + between + placed,
  })

  next = task.previous[now.at]
  front = now.nodes + between
  items_follow(task, now, span.start, between)
  prove every node in front { precedes(node, next) }
  rows_join(front, placed, span.known.range, task.bounds)
  prove every node in front + placed { ends_by(node, span.known.range.end) }
}

// The items of the next trees go on from the row so far.
proof fn items_follow<K: Ordered, V>(
  task: Refill<K, V>,
  now: Filled<K, V>,
  end: Int,
  items: [Node<K, V>],
) {
  require is_valid(task), is_in_order(task, now), 0 <= now.done <= end <= task.trees.size
  require are_items_of(task.trees[now.done..end], items)
  claim is_row(now.nodes + items, task.bounds)
}

// The nodes are just one group, with these children and this range.
spec fn is_group_of<K, V>(children: [Node<K, V>], range: Range<K>, nodes: [Node<K, V>]) -> Bool {
  nodes.size == 1
    and nodes[0] is :group(only)
    and identical(only.range, range)
    and identical(only.children, children)
}

// The refilled children are in a group with this range if their number is healthy, and else loose.
spec fn is_placed<K, V>(
  children: [Node<K, V>],
  range: Range<K>,
  placed: [Node<K, V>],
  limit: Int,
) -> Bool {
  if not is_healthy_size(children.size, limit) { return identical(placed, children) }
  is_group_of(children, range, placed)
}

// Placing a group's refilled children keeps it if it's healthy, and every healthy group inside it.
proof fn healthy_is_placed<K: Ordered, V>(
  trees: [Tree<K, V>],
  known: Group<K, V>,
  children: [Node<K, V>],
  placed: [Node<K, V>],
  limit: Int,
) {
  spec node = Node<K, V>.group(known)
  spec inside = trees_in(trees, known.range)

  require is_placed(children, known.range, placed, limit)
  require keeps_even_a_sole_group(inside, known.children, children, limit),
    has_due_size(inside, known.children, children, limit)

  claim keeps_even_a_sole_group(trees, [node], placed, limit)
  claim if is_healthy(node, trees, limit) { is_healthy_size(children.size, limit) }
}

// One turn of the loop in `place`, for a previous group.
proof fn refill_takes_group<K: Ordered, V>(
  task: Refill<K, V>,
  now: Filled<K, V>,
  span: Span<K, V>,
  between: [Node<K, V>],
  children: [Node<K, V>],
  placed: [Node<K, V>],
) {
  spec inside = task.trees[span.start..span.end]
  spec nodes = now.nodes + between + placed

  require is_refilled(task, now), is_next(task, now, span), 0 <= now.done <= span.start <= span.end
  require are_items_of(task.trees[now.done..span.start], between)
  require is_row(children, span.known.range), identical(without_groups(children), shapes_of(inside))
  require keeps_even_a_sole_group(inside, span.known.children, children, task.limit),
    has_due_size(inside, span.known.children, children, task.limit)
  require folders_are_stable_if_row(
    task.trees[now.done..span.start],
    task.previous,
    members(between),
    task.limit,
  )
  require folders_are_stable_if_row(inside, span.known.children, members(children), task.limit)
  require is_placed(children, span.known.range, placed, task.limit)

  claim is_refilled(task, Filled { at: now.at + 1, done: span.end, nodes })
  claim if is_steady(task.previous, task.trees, task.limit) {
    between.is_empty() and is_healthy_size(children.size, task.limit)
  }

  prove identical(without_groups(nodes), shapes_of(task.trees[..span.end]))

  span_keeps_step(task, now, span)
  span_keeps_order(task, now, span, between, placed)
  slice_is_range(task.trees, span.known.range, span.start, span.end)
  healthy_is_placed(task.trees, span.known, children, placed, task.limit)
  prove levels(task.previous) >= levels_of(task.previous[now.at]) > 0
  keeps_one_more(task, now, between, placed)
  span_has_stable_folders(task, now, span, members(between), members(placed))
}

// The healthy groups of one more previous node are kept, along with those before it.
proof fn keeps_one_more<K: Ordered, V>(
  task: Refill<K, V>,
  now: Filled<K, V>,
  between: [Node<K, V>],
  placed: [Node<K, V>],
) {
  require 0 <= now.at < task.previous.size
  require keeps_even_a_sole_group(task.trees, task.previous[..now.at], now.nodes, task.limit)
  require keeps_even_a_sole_group(task.trees, [task.previous[now.at]], placed, task.limit)
  claim keeps_even_a_sole_group(
    task.trees,
    task.previous[..now.at + 1],
    now.nodes + between + placed,
    task.limit,
  )
}

// The items after the last previous group complete the row.
proof fn refill_ends<K: Ordered, V>(task: Refill<K, V>, now: Filled<K, V>, rest: [Node<K, V>]) {
  spec nodes = now.nodes + rest

  require is_refilled(task, now), now.at == task.previous.size, 0 <= now.done <= task.trees.size
  require are_items_of(task.trees[now.done..], rest)
  require folders_are_stable_if_row(
    task.trees[now.done..],
    task.previous,
    members(rest),
    task.limit,
  )

  claim folders_are_stable_if_row(task.trees, task.previous, members(nodes), task.limit) by {
    folders_join(task, now.done, task.trees.size, members(now.nodes), members(rest))
  }

  claim is_row(nodes, task.bounds), identical(without_groups(nodes), shapes_of(task.trees))
  claim keeps_even_a_sole_group(task.trees, task.previous, nodes, task.limit)
  claim has_due_size(task.trees, task.previous, nodes, task.limit)
  claim if is_steady(task.previous, task.trees, task.limit) {
    rest.is_empty() and nodes.size == task.previous.size
  }

  items_follow(task, now, task.trees.size, rest)
  if now.done < task.trees.size {
    prove every node in task.previous {
      not (node is :group(known) and known.range.has(task.trees[now.done].key))
    }
  }
}

// The trees of a span are those in its range.
proof fn slice_is_range<K: Ordered, V>(trees: [Tree<K, V>], range: Range<K>, start: Int, end: Int) {
  require 0 <= start <= end <= trees.size
  require every at, tree in trees { range.has(tree.key) == (start <= at < end) }
  claim identical(trees_in(trees, range), trees[start..end])
}

// A row that has all the trees has them all within its range.
proof fn holds_every_tree<K: Ordered, V>(
  trees: [Tree<K, V>],
  nodes: [Node<K, V>],
  range: Range<K>,
) {
  require is_row(nodes, range), identical(without_groups(nodes), shapes_of(trees))
  claim every tree in trees { range.has(tree.key) }

  shapes_of_members(nodes)
  prove every node in nodes {
    every item in members_of(node) { range.has(item.key) }
  } by {
    members_are_within(node)
  }
}
