// The steps of `settle` and `pack`, which both rebuild a row from its front.

part of rangegroups

// The items are the same, and the only groups that have gone were sparse.
spec fn preserves<K: Ordered, V>(before: [Node<K, V>], after: [Node<K, V>], limit: Int) -> Bool {
  opaque
  identical(members(after), members(before)) and every range: Range<K> {
    if has_group(before, range, limit) { has_group(after, range, limit) }
  }
}

spec fn item_shape<K, V>(item: Item<K, V>) -> Shape<K, V> {
  Shape { key: item.key, value: item.value, children: without_groups(item.children) }
}

proof fn shapes_of_members<K, V>(nodes: [Node<K, V>]) {
  claim identical(without_groups(nodes), members(nodes).map(item => item_shape(item)))

  if nodes.size > 0 {
    shapes_of_members(nodes[..nodes.size - 1])
    if nodes[nodes.size - 1] is :group(inserted) { shapes_of_members(inserted.children) }
  }
}

proof fn preserves_shapes<K: Ordered, V>(before: [Node<K, V>], after: [Node<K, V>], limit: Int) {
  require preserves(before, after, limit)

  about preserves(before, after, limit)
  claim identical(without_groups(after), without_groups(before))

  shapes_of_members(before)
}

proof fn preserves_between<K: Ordered, V>(
  whole: [Node<K, V>],
  front: [Node<K, V>],
  before: [Node<K, V>],
  after: [Node<K, V>],
  back: [Node<K, V>],
  limit: Int,
) {
  require preserves(whole, front + before + back, limit), preserves(before, after, limit)
  claim preserves(whole, front + after + back, limit)
}

// Whether nodes that start from `start` can follow those that are done, and stay within `bounds`.
spec fn can_resume<K: Ordered, V>(done: [Node<K, V>], start: K?, bounds: Range<K>) -> Bool {
  (if bounds.start is some(low) { start is some(key) and low <= key } else { true })
    and every node in done { start is not none and ends_by(node, start) }
}

proof fn rows_join<K: Ordered, V>(
  done: [Node<K, V>],
  more: [Node<K, V>],
  stretch: Range<K>,
  bounds: Range<K>,
) {
  require is_row(done, bounds), is_row(more, stretch)
  require more.is_empty() or can_resume(done, stretch.start, bounds)
  require every node in more { ends_by(node, bounds.end) }
  claim is_row(done + more, bounds)
}

// A key that separates two neighbors separates the whole row.
proof fn row_splits<K: Ordered, V>(
  front: [Node<K, V>],
  back: [Node<K, V>],
  bounds: Range<K>,
  key: K,
) {
  require is_row(front + back, bounds), not front.is_empty(), not back.is_empty()
  require ends_by(front[front.size - 1], key), starts_from(back[0], key)
  claim is_row(front, Range { start: bounds.start, end: key }),
    has_room(Range { start: bounds.start, end: key })
  claim is_row(back, Range { start: key, end: bounds.end }),
    has_room(Range { start: key, end: bounds.end })
}

proof fn row_has_parts<K: Ordered, V>(front: [Node<K, V>], back: [Node<K, V>], bounds: Range<K>) {
  claim is_row(front + back, bounds)
    == (is_row(front, bounds)
      and is_row(back, bounds)
      and every earlier in front, later in back { precedes(earlier, later) })
}

proof fn group_dissolves<K: Ordered, V>(
  front: [Node<K, V>],
  node: Node<K, V>,
  back: [Node<K, V>],
  bounds: Range<K>,
) {
  require is_row(front + [node] + back, bounds)
  claim if node is :group(inserted) { is_row(front + inserted.children + back, bounds) }

  if node is :group(inserted) {
    row_has_parts(front + [node], back, bounds)
    row_has_parts(front, [node], bounds)
    prove is_sound(node) and starts_from(node, bounds.start) and ends_by(node, bounds.end)
    prove (every earlier in front { precedes(earlier, node) })
      and every later in back { precedes(node, later) }
    prove is_row(inserted.children, bounds)
    row_has_parts(front, inserted.children, bounds)
    row_has_parts(front + inserted.children, back, bounds)
  }
}

// The row that a call was given.
spec data Row<K, V> { nodes: List<Node<K, V>>, bounds: Range<K>, limit: Int }

// The row's nodes before `at` have become those that are `done`, which end by `start`, and then the
// `open` ones, which are yet to be put in a group.
spec data Progress<K, V> { at: Int, done: List<Node<K, V>>, start: K?, open: List<Node<K, V>> }

spec fn is_partway<K: Ordered, V>(row: Row<K, V>, now: Progress<K, V>) -> Bool {
  opaque
  0 <= now.at <= row.nodes.size
    and can_pack(row.nodes, row.limit)
    and preserves(row.nodes, now.done + now.open + row.nodes[now.at..], row.limit)
    and is_row(now.done, row.bounds)
    and is_row(now.open + row.nodes[now.at..], Range { start: now.start, end: row.bounds.end })
    and (can_resume(now.done, now.start, row.bounds)
      or (now.open.is_empty() and now.at == row.nodes.size))
}

proof fn open_part_is_row<K: Ordered, V>(row: Row<K, V>, now: Progress<K, V>) {
  require is_partway(row, now), 0 <= now.at <= row.nodes.size
  claim is_row(now.open, Range { start: now.start, end: row.bounds.end })
  claim can_pack(now.open, row.limit)

  claim if now.at < row.nodes.size {
    every earlier in now.open { precedes(earlier, row.nodes[now.at]) }
  }
}

// The next node can join the open ones. If it's a group, so can its children, or it can end them.
proof fn row_goes_on<K: Ordered, V>(row: Row<K, V>, now: Progress<K, V>) {
  require is_partway(row, now), 0 <= now.at < row.nodes.size
  claim is_partway(row, Progress<K, V> {
    at: now.at + 1,
    done: now.done,
    start: now.start,
    open: now.open + [row.nodes[now.at]],
  })

  claim if row.nodes[now.at] is :group(inserted) and is_sparse(inserted.children.size, row.limit) {
    is_partway(row, Progress<K, V> {
      at: now.at + 1,
      done: now.done,
      start: now.start,
      open: now.open + inserted.children,
    })
  }

  claim if row.nodes[now.at] is :group(inserted) {
    is_row(now.open, Range { start: now.start, end: inserted.range.start })
  }

  (node, rest) = (row.nodes[now.at], row.nodes[now.at + 1..])
  if node is :group(inserted) and is_sparse(inserted.children.size, row.limit) {
    group_dissolves(now.open, node, rest, Range { start: now.start, end: row.bounds.end })
    preserves_between(row.nodes, now.done + now.open, [node], inserted.children, rest, row.limit)
  }
}

// Any number of the next nodes can join the open ones.
proof fn row_takes_nodes<K: Ordered, V>(row: Row<K, V>, now: Progress<K, V>, next: [Node<K, V>]) {
  require is_partway(row, now), 0 <= now.at, now.at + next.size <= row.nodes.size
  require identical(row.nodes[now.at..now.at + next.size], next)
  claim is_partway(row, Progress<K, V> { ..now, at: now.at + next.size, open: now.open + next })
}

proof fn row_keeps_group<K: Ordered, V>(row: Row<K, V>, now: Progress<K, V>, made: [Node<K, V>]) {
  require is_partway(row, now), 0 <= now.at < row.nodes.size
  require preserves(now.open, made, row.limit), made.is_empty() or not now.open.is_empty()
  require row.nodes[now.at] is :group(inserted)
    and is_row(made, Range { start: now.start, end: inserted.range.start })
  claim if row.nodes[now.at] is :group(inserted) {
    is_partway(row, Progress<K, V> {
      at: now.at + 1,
      done: now.done + made + [row.nodes[now.at]],
      start: inserted.range.end,
      open: [],
    })
  }

  (node, rest) = (row.nodes[now.at], row.nodes[now.at + 1..])
  preserves_between(row.nodes, now.done, now.open, made, row.nodes[now.at..], row.limit)
  if not now.open.is_empty() { prove precedes(now.open[0], node) }
  if node is :group(inserted) {
    group_follows(now.done, now.start, made, inserted, rest, row.bounds)
  }
}

proof fn group_follows<K: Ordered, V>(
  done: [Node<K, V>],
  start: K?,
  made: [Node<K, V>],
  kept: Group<K, V>,
  rest: [Node<K, V>],
  bounds: Range<K>,
) {
  spec node = Node<K, V>.group(kept)

  require is_row(done, bounds), can_resume(done, start, bounds)
  require is_row(made, Range { start, end: kept.range.start })
  require made.is_empty() or kept.range.start is not none
  require is_row([node] + rest, Range { start, end: bounds.end })

  claim is_row(done + made + [node], bounds)
  claim is_row(rest, Range { start: kept.range.end, end: bounds.end })
  claim rest.is_empty() or can_resume(done + made + [node], kept.range.end, bounds)
}

proof fn row_is_cut<K: Ordered, V>(
  row: Row<K, V>,
  now: Progress<K, V>,
  made: [Node<K, V>],
  end: K,
) {
  spec range = Range { start: now.start, end }

  require is_partway(row, now), 0 <= now.at < row.nodes.size, not now.open.is_empty()
  require ends_by(now.open[now.open.size - 1], end), starts_from(row.nodes[now.at], end)
  require preserves(now.open, made, row.limit), is_row(made, range) or not is_row(now.open, range)

  claim is_partway(row, Progress<K, V> { at: now.at, done: now.done + made, start: end, open: [] })

  preserves_between(row.nodes, now.done, now.open, made, row.nodes[now.at..], row.limit)
  row_splits(now.open, row.nodes[now.at..], Range { start: now.start, end: row.bounds.end }, end)
  rows_join(now.done, made, range, row.bounds)
}

proof fn row_ends<K: Ordered, V>(row: Row<K, V>, now: Progress<K, V>, made: [Node<K, V>]) {
  spec range = Range { start: now.start, end: row.bounds.end }

  require is_partway(row, now), now.at == row.nodes.size
  require preserves(now.open, made, row.limit),
    is_row(made, range),
    made.is_empty() or not now.open.is_empty()

  claim preserves(row.nodes, now.done + made, row.limit) and is_row(now.done + made, row.bounds)
}
