// Builds the groups, a level at a time from the items up.
//
// The groups under one node are much like a B-tree, with two differences. A sparse group never
// takes from a healthy neighbor, since that would change the neighbor. And a group with no children
// or only one isn't made, so a row can have a gap between two ranges, or a lower node among its
// groups.

part of rangegroups

data Rules<K> { limit: Limit, style: Style<K> }

// Groups the children of one of the user's nodes.
fn arrange<K: Ordered + Copy + Owned, V: Copy + Owned>(
  trees: [Tree<K, V>],
  previous: [Node<K, V>],
  rules: Rules<K>,
) -> List<Node<K, V>> {
  proved require are_sorted(trees), nests(previous, Range<K> {})
  proved require ties_fit(trees, rules.limit)
  claim result.size <= rules.limit and all_follow(result, rules)
  claim identical(without_groups(result), shapes_of(trees))
  claim is_row(result, Range<K> {})
  claim if trees.size <= rules.limit and levels(previous) == 0 { levels(result) == 0 }
  claim keeps_groups(trees, previous, result, rules.limit)
  claim keeps_folders(trees, previous, members(result), rules.limit)
  claim terminates
  decreases (weight(trees), 2, 0)

  everything = Range<K> {}

  // allow(deep-input): each call goes one level down the user's tree or the previous groups.
  var nodes = refill(trees, previous, everything, 0, rules)
  proof ties_carry_over(trees, rules.limit)
  while nodes.size == 1 and edit nodes[0] is :group(only) {
    invariant keeps_groups(trees, previous, nodes, rules.limit)
    invariant keeps_folders(trees, previous, members(nodes), rules.limit)
    invariant if levels(previous) == 0 { nodes.size == trees.size and levels(nodes) == 0 }
    decreases levels(nodes)

    proof holds_every_tree(trees, only.children, only.range)
    children = replace(edit only.children, [])
    (origins, level) = (List.filled(children.size, 0), height(children))
    nodes = settle(children, origins, level, everything, rules)
  }

  while nodes.size > rules.limit {
    invariant if trees.size <= rules.limit and levels(previous) == 0 {
      nodes.size == trees.size and levels(nodes) == 0
    }

    nodes = pack(nodes, everything, rules)
  }

  nodes
}

// Puts the trees, which are all within `bounds`, into the previous groups, and mends those from the
// bottom up. The row that it returns may be too long or too short, which is its parent's concern.
// It's too short if it has fewer than `fewest` nodes.
fn refill<K: Ordered + Copy + Owned, V: Copy + Owned>(
  trees: [Tree<K, V>],
  previous: [Node<K, V>],
  bounds: Range<K>,
  fewest: Int,
  rules: Rules<K>,
) -> List<Node<K, V>> {
  proved require are_sorted(trees), nests(previous, bounds), trees.all(tree => bounds.has(tree.key))
  proved require ties_fit(trees, rules.limit), fewest <= cuts.min_size(rules.limit)
  claim all_follow(result, rules)
  claim identical(without_groups(result), shapes_of(trees))
  claim is_row(result, bounds)
  claim keeps_all_groups(trees, previous, result, rules.limit)
  claim has_due_size(trees, previous, result, rules.limit)
  claim keeps_folders(trees, previous, members(result), rules.limit)
  decreases (weight(trees), 1, levels(previous))

  min_size = cuts.min_size(rules.limit)
  var nodes = List<Node<K, V>>(), origins = List<Int>(), done = 0
  spec task = Refill { trees, previous, bounds, limit: rules.limit }
  for at, node in previous {
    invariant 0 <= done <= trees.size and is_refilled(task, Filled { at, done, nodes })
    invariant origins.size == nodes.size
      and every origin in origins { 0 <= origin <= levels(previous) }
    invariant if is_steady(previous, trees, rules.limit) {
      every origin in origins { origin == 0 }
    }

    spec now = Filled { at, done, nodes }
    proof refill_skips_item(task, now)
    :group(known) = node else continue
    start = if known.range.start is some(key) { count_below(trees, key) } else { 0 }
    end = if known.range.end is some(key) { count_below(trees, key) } else { trees.size }
    spec span = Span { known, start, end }
    proof span_is_next(task, now, span)
    proof slices_weigh_less(trees, done, start, end)
    between = to_items(trees[done..start], previous, rules)
    children = refill(trees[start..end], known.children, known.range, min_size, rules)
    spec refilled = children
    is_kept = min_size <= children.size <= rules.limit
    placed = if is_kept { enclose(children, known.range, rules) } else { children }
    proof refill_takes_group(task, now, span, between, refilled, placed)

    // A group also stays if its children have all merged into one, which then has its range.
    has_stayed = is_kept or is_healthy_group(placed, known.range, min_size)
    origins.grow_by(between.size, 0)
    origins.grow_by(placed.size, if has_stayed { 0 } else { height(previous[at..at + 1]) })
    nodes.append(between)
    nodes.append(placed)
    done = end
  }

  spec last = Filled { at: previous.size, done, nodes }
  rest = to_items(trees[done..], previous, rules)
  proof refill_ends(task, last, rest)
  origins.grow_by(rest.size, 0)
  nodes.append(rest)
  proof ties_carry_over(trees, rules.limit)
  level = height(previous)
  settled = settle(nodes, origins, level, bounds, rules)

  // Depth counts only in a row that has to change anyway. Putting its shallow neighbors under one
  // group adds no level, and may make room.
  if fewest <= settled.size <= rules.limit {
    settled
  } else {
    even_out(settled, level, bounds, rules)
  }
}

fn is_healthy_group<K: Ordered, V>(nodes: [Node<K, V>], range: Range<K>, min_size: Int) -> Bool {
  [:group(only)] = nodes else return false
  only.range == range and only.children.size >= min_size
}

fn count_below<K: Ordered, V>(trees: [Tree<K, V>], key: K) -> Int {
  claim 0 <= result <= trees.size
  claim if are_sorted(trees) {
    every at, tree in trees { (at < result) == (tree.key < key) }
  }

  trees.partition_point(tree => tree.key < key)
}

// Makes an item of each tree. Its children start from the groups of its predecessor.
fn to_items<K: Ordered + Copy + Owned, V: Copy + Owned>(
  trees: [Tree<K, V>],
  previous: [Node<K, V>],
  rules: Rules<K>,
) -> List<Node<K, V>> {
  proved require are_sorted(trees), nests(previous, Range<K> {})
  proved require ties_fit(trees, rules.limit)
  claim all_follow(result, rules)
  claim are_items_of(trees, result)
  claim keeps_folders(trees, previous, members(result), rules.limit)
  decreases (weight(trees), 0, 0)

  earlier = predecessors(trees, previous)
  var nodes = List<Node<K, V>>()
  for at, tree in trees {
    invariant members(nodes).size == at and every done, item in members(nodes) {
      keeps_folder(trees, done, previous, item, rules.limit)
    }

    children = if tree.children.is_empty() {
      List<Node<K, V>>()
    } else if earlier[at] is some(known) {
      arrange(tree.children, known.children, rules)
    } else {
      arrange(tree.children, List<Node<K, V>>(), rules)
    }

    item = Item { key: tree.key, value: tree.value, children }
    nodes.push(:item(item))
  }

  proof each_folder_is_kept(trees, previous, members(nodes), rules.limit)
  nodes
}

// Mends a row whose groups are up to `level` high. A node's origin is the height of the group that
// it was let out of, or 0 if it's one of the row's own. The row's own healthy groups stay as they
// are, however deep. Each stretch between them is grouped afresh, as high as its highest origin, or
// else as high as the row.
fn settle<K: Ordered + Copy + Owned, V: Copy + Owned>(
  take nodes: List<Node<K, V>>,
  origins: [Int],
  level: Int,
  bounds: Range<K>,
  rules: Rules<K>,
) -> List<Node<K, V>> {
  spec is_whole = are_healthy(old nodes, rules.limit) and every origin in origins { origin == 0 }

  proved require all_follow(nodes, rules), level >= 0
  proved require origins.size == nodes.size and every origin in origins { 0 <= origin <= level }
  proved require is_row(nodes, bounds), can_pack(nodes, rules.limit)
  claim all_follow(result, rules)
  claim preserves(old nodes, result, rules.limit)
  claim is_row(result, bounds)
  claim if level == 0 or is_whole { identical(result, old nodes) }
  claim if are_level(old nodes, origins, level) { levels(result) <= level }
  claim terminates
  decreases (level, 1)

  if level == 0 { return nodes }
  var settled = List<Node<K, V>>(), loose = List<Node<K, V>>(), start = copy bounds.start
  var highest = 0
  spec row = Row { nodes, bounds, limit: rules.limit }
  for at, node in take nodes {
    // The nodes that have been passed are now the settled ones, and then the loose ones.
    invariant is_partway(row, Progress { at, done: settled, start, open: loose })
    invariant all_follow(settled, rules) and all_follow(loose, rules)
    invariant 0 <= highest <= level
    invariant if are_level(old nodes, origins, level) {
      (highest == 0 or highest == level)
        and are_below(settled, level + 1)
        and are_below(loose, level)
    }

    invariant if is_whole { loose.is_empty() and identical(settled, (old nodes)[..at]) }

    spec now = Progress { at, done: settled, start, open: loose }
    proof row_goes_on(row, now)
    highest = max(highest, origins[at])
    match take node {
      :group(inserted) => if origins[at] > 0 {
        loose.push(:group(inserted))
      } else if inserted.children.size < cuts.min_size(rules.limit) {
        loose.append(take inserted.children)
      } else {
        proof open_part_is_row(row, now)
        stretch = Range { start, end: inserted.range.start }

        // allow(deep-input): gather settles its nodes one level lower.
        gathered =
          gather(replace(edit loose, []), if highest > 0 { highest } else { level }, stretch, rules)
        proof row_keeps_group(row, now, gathered)
        settled.append(gathered)
        start = inserted.range.end
        highest = 0
        settled.push(:group(inserted))
      }
      :item(item) => loose.push(:item(item))
    }
  }

  spec last = Progress { at: row.nodes.size, done: settled, start, open: loose }
  proof open_part_is_row(row, last)
  stretch = Range { start, end: bounds.end }
  gathered = gather(loose, if highest > 0 { highest } else { level }, stretch, rules)
  proof row_ends(row, last, gathered)
  settled.append(gathered)
  settled
}

// Makes a row of groups that are `level` high, by grouping the lower nodes between them.
fn even_out<K: Ordered + Copy + Owned, V: Copy + Owned>(
  take nodes: List<Node<K, V>>,
  level: Int,
  bounds: Range<K>,
  rules: Rules<K>,
) -> List<Node<K, V>> {
  proved require all_follow(nodes, rules), level >= 0
  proved require is_row(nodes, bounds), can_pack(nodes, rules.limit)
  claim all_follow(result, rules)
  claim preserves(old nodes, result, rules.limit)
  claim is_row(result, bounds)
  claim if level == 0 { identical(result, old nodes) }
  claim if levels(old nodes) <= level { levels(result) <= level }
  claim terminates
  decreases (level, 2)

  if level == 0 { return nodes }
  origins = nodes.map(
    node => if node is :group(inserted) and height(inserted.children) < level - 1 {
      level
    } else {
      0
    }
  )
  settle(nodes, origins, level, bounds, rules)
}

// Groups the nodes of one stretch. They may come from several parents, and sparse groups that have
// just become neighbors are merged first.
fn gather<K: Ordered + Copy + Owned, V: Copy + Owned>(
  take loose: List<Node<K, V>>,
  level: Int,
  stretch: Range<K>,
  rules: Rules<K>,
) -> List<Node<K, V>> {
  proved require all_follow(loose, rules), level > 0
  proved require is_row(loose, stretch), can_pack(loose, rules.limit)
  claim all_follow(result, rules)
  claim preserves(old loose, result, rules.limit)
  claim is_row(result, stretch)
  claim if (old loose).is_empty() { result.is_empty() }
  claim if levels(old loose) < level { levels(result) <= level }
  claim terminates
  decreases (level, 0)

  if loose.is_empty() { return loose }
  nodes = even_out(loose, level - 1, stretch, rules)
  if nodes.size > rules.limit {
    pack(nodes, stretch, rules)
  } else {
    enclose(nodes, stretch, rules)
  }
}

// How many levels of groups there are above the deepest item in the row.
fn height<K, V>(nodes: [Node<K, V>]) -> Int {
  claim result == levels(nodes)

  var tallest = 0
  for node in nodes {
    if node is :group(inserted) { tallest = max(tallest, height(inserted.children) + 1) }
  }

  tallest
}

// Puts a row of nodes into one level of groups, whose ranges divide `bounds` among them.
fn pack<K: Ordered + Copy + Owned, V: Copy + Owned>(
  take nodes: List<Node<K, V>>,
  bounds: Range<K>,
  rules: Rules<K>,
) -> List<Node<K, V>> {
  proved require all_follow(nodes, rules), nodes.size > rules.limit
  proved require is_row(nodes, bounds), can_pack(nodes, rules.limit)
  claim all_follow(result, rules)
  claim preserves(old nodes, result, rules.limit)
  claim is_row(result, bounds)
  claim result.size < old nodes.size and levels(result) <= levels(old nodes) + 1

  ratings = List.filled_by(nodes.size - 1, i => rate_gap(nodes[i], nodes[i + 1], rules.style))
  proof row_can_be_cut(nodes, ratings, rules.limit)
  places = cuts.choose(ratings, rules.limit)
  var packed = List<Node<K, V>>(), piece = List<Node<K, V>>(), start = copy bounds.start, next = 1
  spec row = Row { nodes, bounds, limit: rules.limit }
  for at, node in take nodes {
    invariant is_partway(row, Progress { at, done: packed, start, open: piece })
    invariant all_follow(packed, rules) and all_follow(piece, rules)
    invariant are_below(packed, levels(old nodes) + 2) and are_below(piece, levels(old nodes) + 1)
    invariant 1 <= next < places.size and packed.size == next - 1 and at <= places[next]
    invariant piece.size == at - places[next - 1]
    invariant if at > 0 {
      piece.size > 0 and identical(piece[piece.size - 1], (old nodes)[at - 1])
    }

    if at == places[next] {
      spec now = Progress { at, done: packed, start, open: piece }
      end = boundary(piece[piece.size - 1], node, rules.style)
      enclosed = enclose(replace(edit piece, []), Range { start, end }, rules)
      proof row_is_cut(row, now, enclosed, end)
      packed.append(enclosed)
      start = end
      next += 1
    }

    proof row_goes_on(row, Progress { at, done: packed, start, open: piece })
    piece.push(node)
  }

  spec last = Progress { at: row.nodes.size, done: packed, start, open: piece }
  enclosed = enclose(piece, Range { start, end: bounds.end }, rules)
  proof row_ends(row, last, enclosed)
  packed.append(enclosed)
  packed
}

// Makes a group of the nodes, unless there are fewer than two, when it would be a wasted click.
fn enclose<K: Ordered + Copy + Owned, V: Copy + Owned>(
  take nodes: List<Node<K, V>>,
  range: Range<K>,
  rules: Rules<K>,
) -> List<Node<K, V>> {
  require nodes.size <= rules.limit
  claim preserves(old nodes, result, rules.limit)
  claim if all_follow(old nodes, rules) { all_follow(result, rules) }
  claim if is_row(old nodes, range) { is_row(result, range) }
  claim result.size == min(old nodes.size, 1)
  claim if old nodes.size >= 2 { is_group_of(old nodes, range, result) }
  claim levels(result) <= levels(old nodes) + 1

  if nodes.size < 2 { return nodes }
  [:group(Group { label: rules.style.label(range), range, children: nodes })]
}

// Returns none between equal keys, which have to stay together.
fn rate_gap<K: Ordered, V>(left: Node<K, V>, right: Node<K, V>, style: Style<K>) -> Int? {
  proved require is_useful(left), is_useful(right)
  claim if are_tied(left, right) { result is none }
  claim if result is none and is_sound(left) and is_sound(right) and precedes(left, right) {
    are_tied(left, right)
  }

  before = last_key(left)
  after = first_key(right)
  if before == after { none } else { style.rate(before, after) }
}

// Where a range that starts with `right` should start. Next to a group, that's at its edge.
fn boundary<K: Ordered + Copy + Owned, V>(
  left: Node<K, V>,
  right: Node<K, V>,
  style: Style<K>,
) -> K {
  proved require precedes(left, right), not are_tied(left, right)
  claim ends_by(left, result) and starts_from(right, result)

  match (left, right) {
    (_, :group(after)) => after.range.start else panic("only a first group has an open start")
    (:group(before), _) => before.range.end else panic("only a last group has an open end")
    (:item(before), :item(after)) => {
      // A style is asked only about two keys in rising order, so a bad boundary is its own fault.
      prove before.key < after.key
      key = style.boundary(before.key, after.key)
      if before.key < key <= after.key and not has_nan(key) { key } else { bad_boundary() }
    }
  }
}

fn bad_boundary() -> never {
  panic("a style's boundary must be above the first key, and not above the second")
}

fn first_key<K: Ordered, V>(node: Node<K, V>) -> read K {
  proved require is_useful(node)
  claim if node is :item(_) or is_sound(node) { may_have(node, result) }

  match node {
    :item(item) => item.key
    :group(inserted) => first_key(inserted.children[0])
  }
}

fn last_key<K: Ordered, V>(node: Node<K, V>) -> read K {
  proved require is_useful(node)
  claim if node is :item(_) or is_sound(node) { may_have(node, result) }

  match node {
    :item(item) => item.key
    :group(inserted) => last_key(inserted.children[inserted.children.size - 1])
  }
}
