// Builds the groups, a level at a time from the items up.
//
// The groups under one node are much like a B-tree, with two differences. A sparse group never
// takes from a healthy neighbor, since that would change the neighbor. And a group with no children
// or only one isn't made, so a row can have a gap between two ranges, or a lower node among its
// groups.

part of rangegroups

data Rules<K> { limit: Limit, style: Style<K> }

// A group with this many children is neither too sparse nor too full.
fn Rules.is_healthy(self, size: Int) -> Bool { cuts.min_size(@limit) <= size <= @limit }

// Groups the children of one of the user's nodes.
fn arrange<K: Ordered + Copy + Owned, V: Copy + Owned>(
  trees: [Tree<K, V>],
  previous: [Node<K, V>],
  rules: Rules<K>,
) -> List<Node<K, V>> {
  proved require are_sorted(trees), nests(previous, Range<K> {})
  proved require ties_fit(trees, rules.limit)
  claim result.size <= rules.limit and all_follow(result, rules)
  claim identical(without_groups(result), shapes_of(trees))
  claim is_row(result, Range<K> {})
  claim if trees.size <= rules.limit and levels(previous) == 0 { levels(result) == 0 }
  claim keeps_groups(trees, previous, result, rules.limit)
  claim folders_are_stable_if_row(trees, previous, members(result), rules.limit)
  claim terminates
  decreases (weight(trees), 2, 0)

  everything = Range<K> {}

  // allow(deep-input): each call goes one level down the user's tree or the previous groups.
  var nodes = refill(trees, previous, everything, 0, rules)
  proof ties_carry_over(trees, rules.limit)
  while nodes.size == 1 and edit nodes[0] is :group(only) {
    invariant keeps_groups(trees, previous, nodes, rules.limit)
    invariant folders_are_stable_if_row(trees, previous, members(nodes), rules.limit)
    invariant if levels(previous) == 0 { nodes.size == trees.size and levels(nodes) == 0 }
    decreases levels(nodes)

    proof holds_every_tree(trees, only.children, only.range)
    level = height(only.children)
    nodes = mend(replace(edit only.children, []), level, :leave, everything, rules)
  }

  while nodes.size > rules.limit {
    invariant if trees.size <= rules.limit and levels(previous) == 0 {
      nodes.size == trees.size and levels(nodes) == 0
    }

    nodes = pack(nodes, everything, rules)
  }

  nodes
}

// Puts the trees, which are all within `bounds`, into the previous groups, and mends those from the
// bottom up. The row that it returns may be too long or too short, which is its parent's concern.
// It's too short if it has fewer than `fewest` nodes.
fn refill<K: Ordered + Copy + Owned, V: Copy + Owned>(
  trees: [Tree<K, V>],
  previous: [Node<K, V>],
  bounds: Range<K>,
  fewest: Int,
  rules: Rules<K>,
) -> List<Node<K, V>> {
  proved require are_sorted(trees), nests(previous, bounds), trees.all(tree => bounds.has(tree.key))
  proved require ties_fit(trees, rules.limit), fewest <= cuts.min_size(rules.limit)
  claim all_follow(result, rules)
  claim identical(without_groups(result), shapes_of(trees))
  claim is_row(result, bounds)
  claim keeps_even_a_sole_group(trees, previous, result, rules.limit)
  claim has_due_size(trees, previous, result, rules.limit)
  claim folders_are_stable_if_row(trees, previous, members(result), rules.limit)
  decreases (weight(trees), 1, 2 * levels(previous) + 1)

  level = height(previous)
  if level == 0 { return to_items(trees, previous, rules) }
  settled = settle(place(trees, previous, bounds, rules), level, bounds, rules)

  // Depth counts only in a row that has to change anyway. Putting its shallow neighbors under one
  // group adds no level, and may make room.
  if fewest <= settled.size <= rules.limit {
    settled
  } else {
    mend(settled, level, :even_out, bounds, rules)
  }
}

// Refills each previous group of a row with the trees in its range, and leaves the others loose.
fn place<K: Ordered + Copy + Owned, V: Copy + Owned>(
  trees: [Tree<K, V>],
  previous: [Node<K, V>],
  bounds: Range<K>,
  rules: Rules<K>,
) -> List<Fate<K, V>> {
  proved require are_sorted(trees), nests(previous, bounds), trees.all(tree => bounds.has(tree.key))
  proved require ties_fit(trees, rules.limit)
  claim all_follow(nodes_of(result), rules)
  claim identical(without_groups(nodes_of(result)), shapes_of(trees))
  claim is_row(nodes_of(result), bounds)
  claim keeps_even_a_sole_group(trees, previous, nodes_of(result), rules.limit)
  claim folders_are_stable_if_row(trees, previous, members(nodes_of(result)), rules.limit)
  claim are_justified(result, levels(previous), rules.limit)
  claim if is_steady(previous, trees, rules.limit) {
    nodes_of(result).size == previous.size and all_stay(result)
  }

  decreases (weight(trees), 1, 2 * levels(previous))

  var fates = List<Fate<K, V>>(), done = 0
  fates.reserve(previous.size)
  spec task = Refill { trees, previous, bounds, limit: rules.limit }
  for at, node in previous {
    invariant 0 <= done <= trees.size
      and is_refilled(task, Filled { at, done, nodes: nodes_of(fates) })
    invariant all_follow(nodes_of(fates), rules)
      and are_justified(fates, levels(previous), rules.limit)
    invariant if is_steady(previous, trees, rules.limit) { all_stay(fates) }

    spec now = Filled { at, done, nodes: nodes_of(fates) }
    proof refill_skips_item(task, now)
    :group(known) = node else continue
    start = if known.range.start is some(key) { count_below(trees, key) } else { 0 }
    end = if known.range.end is some(key) { count_below(trees, key) } else { trees.size }
    spec span = Span { known, start, end }
    proof span_is_next(task, now, span)
    proof slices_weigh_less(trees, done, start, end)
    between = all_loose(to_items(trees[done..start], previous, rules))
    children =
      refill(trees[start..end], known.children, known.range, cuts.min_size(rules.limit), rules)
    spec refilled = children
    fate = judge(known, children, rules)
    proof refill_takes_group(task, now, span, nodes_of(between), refilled, part_of(fate))
    fates.append(between)
    fates.push(fate)
    done = end
  }

  spec last = Filled { at: previous.size, done, nodes: nodes_of(fates) }
  rest = all_loose(to_items(trees[done..], previous, rules))
  proof refill_ends(task, last, nodes_of(rest))
  fates.append(rest)
  fates
}

// A previous group stays if it now has a healthy number of children. Otherwise they're let out.
fn judge<K: Ordered + Copy + Owned, V: Copy + Owned>(
  known: Group<K, V>,
  take children: List<Node<K, V>>,
  rules: Rules<K>,
) -> Fate<K, V> {
  proved require all_follow(children, rules)
  claim all_follow(part_of(result), rules)
  claim is_placed(old children, known.range, part_of(result), rules.limit)
  claim result is :stays(_) or (result is :let_out(_, former) and former == levels(known.children))
  claim if is_healthy_size((old children).size, rules.limit) { result is :stays(_) }

  if rules.is_healthy(children.size) { return :stays(labeled(children, known.range, rules.style)) }

  // If the children have all merged into one that has the group's range, that one takes its place.
  if children.size == 1
      and children[0] is :group(only)
      and only.range == known.range
      and rules.is_healthy(only.children.size) {
    return fate_by_size(children.remove(0), rules.limit)
  }

  :let_out(children, height(known.children))
}

fn all_loose<K: Owned, V: Owned>(take nodes: List<Node<K, V>>) -> List<Fate<K, V>> {
  claim identical(nodes_of(result), old nodes) and every fate in result { fate is :loose(_) }

  var fates = List<Fate<K, V>>()
  fates.reserve(nodes.size)
  for node in take nodes { fates.push(:loose(node)) }

  fates
}

fn count_below<K: Ordered, V>(trees: [Tree<K, V>], key: K) -> Int {
  claim 0 <= result <= trees.size
  claim if are_sorted(trees) {
    every at, tree in trees { (at < result) == (tree.key < key) }
  }

  trees.partition_point(tree => tree.key < key)
}

// Makes an item of each tree. Its children start from the groups of its predecessor.
fn to_items<K: Ordered + Copy + Owned, V: Copy + Owned>(
  trees: [Tree<K, V>],
  previous: [Node<K, V>],
  rules: Rules<K>,
) -> List<Node<K, V>> {
  proved require are_sorted(trees), nests(previous, Range<K> {})
  proved require ties_fit(trees, rules.limit)
  claim all_follow(result, rules)
  claim are_items_of(trees, result)
  claim folders_are_stable_if_row(trees, previous, members(result), rules.limit)
  decreases (weight(trees), 0, 0)

  earlier = predecessors(trees, previous)
  var nodes = List<Node<K, V>>()
  nodes.reserve(trees.size)
  for at, tree in trees {
    invariant members(nodes).size == at and every done, item in members(nodes) {
      is_regrouped_from_predecessor(trees, done, previous, item, rules.limit)
    }

    children = if tree.children.is_empty() {
      List<Node<K, V>>()
    } else if earlier[at] is some(known) {
      arrange(tree.children, known.children, rules)
    } else {
      arrange(tree.children, List<Node<K, V>>(), rules)
    }

    item = Item { key: tree.key, value: tree.value, children }
    nodes.push(:item(item))
  }

  proof predecessors_give_stability(trees, previous, members(nodes), rules.limit)
  nodes
}

// How many levels of groups there are above the deepest item in the row.
fn height<K, V>(nodes: [Node<K, V>]) -> Int {
  claim result == levels(nodes)

  var tallest = 0
  for node in nodes {
    if node is :group(inserted) { tallest = max(tallest, height(inserted.children) + 1) }
  }

  tallest
}
