// Makes new groups, at the cuts and with the boundaries that the style favors.

part of rangegroups

// Puts a row of nodes into one level of groups, whose ranges divide `bounds` among them.
fn pack<K: Ordered + Copy + Owned, V: Copy + Owned>(
  take nodes: List<Node<K, V>>,
  bounds: Range<K>,
  rules: Rules<K>,
) -> List<Node<K, V>> {
  proved require all_follow(nodes, rules), nodes.size > rules.limit
  proved require is_row(nodes, bounds), can_pack(nodes, rules.limit)
  claim all_follow(result, rules)
  claim preserves(old nodes, result, rules.limit)
  claim is_row(result, bounds)
  claim result.size < old nodes.size and levels(result) <= levels(old nodes) + 1

  ratings = List.filled_by(nodes.size - 1, i => rate_gap(nodes[i], nodes[i + 1], rules.style))
  proof row_can_be_cut(nodes, ratings, rules.limit)
  places = cuts.choose(ratings, rules.limit)
  var packed = List<Node<K, V>>(), piece = List<Node<K, V>>(), start = copy bounds.start, next = 1
  spec row = Row { nodes, bounds, limit: rules.limit }
  for at, node in take nodes {
    invariant is_partway(row, Progress { at, done: packed, start, open: piece })
    invariant all_follow(packed, rules) and all_follow(piece, rules)
    invariant are_below(packed, levels(old nodes) + 2) and are_below(piece, levels(old nodes) + 1)
    invariant 1 <= next < places.size and packed.size == next - 1 and at <= places[next]
    invariant piece.size == at - places[next - 1]
    invariant if at > 0 {
      piece.size > 0 and identical(piece[piece.size - 1], (old nodes)[at - 1])
    }

    if at == places[next] {
      spec now = Progress { at, done: packed, start, open: piece }
      end = boundary(piece[piece.size - 1], node, rules.style)
      enclosed = enclose(replace(edit piece, []), Range { start, end }, rules)
      proof row_is_cut(row, now, enclosed, end)
      packed.append(enclosed)
      start = end
      next += 1
    }

    proof row_goes_on(row, Progress { at, done: packed, start, open: piece })
    piece.push(node)
  }

  spec last = Progress { at: row.nodes.size, done: packed, start, open: piece }
  enclosed = enclose(piece, Range { start, end: bounds.end }, rules)
  proof row_ends(row, last, enclosed)
  packed.append(enclosed)
  packed
}

// Makes a group of the nodes, unless there are fewer than two, when it would be a wasted click.
fn enclose<K: Ordered + Copy + Owned, V: Copy + Owned>(
  take nodes: List<Node<K, V>>,
  range: Range<K>,
  rules: Rules<K>,
) -> List<Node<K, V>> {
  require nodes.size <= rules.limit
  claim preserves(old nodes, result, rules.limit)
  claim if all_follow(old nodes, rules) { all_follow(result, rules) }
  claim if is_row(old nodes, range) { is_row(result, range) }
  claim result.size == min(old nodes.size, 1)
  claim if old nodes.size >= 2 { is_group_of(old nodes, range, result) }
  claim levels(result) <= levels(old nodes) + 1

  if nodes.size < 2 { return nodes }
  [:group(labeled(nodes, range, rules.style))]
}

fn labeled<K: Copy + Owned, V: Owned>(
  take children: List<Node<K, V>>,
  range: Range<K>,
  style: Style<K>,
) -> Group<K, V> {
  Group { label: style.label(range), range, children }
}

// Returns none between equal keys, which have to stay together.
fn rate_gap<K: Ordered, V>(left: Node<K, V>, right: Node<K, V>, style: Style<K>) -> Int? {
  proved require is_useful(left), is_useful(right)
  claim if are_tied(left, right) { result is none }
  claim if result is none and is_sound(left) and is_sound(right) and precedes(left, right) {
    are_tied(left, right)
  }

  before = last_key(left)
  after = first_key(right)
  if before == after { none } else { style.rate(before, after) }
}

// Where a range that starts with `right` should start. Next to a group, that's at its edge.
fn boundary<K: Ordered + Copy + Owned, V>(
  left: Node<K, V>,
  right: Node<K, V>,
  style: Style<K>,
) -> K {
  proved require precedes(left, right), not are_tied(left, right)
  claim ends_by(left, result) and starts_from(right, result)

  match (left, right) {
    (_, :group(after)) => after.range.start else panic("only a first group has an open start")
    (:group(before), _) => before.range.end else panic("only a last group has an open end")
    (:item(before), :item(after)) => {
      // A style is asked only about two keys in rising order, so a bad boundary is its own fault.
      prove before.key < after.key
      key = style.boundary(before.key, after.key)
      if before.key < key <= after.key and not has_nan(key) { key } else { bad_boundary() }
    }
  }
}

fn bad_boundary() -> never {
  panic("a style's boundary must be above the first key, and not above the second")
}

fn first_key<K: Ordered, V>(node: Node<K, V>) -> read K {
  proved require is_useful(node)
  claim if node is :item(_) or is_sound(node) { may_have(node, result) }

  match node {
    :item(item) => item.key
    :group(inserted) => first_key(inserted.children[0])
  }
}

fn last_key<K: Ordered, V>(node: Node<K, V>) -> read K {
  proved require is_useful(node)
  claim if node is :item(_) or is_sound(node) { may_have(node, result) }

  match node {
    :item(item) => item.key
    :group(inserted) => last_key(inserted.children[inserted.children.size - 1])
  }
}
