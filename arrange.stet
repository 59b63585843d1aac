// Builds the groups, a level at a time from the items up.

part of rangegroups

data Rules<K> { limit: Limit, style: Style<K> }

// Groups the children of one of the user's nodes.
fn arrange<K: Ordered + Copy + Owned, V: Copy + Owned>(
  trees: [Tree<K, V>],
  rules: Rules<K>,
) -> List<Node<K, V>> {
  var nodes = List<Node<K, V>>()
  for tree in trees {
    children = arrange(tree.children, rules)
    nodes.push(:item(Item { key: tree.key, value: tree.value, children }))
  }

  while nodes.size > rules.limit { nodes = pack(nodes, Range<K> {}, rules) }
  nodes
}

// Puts a row of nodes into one level of groups, whose ranges divide `bounds` among them.
fn pack<K: Ordered + Copy + Owned, V: Copy + Owned>(
  take nodes: List<Node<K, V>>,
  bounds: Range<K>,
  rules: Rules<K>,
) -> List<Node<K, V>> {
  ratings = List.filled_by(nodes.size - 1, i => rate_gap(nodes[i], nodes[i + 1], rules.style))

  // Pieces come off the end, so that no node is moved twice.
  var rest = take nodes, packed = List<Node<K, V>>(), end = copy bounds.end
  for cut in reverse cuts.choose(ratings, rules.limit) {
    if cut == rest.size { continue }
    start = if cut == 0 {
      bounds.start
    } else {
      some(boundary(rest[cut - 1], rest[cut], rules.style))
    }

    packed.append(enclose(rest.split_off(cut), Range { start, end }, rules.style))
    end = start
  }

  packed.reverse()
  packed
}

// Makes a group of the nodes, unless there are fewer than two, when it would be a wasted click.
fn enclose<K: Copy + Owned, V: Copy + Owned>(
  take nodes: List<Node<K, V>>,
  range: Range<K>,
  style: Style<K>,
) -> List<Node<K, V>> {
  if nodes.size < 2 { return nodes }
  [:group(Group { label: style.label(range), range, children: nodes })]
}

// Returns none between equal keys, which have to stay together.
fn rate_gap<K: Ordered, V>(left: Node<K, V>, right: Node<K, V>, style: Style<K>) -> Int? {
  before = last_key(left)
  after = first_key(right)
  if before == after { none } else { style.rate(before, after) }
}

// Where a range that starts with `right` should start. Next to a group, that's at its edge.
fn boundary<K: Ordered + Copy + Owned, V>(
  left: Node<K, V>,
  right: Node<K, V>,
  style: Style<K>,
) -> K {
  match (left, right) {
    (_, :group(after)) => after.range.start else panic("only a first group has an open start")
    (:group(before), _) => before.range.end else panic("only a last group has an open end")
    (:item(before), :item(after)) => {
      key = style.boundary(before.key, after.key)
      if not (before.key < key <= after.key) {
        panic("a style's boundary must be above the first key, and not above the second")
      }

      key
    }
  }
}

fn first_key<K, V>(node: Node<K, V>) -> read K {
  match node {
    :item(item) => item.key
    :group(inserted) => first_key(inserted.children[0])
  }
}

fn last_key<K, V>(node: Node<K, V>) -> read K {
  match node {
    :item(item) => item.key
    :group(inserted) => last_key(inserted.children[inserted.children.size - 1])
  }
}
