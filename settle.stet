// Mends a row, by grouping afresh the nodes between the groups that stay.

part of rangegroups

// What's to become of one part of a row when the row is mended.
type Fate<K, V> =
  // The group keeps its range and its children, however deep they are.
  | stays(Group<K, V>)
  // The group is too sparse, so its children are grouped afresh.
  | dissolves(Group<K, V>)
  // The node is grouped afresh.
  | loose(Node<K, V>)
  // A previous group has gone, so the children that it would have are grouped afresh. Those that it
  // had were up to `former_height` high.
  | let_out(children: List<Node<K, V>>, former_height: Int)

// The nodes between two groups that stay. If any were let out, it has their greatest former height.
data Stretch<K, V> { start: K?, nodes: List<Node<K, V>> = [], former_height: Int? = none }

// How high a stretch's nodes may be before a level of groups goes on top. So what's let out gets no
// deeper than it was, and any other stretch gets as deep as its row.
fn Stretch.inner_level(self, row_level: Int) -> Int {
  require row_level > 0

  @former_height else (row_level - 1)
}

// Carries out the fates of a row whose groups are up to `level` high. Each stretch between the
// groups that stay is grouped afresh.
fn settle<K: Ordered + Copy + Owned, V: Copy + Owned>(
  take fates: List<Fate<K, V>>,
  level: Int,
  bounds: Range<K>,
  rules: Rules<K>,
) -> List<Node<K, V>> {
  spec nodes = nodes_of(old fates)

  proved require all_follow(nodes_of(fates), rules), level > 0
  proved require are_justified(fates, level, rules.limit)
  proved require is_row(nodes_of(fates), bounds), can_pack(nodes_of(fates), rules.limit)
  claim all_follow(result, rules)
  claim preserves(nodes, result, rules.limit)
  claim is_row(result, bounds)
  claim if all_stay(old fates) { identical(result, nodes) }
  claim if are_level(old fates, level) { levels(result) <= level }
  claim terminates
  decreases (level, 1)

  var settled = List<Node<K, V>>(), stretch = Stretch<K, V> { start: bounds.start }
  spec row = Row { nodes, bounds, limit: rules.limit }
  for at, fate in take fates {
    // The nodes that have been passed are now the settled ones, and then those of the stretch.
    invariant is_partway(row, progress(nodes_of((old fates)[..at]).size, settled, stretch))
    invariant all_follow(settled, rules) and all_follow(stretch.nodes, rules)
    invariant if are_level(old fates, level) {
      stretch.inner_level(level) == level - 1
        and are_below(settled, level + 1)
        and are_below(stretch.nodes, level)
    }

    invariant if all_stay(old fates) {
      stretch.nodes.is_empty() and identical(settled, nodes_of((old fates)[..at]))
    }

    spec now = progress(nodes_of((old fates)[..at]).size, settled, stretch)
    proof fate_is_next(old fates, at)
    proof if fate is not :let_out(_, _) { row_goes_on(row, now) }
    match take fate {
      :stays(kept) => {
        proof open_part_is_row(row, now)
        ended = replace(edit stretch, Stretch { start: kept.range.end })

        // allow(deep-input): gather settles its nodes one level lower.
        gathered = gather(ended, kept.range.start, level, rules)
        proof row_keeps_group(row, now, gathered)
        settled.append(gathered)
        settled.push(:group(kept))
      }
      :dissolves(sparse) => stretch.nodes.append(take sparse.children)
      :loose(node) => stretch.nodes.push(node)
      :let_out(children, former) => if not children.is_empty() {
        proof row_takes_nodes(row, now, children)
        stretch.nodes.append(children)
        stretch.former_height = max(stretch.former_height else former, former)
      }
    }
  }

  spec last = progress(nodes.size, settled, stretch)
  proof open_part_is_row(row, last)
  gathered = gather(stretch, bounds.end, level, rules)
  proof row_ends(row, last, gathered)
  settled.append(gathered)
  settled
}

// Groups the nodes of one stretch. They may come from several parents, and sparse groups that have
// just become neighbors are merged first.
fn gather<K: Ordered + Copy + Owned, V: Copy + Owned>(
  take stretch: Stretch<K, V>,
  end: K?,
  row_level: Int,
  rules: Rules<K>,
) -> List<Node<K, V>> {
  spec loose = (old stretch).nodes
  spec inner = (old stretch).inner_level(row_level)

  proved require all_follow(stretch.nodes, rules), row_level > 0
  proved require 0 <= stretch.inner_level(row_level) < row_level
  proved require is_row(stretch.nodes, Range { start: stretch.start, end })
  proved require can_pack(stretch.nodes, rules.limit)
  claim all_follow(result, rules)
  claim preserves(loose, result, rules.limit)
  claim is_row(result, Range { start: (old stretch).start, end })
  claim if loose.is_empty() { result.is_empty() }
  claim if levels(loose) <= inner { levels(result) <= inner + 1 }
  claim terminates
  decreases (row_level, 0)

  if stretch.nodes.is_empty() { return [] }
  level = stretch.inner_level(row_level)
  range = Range { start: take stretch.start, end }
  nodes = mend(take stretch.nodes, level, :even_out, range, rules)
  if nodes.size > rules.limit { pack(nodes, range, rules) } else { enclose(nodes, range, rules) }
}

// Whether the groups that are lower than their row are left so, or put under new groups.
type ShallowGroups = leave | even_out

// Mends a row whose groups are up to `level` high, by what its nodes are now. Its items, and what's
// in its sparse groups, are grouped afresh.
fn mend<K: Ordered + Copy + Owned, V: Copy + Owned>(
  take nodes: List<Node<K, V>>,
  level: Int,
  shallow: ShallowGroups,
  bounds: Range<K>,
  rules: Rules<K>,
) -> List<Node<K, V>> {
  proved require all_follow(nodes, rules), level >= 0
  proved require is_row(nodes, bounds), can_pack(nodes, rules.limit)
  claim all_follow(result, rules)
  claim preserves(old nodes, result, rules.limit)
  claim is_row(result, bounds)
  claim if level == 0 { identical(result, old nodes) }
  claim if levels(old nodes) <= level { levels(result) <= level }
  claim terminates
  decreases (level, 2)

  if level == 0 { return nodes }
  var fates = List<Fate<K, V>>()
  fates.reserve(nodes.size)
  for at, node in take nodes {
    invariant identical(nodes_of(fates), (old nodes)[..at])
      and are_justified(fates, level, rules.limit)
    invariant if levels(old nodes) <= level { are_level(fates, level) }

    is_too_shallow =
      shallow == :even_out and node is :group(inserted) and height(inserted.children) < level - 1
    fates.push(if is_too_shallow { :loose(node) } else { fate_by_size(node, rules.limit) })
  }

  settle(fates, level, bounds, rules)
}

// The fate of a node that's within the limit, if its depth doesn't count.
fn fate_by_size<K: Owned, V: Owned>(take node: Node<K, V>, limit: Limit) -> Fate<K, V> {
  match take node {
    :item(item) => :loose(:item(item))
    :group(inserted) => if inserted.children.size < cuts.min_size(limit) {
      :dissolves(inserted)
    } else {
      :stays(inserted)
    }
  }
}
