// Mends a row, by grouping afresh the nodes between the groups that stay.

part of rangegroups

// Mends a row whose groups are up to `level` high. A node's origin is the height of the group that
// it was let out of, or 0 if it's one of the row's own. The row's own healthy groups stay as they
// are, however deep. Each stretch between them is grouped afresh, as high as its highest origin, or
// else as high as the row.
fn settle<K: Ordered + Copy + Owned, V: Copy + Owned>(
  take nodes: List<Node<K, V>>,
  origins: [Int],
  level: Int,
  bounds: Range<K>,
  rules: Rules<K>,
) -> List<Node<K, V>> {
  spec is_whole = are_healthy(old nodes, rules.limit) and every origin in origins { origin == 0 }

  proved require all_follow(nodes, rules), level >= 0
  proved require origins.size == nodes.size and every origin in origins { 0 <= origin <= level }
  proved require is_row(nodes, bounds), can_pack(nodes, rules.limit)
  claim all_follow(result, rules)
  claim preserves(old nodes, result, rules.limit)
  claim is_row(result, bounds)
  claim if level == 0 or is_whole { identical(result, old nodes) }
  claim if are_level(old nodes, origins, level) { levels(result) <= level }
  claim terminates
  decreases (level, 1)

  if level == 0 { return nodes }
  var settled = List<Node<K, V>>(), loose = List<Node<K, V>>(), start = copy bounds.start
  var highest = 0
  spec row = Row { nodes, bounds, limit: rules.limit }
  for at, node in take nodes {
    // The nodes that have been passed are now the settled ones, and then the loose ones.
    invariant is_partway(row, Progress { at, done: settled, start, open: loose })
    invariant all_follow(settled, rules) and all_follow(loose, rules)
    invariant 0 <= highest <= level
    invariant if are_level(old nodes, origins, level) {
      (highest == 0 or highest == level)
        and are_below(settled, level + 1)
        and are_below(loose, level)
    }

    invariant if is_whole { loose.is_empty() and identical(settled, (old nodes)[..at]) }

    spec now = Progress { at, done: settled, start, open: loose }
    proof row_goes_on(row, now)
    highest = max(highest, origins[at])
    match take node {
      :group(inserted) => if origins[at] > 0 {
        loose.push(:group(inserted))
      } else if inserted.children.size < cuts.min_size(rules.limit) {
        loose.append(take inserted.children)
      } else {
        proof open_part_is_row(row, now)
        stretch = Range { start, end: inserted.range.start }

        // allow(deep-input): gather settles its nodes one level lower.
        gathered =
          gather(replace(edit loose, []), if highest > 0 { highest } else { level }, stretch, rules)
        proof row_keeps_group(row, now, gathered)
        settled.append(gathered)
        start = inserted.range.end
        highest = 0
        settled.push(:group(inserted))
      }
      :item(item) => loose.push(:item(item))
    }
  }

  spec last = Progress { at: row.nodes.size, done: settled, start, open: loose }
  proof open_part_is_row(row, last)
  stretch = Range { start, end: bounds.end }
  gathered = gather(loose, if highest > 0 { highest } else { level }, stretch, rules)
  proof row_ends(row, last, gathered)
  settled.append(gathered)
  settled
}

// Makes a row of groups that are `level` high, by grouping the lower nodes between them.
fn even_out<K: Ordered + Copy + Owned, V: Copy + Owned>(
  take nodes: List<Node<K, V>>,
  level: Int,
  bounds: Range<K>,
  rules: Rules<K>,
) -> List<Node<K, V>> {
  proved require all_follow(nodes, rules), level >= 0
  proved require is_row(nodes, bounds), can_pack(nodes, rules.limit)
  claim all_follow(result, rules)
  claim preserves(old nodes, result, rules.limit)
  claim is_row(result, bounds)
  claim if level == 0 { identical(result, old nodes) }
  claim if levels(old nodes) <= level { levels(result) <= level }
  claim terminates
  decreases (level, 2)

  if level == 0 { return nodes }
  origins = nodes.map(
    node => if node is :group(inserted) and height(inserted.children) < level - 1 {
      level
    } else {
      0
    }
  )
  settle(nodes, origins, level, bounds, rules)
}

// Groups the nodes of one stretch. They may come from several parents, and sparse groups that have
// just become neighbors are merged first.
fn gather<K: Ordered + Copy + Owned, V: Copy + Owned>(
  take loose: List<Node<K, V>>,
  level: Int,
  stretch: Range<K>,
  rules: Rules<K>,
) -> List<Node<K, V>> {
  proved require all_follow(loose, rules), level > 0
  proved require is_row(loose, stretch), can_pack(loose, rules.limit)
  claim all_follow(result, rules)
  claim preserves(old loose, result, rules.limit)
  claim is_row(result, stretch)
  claim if (old loose).is_empty() { result.is_empty() }
  claim if levels(old loose) < level { levels(result) <= level }
  claim terminates
  decreases (level, 0)

  if loose.is_empty() { return loose }
  nodes = even_out(loose, level - 1, stretch, rules)
  if nodes.size > rules.limit {
    pack(nodes, stretch, rules)
  } else {
    enclose(nodes, stretch, rules)
  }
}
