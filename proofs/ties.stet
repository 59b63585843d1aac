// Why equal keys never leave a long row with no place to cut.

part of rangegroups

spec fn can_pack<K: Ordered, V>(nodes: [Node<K, V>], limit: Int) -> Bool {
  has_few_ties(without_groups(nodes), limit)
}

spec fn has_few_ties<K: Ordered, V>(shapes: [Shape<K, V>], limit: Int) -> Bool {
  opaque
  every i in 0..shapes.size, j in i + 1..shapes.size {
    if shapes[i].key == shapes[j].key { j - i < limit }
  }
}

spec fn are_tied<K: Ordered, V>(left: Node<K, V>, right: Node<K, V>) -> Bool {
  left is :item(first) and right is :item(second) and first.key == second.key
}

proof fn ties_carry_over<K: Ordered, V>(trees: [Tree<K, V>], limit: Int) {
  require ties_fit(trees, limit)
  claim has_few_ties(shapes_of(trees), limit)
}

proof fn ties_chain<K: Ordered, V>(nodes: [Node<K, V>]) {
  require nodes.size >= 1, nodes[0] is :item(_)
  require every at in 1..nodes.size { are_tied(nodes[at - 1], nodes[at]) }
  claim without_groups(nodes).size == nodes.size and are_tied(nodes[0], nodes[nodes.size - 1])
  claim every shape in without_groups(nodes) { may_have(nodes[0], shape.key) }

  if nodes.size > 1 { ties_chain(nodes[..nodes.size - 1]) }
}

proof fn row_can_be_cut<K: Ordered, V>(nodes: [Node<K, V>], ratings: [Int?], limit: Int) {
  require can_pack(nodes, limit), ratings.size == nodes.size - 1, limit >= 2
  require every gap, rating in ratings {
    if rating is none { are_tied(nodes[gap], nodes[gap + 1]) }
  }

  claim cuts.can_cut(ratings, limit)

  prove every start in 0..=ratings.size - limit {
    not cuts.is_closed(ratings, start, start + limit)
  } by {
    if cuts.is_closed(ratings, start, start + limit) {
      end = start + limit + 1
      run = nodes[start..end]

      ties_chain(run)
      prove without_groups(run)[0].key == without_groups(run)[limit].key
    }
  }
}
