// Checks that a regrouping kept its healthy groups, and a random history that makes those checks.
import random
import rangegroups { Group, Item, Node, Range, Style, Tree, regroup, ungroup }
import ./helpers { all_groups, depth, expect_rules, is_in }

fn has_key_in<K: Ordered>(node: Node<K, Int>, range: Range<K>) -> Bool {
  match node {
    :item(item) => is_in(item.key, range)
    :group(inserted) => inserted.children.any(child => has_key_in(child, range))
  }
}

// How many children a group with this range and this many levels below it would have now.
fn children_now<K: Ordered>(nodes: [Node<K, Int>], range: Range<K>, levels: Int) -> Int {
  nodes.sum(node => if not has_key_in(node, range) {
    0
  } else if node is :group(inserted) and depth(inserted.children) >= levels {
    children_now(inserted.children, range, levels)
  } else {
    1
  })
}

fn is_healthy(size: Int, limit: Int) -> Bool { 2 <= size <= limit and size * 4 >= limit }

// The children of a previous group that are still there, healthy and no deeper than they were.
fn survivors<K: Ordered + Key + Copy + Owned>(
  known: Group<K, Int>,
  groups: Map<Range<K>, Group<K, Int>>,
  limit: Int,
) -> List<Range<K>> {
  known.children.filter_map(child => {
    :group(earlier) = child else return none
    now = try groups.get(earlier.range)
    is_same =
      is_healthy(now.children.size, limit) and depth(now.children) <= depth(earlier.children)
    if is_same { copy earlier.range } else { none }
  })
}

// The fewest and the most children that a previous group is left with: those that survive, and the
// ones that its other keys need. Groups of items split side by side, and others may get deeper.
fn own_children<K: Ordered + Copy + Owned>(
  known: Group<K, Int>,
  kept: [Range<K>],
  keys: [K],
  limit: Int,
) -> (Int, Int) {
  var fewest: Int = kept.size, most: Int = kept.size
  for at in 0..=kept.size {
    start = if at == 0 { known.range.start } else { kept[at - 1].end else continue }
    end = if at == kept.size { known.range.end } else { kept[at].start else continue }
    inside = keys.filter(key => is_in(key, Range { start, end }))
    sources = known.children.filter(
      child => child is :group(it) and inside.any(key => is_in(key, it.range))
    )
    fewest += if depth(sources) == 1 { inside.size.ceil_div(limit) } else { min(inside.size, 1) }
    most += if inside.size <= limit { min(inside.size, 1) } else { inside.size }
  }

  (fewest, most)
}

pub fn expect_stable<K: Ordered + Key + Copy + Owned>(
  previous: [Node<K, Int>],
  nodes: [Node<K, Int>],
  limit: Int,
) {
  groups = Map.of(all_groups(nodes), inserted => (inserted.range, inserted))
  keys = all_items(nodes).map(item => item.key)
  for known in all_groups(previous) {
    kept = survivors(known, groups, limit)
    if groups.get(known.range) is some(now) {
      expect now.label == known.label

      // If no child has changed, none is put in a new group.
      is_intact = kept.size == known.children.size and is_healthy(kept.size, limit)
      if is_intact and own_children(known, kept, keys, limit).1 == kept.size {
        expect now.children.size == kept.size
      }
    } else if not keys.all(key => is_in(key, known.range)) {
      expect not is_healthy(children_now(nodes, known.range, depth(known.children)), limit)
      (fewest, most) = own_children(known, kept, keys, limit)
      expect not (is_healthy(fewest, limit) and is_healthy(most, limit))
    }
  }
}

fn expect_no_sparse_neighbors<K>(nodes: [Node<K, Int>], limit: Int) {
  for at, node in nodes {
    :group(inserted) = node else continue
    expect_no_sparse_neighbors(inserted.children, limit)
    if nodes.get(at + 1) is some(:group(next))
        and depth(next.children) == depth(inserted.children) {
      expect max(inserted.children.size, next.children.size) * 4 >= limit
    }
  }
}

pub fn all_items<K: Copy + Owned>(nodes: [Node<K, Int>]) -> List<Item<K, Int>> {
  nodes.flat_map(node => match node {
    :item(item) => [item].list()
    :group(inserted) => all_items(inserted.children)
  })
}

// Checks the top level, and each folder below it that still has its position among those with its
// key. One that has moved can't be told from a new one if most of its children have changed.
fn expect_stable_throughout<K: Ordered + Key + Copy + Owned>(
  previous: [Node<K, Int>],
  nodes: [Node<K, Int>],
  limit: Int,
) {
  expect_stable(previous, nodes, limit)
  expect_no_sparse_neighbors(nodes, limit)
  known = all_items(previous).group_by(item => item.key)
  for key, items in all_items(nodes).group_by(item => item.key) {
    for at, item in items {
      earlier = known.get(key)?.get(at) else continue
      if earlier.value == item.value {
        expect_stable_throughout(earlier.children, item.children, limit)
      }
    }
  }
}

pub fn checked_regroup<K: Ordered + Key + Copy + Owned>(
  trees: [Tree<K, Int>],
  previous: [Node<K, Int>],
  limit: Int,
  style: Style<K>,
) -> List<Node<K, Int>> {
  nodes = regroup(trees, previous, limit, style)
  expect_rules(nodes, limit)
  expect ungroup(nodes) == trees
  expect_stable_throughout(previous, nodes, limit)
  expect regroup(trees, nodes, limit, style) == nodes
  nodes
}

// Adds or removes a run of items, here and in the folders below. A file's value is 0, and each
// folder has a value of its own.
fn churn<K: Ordered + Copy + Owned>(
  edit trees: List<Tree<K, Int>>,
  levels: Int,
  limit: Int,
  edit rng: random.Rng,
  key_of: fn(Int) -> K,
) {
  low = rng.below(1000)
  width = 1 + rng.below(1 << rng.below(11))
  if trees.is_empty() or rng.below(2) == 0 {
    for _ in 0..rng.below(1 << rng.below(6 + levels)) {
      trees.push(Tree { key: key_of(low + rng.below(width)), value: 0 })
    }

    if levels > 0 and rng.below(3) == 0 {
      trees.push(Tree { key: key_of(rng.below(3) * 400), value: 1 + rng.below(1 << 50) })
    }
  } else {
    survival = rng.below(4)
    (first, last) = (key_of(max(0, low - width)), key_of(low + width))
    trees.retain(tree => not (first <= tree.key <= last) or rng.below(8) < survival)
  }

  trees.sort_with((a, b) => a.key < b.key)
  for at in reverse limit..trees.size {
    if trees[at].key == trees[at - limit].key { _ = trees.remove(at) }
  }

  for edit tree in trees {
    if tree.value != 0 {
      churn(edit tree.children, levels - 1, limit, edit rng, key_of)
    }
  }
}

pub fn expect_stable_history<K: Ordered + Key + Copy + Owned>(
  seed: u64,
  style: Style<K>,
  key_of: fn(Int) -> K,
) {
  var rng = random.new(seed), trees = List<Tree<K, Int>>(), previous = List<Node<K, Int>>()
  var limit = 2 + rng.below(19)
  for _ in 0..16 {
    if rng.below(3) == 0 { limit = 2 + rng.below(1 << rng.below(6)) }
    churn(edit trees, 2, limit, edit rng, key_of)
    previous = checked_regroup(trees, previous, limit, style)
  }
}
