// Regroups a tree again and again as it changes.
import random
import rangegroups { Group, Item, Node, Range, Style, Tree, group, regroup, ungroup }
import rangegroups/dates { Dated }
import rangegroups/names
import rangegroups/numbered
import rangegroups/numbered_dates { NumberedDated }
import ./helpers { all_groups, depth, expect_rules, groupable, is_in, leaves, numbers, span }
import ./samples { nth_day }

fn has_key_in<K: Ordered>(node: Node<K, Int>, range: Range<K>) -> Bool {
  match node {
    :item(item) => is_in(item.key, range)
    :group(inserted) => inserted.children.any(child => has_key_in(child, range))
  }
}

// How many children a group with this range and this many levels below it would have now.
fn children_now<K: Ordered>(nodes: [Node<K, Int>], range: Range<K>, levels: Int) -> Int {
  nodes.sum(node => if not has_key_in(node, range) {
    0
  } else if node is :group(inserted) and depth(inserted.children) >= levels {
    children_now(inserted.children, range, levels)
  } else {
    1
  })
}

fn is_healthy(size: Int, limit: Int) -> Bool { 2 <= size <= limit and size * 4 >= limit }

// The children of a previous group that are still there, healthy and no deeper than they were.
fn survivors<K: Ordered + Key + Copy + Owned>(
  known: Group<K, Int>,
  groups: Map<Range<K>, Group<K, Int>>,
  limit: Int,
) -> List<Range<K>> {
  known.children.filter_map(child => {
    :group(earlier) = child else return none
    now = try groups.get(earlier.range)
    is_same =
      is_healthy(now.children.size, limit) and depth(now.children) <= depth(earlier.children)
    if is_same { copy earlier.range } else { none }
  })
}

// The fewest and the most children that a previous group is left with: those that survive, and the
// ones that its other keys need. Groups of items split side by side, and others may get deeper.
fn own_children<K: Ordered + Copy + Owned>(
  known: Group<K, Int>,
  kept: [Range<K>],
  keys: [K],
  limit: Int,
) -> (Int, Int) {
  var fewest: Int = kept.size, most: Int = kept.size
  for at in 0..=kept.size {
    start = if at == 0 { known.range.start } else { kept[at - 1].end else continue }
    end = if at == kept.size { known.range.end } else { kept[at].start else continue }
    inside = keys.filter(key => is_in(key, Range { start, end }))
    sources = known.children.filter(
      child => child is :group(it) and inside.any(key => is_in(key, it.range))
    )
    fewest += if depth(sources) == 1 { inside.size.ceil_div(limit) } else { min(inside.size, 1) }
    most += if inside.size <= limit { min(inside.size, 1) } else { inside.size }
  }

  (fewest, most)
}

fn expect_stable<K: Ordered + Key + Copy + Owned>(
  previous: [Node<K, Int>],
  nodes: [Node<K, Int>],
  limit: Int,
) {
  groups = Map.of(all_groups(nodes), inserted => (inserted.range, inserted))
  keys = all_items(nodes).map(item => item.key)
  for known in all_groups(previous) {
    kept = survivors(known, groups, limit)
    if groups.get(known.range) is some(now) {
      expect now.label == known.label

      // If no child has changed, none is put in a new group.
      is_intact = kept.size == known.children.size and is_healthy(kept.size, limit)
      if is_intact and own_children(known, kept, keys, limit).1 == kept.size {
        expect now.children.size == kept.size
      }
    } else if not keys.all(key => is_in(key, known.range)) {
      expect not is_healthy(children_now(nodes, known.range, depth(known.children)), limit)
      (fewest, most) = own_children(known, kept, keys, limit)
      expect not (is_healthy(fewest, limit) and is_healthy(most, limit))
    }
  }
}

fn expect_no_sparse_neighbors<K>(nodes: [Node<K, Int>], limit: Int) {
  for at, node in nodes {
    :group(inserted) = node else continue
    expect_no_sparse_neighbors(inserted.children, limit)
    if nodes.get(at + 1) is some(:group(next))
        and depth(next.children) == depth(inserted.children) {
      expect max(inserted.children.size, next.children.size) * 4 >= limit
    }
  }
}

fn all_items<K: Copy + Owned>(nodes: [Node<K, Int>]) -> List<Item<K, Int>> {
  nodes.flat_map(node => match node {
    :item(item) => [item].list()
    :group(inserted) => all_items(inserted.children)
  })
}

// Checks the top level, and each folder below it that still has its position among those with its
// key. One that has moved can't be told from a new one if most of its children have changed.
fn expect_stable_throughout<K: Ordered + Key + Copy + Owned>(
  previous: [Node<K, Int>],
  nodes: [Node<K, Int>],
  limit: Int,
) {
  expect_stable(previous, nodes, limit)
  expect_no_sparse_neighbors(nodes, limit)
  known = all_items(previous).group_by(item => item.key)
  for key, items in all_items(nodes).group_by(item => item.key) {
    for at, item in items {
      earlier = known.get(key)?.get(at) else continue
      if earlier.value == item.value {
        expect_stable_throughout(earlier.children, item.children, limit)
      }
    }
  }
}

fn checked_regroup<K: Ordered + Key + Copy + Owned>(
  trees: [Tree<K, Int>],
  previous: [Node<K, Int>],
  limit: Int,
  style: Style<K>,
) -> List<Node<K, Int>> {
  nodes = regroup(trees, previous, limit, style)
  expect_rules(nodes, limit)
  expect ungroup(nodes) == trees
  expect_stable_throughout(previous, nodes, limit)
  expect regroup(trees, nodes, limit, style) == nodes
  nodes
}

type HistoryLimit = Int where 2 <= it <= 20

test "through any history, the rules hold and healthy groups stay" (
  seed: u64,
  limit: HistoryLimit,
) {
  set_time_limit(120s)
  var rng = random.new(seed), keys = List<Int>(), previous = List<Node<Int, Int>>()
  for _ in 0..16 {
    low = rng.below(1000)
    width = 1 + rng.below(1 << rng.below(11))
    if rng.below(2) == 0 {
      keys += List.filled_by(rng.below(1 << rng.below(10)), _ => low + rng.below(width))
    } else {
      survival = rng.below(4)
      keys.retain(key => (key - low).abs() > width or rng.below(8) < survival)
    }

    keys = groupable(keys, limit)
    previous = checked_regroup(leaves(keys), previous, limit, numbers())
  }
}

// Below a limit of 9, no group that has two children is too sparse.
type LargerLimit = Int where 9 <= it <= 20

test "healthy groups stay as stretches of a deep folder thin out and fill up" (
  seed: u64,
  limit: LargerLimit,
) {
  set_time_limit(120s)
  var rng = random.new(seed), keys = span(0, 2000)
  var previous = group(leaves(keys), limit, numbers())
  for _ in 0..4 {
    (low, step) = (rng.below(2000), 1 + rng.below(1 << rng.below(5)))
    high = low + rng.below(800)
    keys.retain(key => not (low <= key < high))
    keys = (keys + span(low, high, step)).sorted()
    nodes = regroup(leaves(keys), previous, limit, numbers())
    expect_stable(previous, nodes, limit)
    expect regroup(leaves(keys), nodes, limit, numbers()) == nodes
    previous = nodes
  }
}

// Adds or removes a run of items, here and in the folders below. A file's value is 0, and each
// folder has a value of its own.
fn churn<K: Ordered + Copy + Owned>(
  edit trees: List<Tree<K, Int>>,
  levels: Int,
  limit: Int,
  edit rng: random.Rng,
  key_of: fn(Int) -> K,
) {
  low = rng.below(1000)
  width = 1 + rng.below(1 << rng.below(11))
  if trees.is_empty() or rng.below(2) == 0 {
    for _ in 0..rng.below(1 << rng.below(6 + levels)) {
      trees.push(Tree { key: key_of(low + rng.below(width)), value: 0 })
    }

    if levels > 0 and rng.below(3) == 0 {
      trees.push(Tree { key: key_of(rng.below(3) * 400), value: 1 + rng.below(1 << 50) })
    }
  } else {
    survival = rng.below(4)
    (first, last) = (key_of(max(0, low - width)), key_of(low + width))
    trees.retain(tree => not (first <= tree.key <= last) or rng.below(8) < survival)
  }

  trees.sort_with((a, b) => a.key < b.key)
  for at in reverse limit..trees.size {
    if trees[at].key == trees[at - limit].key { _ = trees.remove(at) }
  }

  for edit tree in trees {
    if tree.value != 0 {
      churn(edit tree.children, levels - 1, limit, edit rng, key_of)
    }
  }
}

fn expect_stable_history<K: Ordered + Key + Copy + Owned>(
  seed: u64,
  style: Style<K>,
  key_of: fn(Int) -> K,
) {
  var rng = random.new(seed), trees = List<Tree<K, Int>>(), previous = List<Node<K, Int>>()
  var limit = 2 + rng.below(19)
  for _ in 0..16 {
    if rng.below(3) == 0 { limit = 2 + rng.below(1 << rng.below(6)) }
    churn(edit trees, 2, limit, edit rng, key_of)
    previous = checked_regroup(trees, previous, limit, style)
  }
}

test "healthy groups of numbers stay, in folders and as the limit changes" (seed: u64) {
  set_time_limit(120s)
  expect_stable_history(seed, numbers(), n => n)
}

test "the groups inside a folder stay when it loses all else, and a namesake goes" {
  expect_stable_history(17178998745168356053, numbers(), n => n)
}

test "healthy groups of names stay, in folders and as the limit changes" (seed: u64) {
  set_time_limit(120s)
  expect_stable_history(seed, names.style(), n => n.to_radix(16, 3))
}

test "healthy groups of dates stay, in folders and as the limit changes" (seed: u64) {
  set_time_limit(120s)
  expect_stable_history(seed, dates.style(), n => Dated { date: nth_day(n / 3), name: "{n % 3}" })
}

test "healthy groups of numbered names stay, in folders and as the limit changes" (seed: u64) {
  set_time_limit(120s)
  expect_stable_history(seed, numbered.style(), n => numbered.key("v{n / 120}.{n % 120}"))
}

test "healthy groups of dates with numbered names stay too" (seed: u64) {
  set_time_limit(120s)
  expect_stable_history(seed, numbered_dates.style(), n => NumberedDated {
    date: nth_day(n / 24),
    name: numbered.key("{n % 24}"),
  })
}

// Folders and files share two keys, and each one's value says who it is. They come, go and change
// places, while a few of each folder's children change. Some children's keys are in several
// folders.
test "healthy groups stay, whatever the siblings with their folder's key do" (seed: u64) {
  set_time_limit(120s)
  limit = 8
  var rng = random.new(seed), trees = List<Tree<Int, Int>>(), previous = List<Node<Int, Int>>()
  for step in 0..limit {
    trees.retain(_ => rng.below(5) != 0)
    for edit tree in trees {
      if tree.children.is_empty() { continue }
      _ = tree.children.remove(rng.below(tree.children.size))
      tree.children.push(Tree { key: rng.below(1000), value: 0 })
      tree.children.sort_by(child => child.key)
    }

    keys = List.filled_by(rng.below(3) * 20, at => if at < 3 { at } else { rng.below(1000) })
    arrival = Tree { key: rng.below(2), value: step, children: leaves(groupable(keys, limit)) }
    trees.insert(rng.below(trees.size + 1), arrival)
    if rng.below(3) == 0 { rng.shuffle(edit trees) }
    trees.sort_by(tree => tree.key)

    nodes = regroup(trees, previous, limit, numbers())
    known = all_items(previous)
    for item in all_items(nodes) {
      earlier = known.first_where(other => other.value == item.value) else continue
      expect_stable(earlier.children, item.children, limit)
    }

    previous = nodes
  }
}

// Groups whose ranges nest, but which may be empty, lopsided or far apart, as no call's would be.
fn odd_groups(start: Int, end: Int, edit rng: random.Rng) -> List<Node<Int, Int>> {
  var nodes = List<Node<Int, Int>>(), low = start
  while low < end and rng.below(4) != 0 {
    high = low + 1 + rng.below(end - low)
    range = Range { start: some(low), end: some(high) }
    if rng.below(4) != 0 {
      nodes.push(:group(Group {
        label: numbers().label(range),
        range,
        children: odd_groups(low, high, edit rng),
      }))
    }

    low = high
  }

  nodes
}

test "a previous grouping that was built by hand is mended in one call" (
  seed: u64,
  limit: HistoryLimit,
) {
  var rng = random.new(seed)
  keys = List.filled_by(rng.below(1 << rng.below(9)), _ => rng.below(100))
  _ = checked_regroup(
    leaves(groupable(keys, limit)),
    odd_groups(0, 100, edit rng),
    limit,
    numbers(),
  )
}

test "a folder that grows an item at a time stays shallow" {
  (limit, levels) = each((2, 10), (3, 8), (10, 3))
  direction = each(1, -1)
  var nodes = List<Node<Int, Int>>()
  for size in 1..=300 {
    keys = span(0, size).map(key => key * direction).sorted()
    nodes = regroup(leaves(keys), nodes, limit, numbers())
  }

  expect depth(nodes) <= levels
}
