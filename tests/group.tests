// Grouping a tree afresh, and which trees are refused.
import random
import rangegroups { Style, Tree, find, group, ungroup }
import sim
import tasks
import rangegroups/names
import ./helpers {
  SmallLimit, depth, expect_rules, groupable, leaves, numbers, outline, sketch, span,
}

fn grouped(keys: [Int], limit: Int) -> Text { sketch(group(leaves(keys), limit, numbers())) }

test "a node within the limit gets no groups" {
  expect grouped([], 3) == ""
  expect grouped([1, 2, 3], each(3, Int.max_value())) == "1 2 3"
}

test "a folder within the limit gets no groups, even among crowded siblings" (limit: SmallLimit) {
  trees =
    List.filled_by(limit + 1, size => Tree { key: size, value: 0, children: leaves(span(0, size)) })
  nodes = group(trees, limit, numbers())
  for size in 0..=limit {
    expect find(nodes, size).map(item => depth(item.children)) == [0]
  }
}

test "a crowded node is cut at its natural break" {
  expect grouped([1, 2, 3, 4, 5, 6], 5) == "..4(1 2 3) 4..(4 5 6)"
  expect grouped([1, 2, 3, 4, 15, 16], 5) == "..10(1 2 3 4) 10..(15 16)"
}

test "groups are grouped in turn" {
  expect grouped([1, 2, 11, 12, 101, 102, 111, 112], 2)
    == "..100(..10(1 2) 10..100(11 12)) 100..(100..110(101 102) 110..(111 112))"
}

test "a crowded node is grouped at any depth" {
  trees = [Tree { key: 7, value: 0, children: leaves([1, 2, 11, 12]) }]
  expect sketch(group(trees, 3, numbers())) == "7[..10(1 2) 10..(11 12)]"
}

test "equal keys stay together, even if that leaves an item on its own" {
  expect grouped([1, 5, 5, 5, 9], 3) == "1 5..9(5 5 5) 9"
}

test "a tree that can't be grouped is refused, with the place" {
  expect grouped([1, 3, 2], 5) fails :unsorted([2])
  expect grouped([1, 2, 2, 2], 2) fails :too_many_equal_keys([3])
  trees = [Tree { key: 1, value: 0 }, Tree { key: 2, value: 0, children: leaves([5, 4]) }]
  message = sketch(group(trees, 5, numbers())) catch problem { "{problem}" }
  expect message == "the item at [1, 1] is out of order"
}

test "the refusal of too many equal keys says where, and why" {
  inner = Tree<Text, Int> { key: "B", value: 1, children: leaves<Text>(["A", "X", "X", "X"]) }
  trees = leaves<Text>(["A"]) + [inner]
  message = outline(group(trees, 2, names.style())) catch problem { "{problem}" }
  expect message
    == "the item at [1, 3] is over the limit for siblings with one key, which can't be split up"
}

fn first_of(before: Int, _after: Int) -> Int { before }

test "a style can't make ranges overlap" {
  sim.allow_panics(1)
  style = Style { ..numbers(), boundary: first_of }
  expect tasks.isolated(() => group(leaves([1, 2, 3]), 2, style)) fails tasks.StopReport { .. }
}

fn rate_neighbors(before: Int, after: Int) -> Int {
  if after == before + 1 { 0 } else { panic("{before} and {after} aren't neighbors") }
}

test "a break between two groups is rated by the keys on either side of it" {
  style = Style { ..numbers(), rate: rate_neighbors }
  expect depth(group(leaves(span(0, 200)), 4, style)) >= 3
}

test "nine thousand children take few levels" {
  trees = leaves(span(0, 9000))
  (limit, levels) = each((10, 4), (20, 3), (30, 2), (120, 1))
  nodes = group(trees, limit, numbers())
  expect_rules(nodes, limit)
  expect depth(nodes) == levels and ungroup(nodes) == trees
}

test "any tree keeps the rules, and ungroups to itself" (
  folders: List<(i8, List<i16>)>,
  limit: SmallLimit,
) {
  var trees = leaves(groupable(folders.map(folder => Int(folder.0)), limit))
  for at, edit tree in trees {
    tree.children = leaves(groupable(folders[at].1.map(key => Int(key)), limit))
  }

  nodes = group(trees, limit, numbers())
  expect_rules(nodes, limit)
  expect ungroup(nodes) == trees
}

test "long rows with many equal keys keep the rules" (seed: u64, size: u8, limit: SmallLimit) {
  var rng = random.new(seed)
  spread = 1 + rng.below(2000)
  trees = leaves(groupable(List.filled_by(Int(size) * 4, _ => rng.below(spread)), limit))
  nodes = group(trees, limit, numbers())
  expect_rules(nodes, limit)
  expect ungroup(nodes) == trees
}
