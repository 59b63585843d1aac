// Looking up a key with `find` and `group_for`.
import random
import rangegroups { Tree, find, group, group_for }
import ./helpers { SmallLimit, groupable, is_in, leaves, numbers }

test "a key leads to its group, whether or not an item has it" {
  nodes = group(leaves([1, 2, 3, 4, 15, 16]), 5, numbers())
  expect group_for(nodes, each(-7, 1, 9))?.label == "..10"
  expect group_for(nodes, each(10, 16, 99))?.label == "10.."
}

test "a key beside the groups leads to none of them" {
  nodes = group(leaves([1, 5, 5, 5, 9]), 3, numbers())
  expect group_for(nodes, each(1, 4, 9)) is none
  expect find(nodes, 9).map(item => item.value) == [4]
}

test "find doesn't look among an item's own children" {
  nodes = group([Tree { key: 1, value: 0, children: leaves([2]) }], 3, numbers())
  expect find(nodes, 2).is_empty()
}

test "find and group_for agree with a search of the plain list" (
  seed: u64,
  size: u8,
  limit: SmallLimit,
) {
  var rng = random.new(seed)
  trees = leaves(groupable(List.filled_by(Int(size), _ => rng.below(120)), limit))
  nodes = group(trees, limit, numbers())
  for key in -1..=120 {
    expected = trees.filter(tree => tree.key == key).map(tree => tree.value)
    expect find(nodes, key).map(item => item.value) == expected
    ranges =
      nodes.filter_map(node => if node is :group(inserted) { copy inserted.range } else { none })
    expect group_for(nodes, key)?.range == ranges.first_where(range => is_in(key, range))
  }
}
