// Regroups a tree again and again as it changes.
import random
import rangegroups { Group, Node, Range, group, regroup }
import rangegroups/dates { Dated }
import rangegroups/names
import rangegroups/numbered
import rangegroups/numbered_dates { NumberedDated }
import ./helpers { depth, groupable, leaves, numbers, span }
import ./samples { nth_day }
import ./stability { checked_regroup, expect_stable, expect_stable_history }

type HistoryLimit = Int where 2 <= it <= 20

test "through any history, the rules hold and healthy groups stay" (
  seed: u64,
  limit: HistoryLimit,
) {
  set_time_limit(120s)
  var rng = random.new(seed), keys = List<Int>(), previous = List<Node<Int, Int>>()
  for _ in 0..16 {
    low = rng.below(1000)
    width = 1 + rng.below(1 << rng.below(11))
    if rng.below(2) == 0 {
      keys += List.filled_by(rng.below(1 << rng.below(10)), _ => low + rng.below(width))
    } else {
      survival = rng.below(4)
      keys.retain(key => (key - low).abs() > width or rng.below(8) < survival)
    }

    keys = groupable(keys, limit)
    previous = checked_regroup(leaves(keys), previous, limit, numbers())
  }
}

// Below a limit of 9, no group that has two children is too sparse.
type LargerLimit = Int where 9 <= it <= 20

test "healthy groups stay as stretches of a deep folder thin out and fill up" (
  seed: u64,
  limit: LargerLimit,
) {
  set_time_limit(120s)
  var rng = random.new(seed), keys = span(0, 2000)
  var previous = group(leaves(keys), limit, numbers())
  for _ in 0..4 {
    (low, step) = (rng.below(2000), 1 + rng.below(1 << rng.below(5)))
    high = low + rng.below(800)
    keys.retain(key => not (low <= key < high))
    keys = (keys + span(low, high, step)).sorted()
    nodes = regroup(leaves(keys), previous, limit, numbers())
    expect_stable(previous, nodes, limit)
    expect regroup(leaves(keys), nodes, limit, numbers()) == nodes
    previous = nodes
  }
}

test "healthy groups of numbers stay, in folders and as the limit changes" (seed: u64) {
  set_time_limit(120s)
  expect_stable_history(seed, numbers(), n => n)
}

test "healthy groups of names stay, in folders and as the limit changes" (seed: u64) {
  set_time_limit(120s)
  expect_stable_history(seed, names.style(), n => n.to_radix(16, 3))
}

test "healthy groups of dates stay, in folders and as the limit changes" (seed: u64) {
  set_time_limit(120s)
  expect_stable_history(seed, dates.style(), n => Dated { date: nth_day(n / 3), name: "{n % 3}" })
}

test "healthy groups of numbered names stay, in folders and as the limit changes" (seed: u64) {
  set_time_limit(120s)
  expect_stable_history(seed, numbered.style(), n => numbered.key("v{n / 120}.{n % 120}"))
}

test "healthy groups of dates with numbered names stay too" (seed: u64) {
  set_time_limit(120s)
  expect_stable_history(seed, numbered_dates.style(), n => NumberedDated {
    date: nth_day(n / 24),
    name: numbered.key("{n % 24}"),
  })
}

// Groups whose ranges nest, but which may be empty, lopsided or far apart, as no call's would be.
fn odd_groups(start: Int, end: Int, edit rng: random.Rng) -> List<Node<Int, Int>> {
  var nodes = List<Node<Int, Int>>(), low = start
  while low < end and rng.below(4) != 0 {
    high = low + 1 + rng.below(end - low)
    range = Range { start: some(low), end: some(high) }
    if rng.below(4) != 0 {
      nodes.push(:group(Group {
        label: numbers().label(range),
        range,
        children: odd_groups(low, high, edit rng),
      }))
    }

    low = high
  }

  nodes
}

test "a previous grouping that was built by hand is mended in one call" (
  seed: u64,
  limit: HistoryLimit,
) {
  var rng = random.new(seed)
  keys = List.filled_by(rng.below(1 << rng.below(9)), _ => rng.below(100))
  _ = checked_regroup(
    leaves(groupable(keys, limit)),
    odd_groups(0, 100, edit rng),
    limit,
    numbers(),
  )
}

test "a folder that grows an item at a time stays shallow" {
  (limit, levels) = each((2, 10), (3, 8), (10, 3))
  direction = each(1, -1)
  var nodes = List<Node<Int, Int>>()
  for size in 1..=300 {
    keys = span(0, size).map(key => key * direction).sorted()
    nodes = regroup(leaves(keys), nodes, limit, numbers())
  }

  expect depth(nodes) <= levels
}
