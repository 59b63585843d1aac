// Sibling folders that share a key: first the step that pairs them, and then whole regroupings.
// That step is private, so these tests are beside it, and not in tests/.
import random
import ./rangegroups { Group, Item, Node, Range, Tree, group, regroup }
import ./numbered { Numbered }
import ./tests/helpers { groupable, labels, leaves, numbers, sketch, span }
import ./tests/samples { folder }
import ./tests/stability { all_items, expect_stable, expect_stable_history }

// Each word is a sibling, and its letters are its children's keys. A dash is one with no children.
fn paired(before: Str, now: Str) -> List<Int?> { pair_up(siblings(now), siblings(before)) }

fn siblings(text: Str) -> List<List<u8>> {
  text.words().map(word => copy word.trim_prefix("-").bytes)
}

test "a sibling that has moved is known by its children" {
  expect paired("- abc", "abd") == [1]
  expect paired("abc", "- abd") == [0, 0]
  expect paired("abc xyz", "xyz abc") == [1, 0]
  expect paired("abc xyz", "xyw klm") == [1, 1]
}

test "the only sibling with an earlier one's very keys is that one, and no other is" {
  expect paired("abcdef a", "a abcdef") == [1, 0]
  expect paired("aab ab", "ab aab") == [1, 0]
  expect paired("abcdef a", "a abcdeg") == [1, 0]
  expect paired("abc xyz", "xyz klm") == [1, none]
  expect paired("abc", "abd abc") == [none, 0]
}

test "of several that it's like, the most alike is chosen, and then the nearest" {
  expect paired("- abcdefgh abc", "abcdefgh abcd") == [1, 2]
  expect paired("abcdefgh a", "abcd") == [0]
  expect paired("ab - aaabbbc", "aaabbbc") == [2]
  expect paired("abc - - abc", "abc - abc") == [0, 1, 3]
}

test "without a sign of a move, position decides" {
  expect paired("abc abcdefgh", "abcdefg abcdefgh") == [0, 1]
  expect paired("abc def", "uvw xyz") == [0, 1]
  expect paired("abc", "abc axyz") == [0, none]
}

test "a folder that has shrunk in its place isn't taken for a smaller one that has gone" {
  expect paired("abcdefghijkl mn avwxy", "a mn") == [0, 1]
}

test "each folder starts from its own previous groups" {
  previous = group([folder(5, [1, 2, 11, 12]), folder(5, [1, 2, 21, 22])], 3, numbers())
  keys = [1, 2, 30, 31]
  expect sketch(
    regroup([folder(4, keys), folder(5, keys), folder(5, keys)], previous, 3, numbers())
  ) == "4[..30(1 2) 30..(30 31)] 5[..10(1 2) 10..(30 31)] 5[..20(1 2) 20..(30 31)]"
}

test "unchanged folders with one key and the same children each keep their own groups" {
  previous = group([folder(5, [1, 2, 11, 12]), folder(5, [1, 2, 21, 22])], 3, numbers())
  twins = [folder(5, [1, 1, 30, 31]), folder(5, [1, 1, 30, 31])]
  expect sketch(regroup(twins, regroup(twins, previous, 3, numbers()), 3, numbers()))
    == "5[..10(1 1) 10..(30 31)] 5[..20(1 1) 20..(30 31)]"
}

test "a folder keeps its groups when a sibling with its key goes" {
  sibling = each(folder(5, []), folder(5, [7, 8]))
  previous = group([sibling, folder(5, [1, 2, 11, 12])], 3, numbers())
  grown = regroup([sibling, folder(5, [1, 2, 30, 31])], previous, 3, numbers())
  expect sketch(regroup([folder(5, [1, 2, 30, 31])], grown, 3, numbers()))
    == "5[..10(1 2) 10..(30 31)]"
}

fn named_folder(name: Str, files: [Text]) -> Tree<Numbered, Int> {
  children = leaves(files.map(file => numbered.key(file)).sorted())
  Tree { key: numbered.key(name), value: 0, children }
}

fn scans(serials: [Int]) -> List<Text> { serials.map(n => "Scan {n}") }

// The labels of each folder's groups.
fn inner_labels<K>(nodes: [Node<K, Int>]) -> List<List<Text>> {
  nodes.filter_map(node => if node is :item(item) { labels(item.children) } else { none })
}

test "a folder keeps its groups when it swaps places with a tiny namesake" {
  (style, tiny) = (numbered.style(), named_folder("scans", ["index"]))
  first = group([named_folder("Scans", scans(span(1, 101)) + ["index"]), tiny], 20, style)
  thinned = named_folder("Scans", scans(span(1, 6) + span(20, 26) + span(40, 101)) + ["index"])
  second = regroup([thinned, tiny], first, 20, style)
  groups = inner_labels(second)[0]
  expect groups.size == 8 and groups[..2] == ["Up to Scan 9", "Scan 20 to 29"]
  expect inner_labels(regroup([tiny, thinned], second, 20, style)) == [[], groups]
}

test "a new folder doesn't get the groups of a namesake that's still there" {
  (style, large) = (numbered.style(), named_folder("Scans", scans(span(1, 101))))
  previous = group([large], 20, style)
  groups = inner_labels(previous)[0]
  arrival = named_folder("scans", "abcdevwxyz".chars.map(letter => "{letter}"))
  expect groups.size == 10
  expect inner_labels(regroup([arrival, large], previous, 20, style)) == [[], groups]
}

const limit = 8

// Two to four keys below 10, and as many from 100 up. Folders are often alike, or the same.
fn random_keys(edit rng: random.Rng) -> List<Int> {
  spread = 1 + rng.below(3)
  [0, 100]
    .flat_map(low => List.filled_by(2 + rng.below(spread), _ => low + rng.below(spread)))
    .sorted()
}

// A previous folder whose two groups meet at `split`. Any other folder could keep them too.
fn split_folder(keys: [Int], split: Int) -> Node<Int, Int> {
  ranges = [Range<Int> { end: split }, Range<Int> { start: split }]
  children = ranges.map(range => {
    inside = leaves(keys.filter(key => range.has(key)))
    Node<Int, Int>.group(Group { label: "", range, children: group(inside, limit, numbers()) })
  })

  :item(Item { key: 0, value: 0, children })
}

test "the only folder with an earlier one's very keys gets its groups, and no other does" (
  seed: u64,
) {
  var rng = random.new(seed)
  before = List.filled_by(1 + rng.below(5), _ => random_keys(edit rng))
  var now =
    before.filter(_ => rng.below(4) != 0) + List.filled_by(rng.below(3), _ => random_keys(edit rng))
  rng.shuffle(edit now)

  previous = List.filled_by(before.size, was => split_folder(before[was], 10 + was))
  trees = now.map(keys => Tree { key: 0, value: 0, children: leaves(keys) })
  found = inner_labels(regroup(trees, previous, limit, numbers()))
  for was, keys in before {
    if before.count(it => it == keys) != 1 or now.count(it => it == keys) != 1 { continue }
    for at, groups in found {
      expect (groups == ["..{10 + was}", "{10 + was}.."]) == (now[at] == keys)
    }
  }
}

// Folders and files share two keys, and each one's value says who it is. They come, go and change
// places, while a few of each folder's children change. Some children's keys are in several
// folders.
test "healthy groups stay, whatever the siblings with their folder's key do" (seed: u64) {
  set_time_limit(120s)
  var rng = random.new(seed), trees = List<Tree<Int, Int>>(), previous = List<Node<Int, Int>>()
  for step in 0..limit {
    trees.retain(_ => rng.below(5) != 0)
    for edit tree in trees {
      if tree.children.is_empty() { continue }
      _ = tree.children.remove(rng.below(tree.children.size))
      tree.children.push(Tree { key: rng.below(1000), value: 0 })
      tree.children.sort_by(child => child.key)
    }

    keys = List.filled_by(rng.below(3) * 20, at => if at < 3 { at } else { rng.below(1000) })
    arrival = Tree { key: rng.below(2), value: step, children: leaves(groupable(keys, limit)) }
    trees.insert(rng.below(trees.size + 1), arrival)
    if rng.below(3) == 0 { rng.shuffle(edit trees) }
    trees.sort_by(tree => tree.key)

    nodes = regroup(trees, previous, limit, numbers())
    known = all_items(previous)
    for item in all_items(nodes) {
      earlier = known.first_where(other => other.value == item.value) else continue
      expect_stable(earlier.children, item.children, limit)
    }

    previous = nodes
  }
}

test "the groups inside a folder stay when it loses all else, and a namesake goes" {
  expect_stable_history(17178998745168356053, numbers(), n => n)
}
