// Sibling folders that share a key.
import random
import rangegroups { Group, Item, Node, Range, Tree, group, regroup }
import rangegroups/numbered { Numbered }
import ./helpers { labels, leaves, numbers, span }

fn folder(name: Str, files: [Text]) -> Tree<Numbered, Int> {
  children = leaves(files.map(file => numbered.key(file)).sorted())
  Tree { key: numbered.key(name), value: 0, children }
}

fn scans(serials: [Int]) -> List<Text> { serials.map(n => "Scan {n}") }

// The labels of each folder's groups.
fn inner_labels<K>(nodes: [Node<K, Int>]) -> List<List<Text>> {
  nodes.filter_map(node => if node is :item(item) { labels(item.children) } else { none })
}

test "a folder keeps its groups when it swaps places with a tiny namesake" {
  (style, tiny) = (numbered.style(), folder("scans", ["index"]))
  first = group([folder("Scans", scans(span(1, 101)) + ["index"]), tiny], 20, style)
  thinned = folder("Scans", scans(span(1, 6) + span(20, 26) + span(40, 101)) + ["index"])
  second = regroup([thinned, tiny], first, 20, style)
  groups = inner_labels(second)[0]
  expect groups.size == 8 and groups[..2] == ["Up to Scan 9", "Scan 20 to 29"]
  expect inner_labels(regroup([tiny, thinned], second, 20, style)) == [[], groups]
}

test "a new folder doesn't get the groups of a namesake that's still there" {
  (style, large) = (numbered.style(), folder("Scans", scans(span(1, 101))))
  previous = group([large], 20, style)
  groups = inner_labels(previous)[0]
  arrival = folder("scans", "abcdevwxyz".chars.map(letter => "{letter}"))
  expect groups.size == 10
  expect inner_labels(regroup([arrival, large], previous, 20, style)) == [[], groups]
}

const limit = 8

// Two to four keys below 10, and as many from 100 up. Folders are often alike, or the same.
fn random_keys(edit rng: random.Rng) -> List<Int> {
  spread = 1 + rng.below(3)
  [0, 100]
    .flat_map(low => List.filled_by(2 + rng.below(spread), _ => low + rng.below(spread)))
    .sorted()
}

// A previous folder whose two groups meet at `split`. Any other folder could keep them too.
fn split_folder(keys: [Int], split: Int) -> Node<Int, Int> {
  ranges = [Range<Int> { end: split }, Range<Int> { start: split }]
  children = ranges.map(range => {
    inside = leaves(keys.filter(key => range.has(key)))
    Node<Int, Int>.group(Group { label: "", range, children: group(inside, limit, numbers()) })
  })

  :item(Item { key: 0, value: 0, children })
}

test "the only folder with an earlier one's very keys gets its groups, and no other does" (
  seed: u64,
) {
  var rng = random.new(seed)
  before = List.filled_by(1 + rng.below(5), _ => random_keys(edit rng))
  var now =
    before.filter(_ => rng.below(4) != 0) + List.filled_by(rng.below(3), _ => random_keys(edit rng))
  rng.shuffle(edit now)

  previous = List.filled_by(before.size, was => split_folder(before[was], 10 + was))
  trees = now.map(keys => Tree { key: 0, value: 0, children: leaves(keys) })
  found = inner_labels(regroup(trees, previous, limit, numbers()))
  for was, keys in before {
    if before.count(it => it == keys) != 1 or now.count(it => it == keys) != 1 { continue }
    for at, groups in found {
      expect (groups == ["..{10 + was}", "{10 + was}.."]) == (now[at] == keys)
    }
  }
}
