// Sibling folders that share a key.
import rangegroups { Node, Tree, group, regroup }
import rangegroups/numbered { Numbered }
import ./helpers { labels, leaves, span }

fn folder(name: Str, files: [Text]) -> Tree<Numbered, Int> {
  children = leaves(files.map(file => numbered.key(file)).sorted())
  Tree { key: numbered.key(name), value: 0, children }
}

fn scans(numbers: [Int]) -> List<Text> { numbers.map(n => "Scan {n}") }

// The labels of each folder's groups.
fn inner_labels(nodes: [Node<Numbered, Int>]) -> List<List<Text>> {
  nodes.filter_map(node => if node is :item(item) { labels(item.children) } else { none })
}

test "a folder keeps its groups when it swaps places with a tiny namesake" {
  (style, tiny) = (numbered.style(), folder("scans", ["index"]))
  first = group([folder("Scans", scans(span(1, 101)) + ["index"]), tiny], 20, style)
  thinned = folder("Scans", scans(span(1, 6) + span(20, 26) + span(40, 101)) + ["index"])
  second = regroup([thinned, tiny], first, 20, style)
  groups = inner_labels(second)[0]
  expect groups.size == 8 and groups[..2] == ["Up to Scan 9", "Scan 20 to 29"]
  expect inner_labels(regroup([tiny, thinned], second, 20, style)) == [[], groups]
}

test "a new folder doesn't get the groups of a namesake that's still there" {
  (style, large) = (numbered.style(), folder("Scans", scans(span(1, 101))))
  previous = group([large], 20, style)
  groups = inner_labels(previous)[0]
  arrival = folder("scans", "abcdevwxyz".chars.map(letter => "{letter}"))
  expect groups.size == 10
  expect inner_labels(regroup([arrival, large], previous, 20, style)) == [[], groups]
}
