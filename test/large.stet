// Groups and regroups far more than anyone could browse, with small and large limits.
import rangegroups { Node, Tree }
import rangegroups/names

fn files(count: Int, step: Int) -> List<Tree<Text, Int>> {
  List.filled_by(count, i => Tree { key: "File {(i * step).zero_pad(8)}", value: i })
}

fn widest(nodes: [Node<Text, Int>]) -> Int {
  var most: Int = nodes.size
  for node in nodes {
    if node is :group(group) { most = max(most, widest(group.children)) }
  }

  most
}

fn main() {
  before = files(200_000, 6)
  after = files(200_000, 5)
  for limit in [2, 20, 1000, 150_000] {
    started = Clock.monotonic()
    grouped = rangegroups.group(before, limit, names.style())
    halfway = Clock.monotonic()
    regrouped = rangegroups.regroup(after, grouped, limit, names.style())
    Console.print(
      "limit {limit}: {halfway - started} to group, {Clock.monotonic() - halfway} to regroup"
    )
    if max(widest(grouped), widest(regrouped)) > limit { panic("a node is over the limit") }
    if rangegroups.ungroup(regrouped) != after { panic("ungrouping gave another tree") }
  }

  var nested = files(30, 1)
  for _ in 0..2000 {
    nested = [Tree { key: "Folder", value: 0, children: nested }]
  }

  deep =
    rangegroups.regroup(nested, rangegroups.group(nested, 20, names.style()), 20, names.style())
  if rangegroups.ungroup(deep) != nested { panic("ungrouping gave another deep tree") }
}
