// Groups and regroups far more than anyone could browse, with small and large limits.
import rangegroups { Node, Style, Tree }
import rangegroups/names

fn files(count: Int, step: Int) -> List<Tree<Text, Int>> {
  List.filled_by(count, i => Tree { key: "File {(i * step).zero_pad(8)}", value: i })
}

fn widest(nodes: [Node<Text, Int>]) -> Int {
  var most: Int = nodes.size
  for node in nodes {
    if node is :group(group) { most = max(most, widest(group.children)) }
  }

  most
}

fn extreme_rate(_before: Text, after: Text) -> Int {
  if after.ends_with("000") { Int.max_value() } else { Int.min_value() }
}

fn main() {
  before = files(200_000, 6)
  after = files(200_000, 5)
  for limit in [2, 20, 1000, 150_000] {
    started = Clock.monotonic()
    grouped = rangegroups.group(before, limit, names.style())
    halfway = Clock.monotonic()
    regrouped = rangegroups.regroup(after, grouped, limit, names.style())
    Console.print(
      "limit {limit}: {halfway - started} to group, {Clock.monotonic() - halfway} to regroup"
    )
    if max(widest(grouped), widest(regrouped)) > limit { panic("a node is over the limit") }
    if rangegroups.ungroup(regrouped) != after { panic("ungrouping gave another tree") }
  }

  // The proofs leave out an overflow in the costs of cuts, which these ratings make largest.
  extreme = Style { ..names.style(), rate: extreme_rate }
  for limit in [500, 150_000] {
    if widest(rangegroups.group(before, limit, extreme)) > limit {
      panic("a node is over the limit")
    }
  }

  var nested = files(30, 1)
  for _ in 0..2000 {
    nested = [Tree { key: "Folder", value: 0, children: nested }]
  }

  deep =
    rangegroups.regroup(nested, rangegroups.group(nested, 20, names.style()), 20, names.style())
  if rangegroups.ungroup(deep) != nested { panic("ungrouping gave another deep tree") }
}
