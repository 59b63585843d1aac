// Checks that no call's time grows much faster than its tree.
import rangegroups { Tree }
import tasks
import rangegroups/names

// Each call here takes some tens of milliseconds. At the square of its size, it takes many seconds.
const allowance = tasks.Limits { cpu: :total(3s) }

fn main() {
  var trees = List<Tree<Text, Int>>()
  for _ in 0..20_000 { trees = [Tree { key: "Folder", value: 0, children: trees }] }

  nodes = rangegroups.group(trees, 20, names.style())
  _ = tasks.isolated(limits: allowance, () => rangegroups.ungroup(nodes).size)
}
