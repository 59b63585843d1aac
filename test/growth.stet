// Checks that no call's time grows much faster than its tree, whatever the tree's shape.
import rangegroups { Style, Tree }
import tasks
import rangegroups/names

// Each call here takes 0.2 s at most. At the square of its size, it takes many seconds.
const allowance = tasks.Limits { cpu: :total(3s) }

table Shape        | size: Int | limit: Int {
  flat             | 100_000   | 2
  wide             | 100_000   | 60_000
  deep             | 20_000    | 20
  many_folders     | 100_000   | 20
  files_of_a_key   | 100_000   | 200_000
  folders_of_a_key | 100_000   | 200_000
}

fn file(number: Int) -> Tree<Text, Int> { Tree { key: number.zero_pad(6), value: number } }

// A tree of this shape, without its first few items.
fn trees_of(shape: Shape, left_out: Int) -> List<Tree<Text, Int>> {
  var trees = List<Tree<Text, Int>>()
  for number in left_out..shape.size {
    match shape {
      :flat | :wide => trees.push(file(number))
      :deep => trees = [Tree { ..file(0), children: trees }]
      :many_folders => trees.push(Tree { ..file(number), children: [file(number)] })
      :files_of_a_key => trees.push(file(0))
      :folders_of_a_key => trees.push(Tree { ..file(0), children: [file(number)] })
    }
  }

  trees
}

fn is_prompt(what: Str, call: fn() -> Int fails rangegroups.Problem) -> Bool {
  _ = tasks.isolated(limits: allowance, () => call()) catch tasks.StopReport(_) {
    Log.line("{what} didn't finish in its time")
    return false
  }

  true
}

fn keeps_pace(shape: Shape) -> Bool {
  (trees, fewer) = (trees_of(shape, 0), trees_of(shape, 1))
  (limit, style) = (shape.limit, names.style())
  nodes = rangegroups.group(trees, limit, style)
  [
    is_prompt("{shape}: group", () => rangegroups.group(trees, limit, style).size),
    is_prompt("{shape}: regroup", () => rangegroups.regroup(trees, nodes, limit, style).size),
    is_prompt("{shape}: removal", () => rangegroups.regroup(fewer, nodes, limit, style).size),
    is_prompt("{shape}: ungroup", () => rangegroups.ungroup(nodes).size),
    is_prompt("{shape}: find", () => rangegroups.find(nodes, trees[0].key).size),
  ].all(passed => passed)
}

// The package's claim that it doesn't panic covers this style too, so any key has a rating.
fn sloping_rate(_before: Text, after: Text, slope: i8) -> Int {
  number = i32.of(after.to_int() else return 0) else return 0
  Int(slope) * Int(number)
}

// Where each break is better than the last, or worse, each stretch of poorer ones is inside the
// next.
fn keeps_pace_on_slope(slope: i8) -> Bool {
  (trees, style) = (trees_of(:flat, 0), Style { ..names.style(), rate: sloping_rate(_, _, slope) })
  is_prompt("slope {slope}: group", () => rangegroups.group(trees, 2, style).size)
}

fn main() -> u8 {
  slow_shapes = Shape.all.count(shape => not keeps_pace(shape))
  slow_slopes = [i8(1), i8(-1)].count(slope => not keeps_pace_on_slope(slope))
  if slow_shapes + slow_slopes == 0 { 0 } else { 1 }
}
