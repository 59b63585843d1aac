import rangegroups { Group, Node, Range, Style, group, regroup, ungroup }
import rangegroups/names
import ./helpers { expect_rules, groupable, leaves, numbers, outline, sketch, span }

// With a limit of 12, a group is too sparse below 3 children.
const four_groups = span(0, 7) + span(100, 107) + span(200, 207) + span(300, 307)

// Groups `before`, regroups it as `after`, and lists the top level with each group's size.
fn changed(before: [Int], after: [Int], limit: Int = 12) -> Text {
  previous = group(leaves(before), 12, numbers())
  regroup(leaves(after.sorted()), previous, limit, numbers())
    .map(node => match node {
      :item(item) => "{item.key}"
      :group(inserted) => "{inserted.label}({inserted.children.size})"
    })
    .join(" ")
}

test "groups keep their ranges while they are healthy" {
  expect changed(four_groups, four_groups) == "..100(7) 100..200(7) 200..300(7) 300..(7)"
  expect changed(four_groups, span(-9, 3) + span(150, 153) + span(290, 310))
    == "..100(12) 100..200(3) 200..300(10) 300..(10)"
}

test "a group that's too full splits, and its neighbors stay" {
  expect changed(four_groups, four_groups + span(150, 156))
    == "..100(7) 100..150(7) 150..200(6) 200..300(7) 300..(7)"
}

test "sparse neighbors merge" {
  expect changed(four_groups, span(0, 7) + [100, 101, 200, 201] + span(300, 307))
    == "..100(7) 100..300(4) 300..(7)"
}

test "between healthy neighbors, a group shrinks, gives way to its last item, and comes back" {
  others = span(0, 7) + span(200, 207)
  expect changed(four_groups, others + [100, 101]) == "..100(7) 100..200(2) 200..300(7)"
  expect changed(four_groups, others + [100]) == "..100(7) 100 200..300(7)"
  emptied = regroup(leaves(others), group(leaves(four_groups), 12, numbers()), 12, numbers())
  expect emptied.size == 2
  refilled = regroup(leaves((others + [150, 151]).sorted()), emptied, 12, numbers())
  expect sketch(refilled).contains(" 100..200(150 151) ")
}

test "groups go only when one would be all that's left" {
  expect changed(four_groups, [0, 1, 2, 100, 101, 102]) == "..100(3) 100..200(3)"
  expect changed(four_groups, [0, 1, 100, 101]) == "0 1 100 101"
  expect changed(four_groups, [0, 1, 2]) == "0 1 2"
  expect changed(four_groups, []) == ""
}

test "a new limit applies to the previous groups" {
  expect changed(four_groups, four_groups, 6)
    == "..4(4) 4..102(5) 102..200(5) 200..204(4) 204..302(5) 302..(5)"
  expect changed(four_groups, four_groups, 40) == four_groups.map(key => "{key}").join(" ")
}

fn plain_label(_range: Range<Int>) -> Text { "more" }

test "labels come from the style of this call" {
  trees = leaves([1, 2, 11, 12])
  style = Style { ..numbers(), label: plain_label }
  expect sketch(regroup(trees, group(trees, 3, numbers()), 3, style)) == "more(1 2) more(11 12)"
}

fn empty_group(start: Int?, end: Int?, children: [Node<Int, Int>] = []) -> Node<Int, Int> {
  :group(Group { label: "", range: Range { start, end }, children })
}

test "when the last group gives way, a sparse child widens then, and not in the next call" {
  previous = [empty_group(10, 40, [empty_group(10, 20), empty_group(20, 30), empty_group(30, 40)])]
  trees = leaves([10, 11, 20, 21, 22, 30, 31, 32])
  nodes = regroup(trees, previous, 12, numbers())
  expect sketch(nodes) == "..20(10 11) 20..30(20 21 22) 30..40(30 31 32)"
  expect regroup(trees, nodes, 12, numbers()) == nodes
}

test "a previous grouping with impossible ranges is refused" {
  previous: List<Node<Int, Int>> = match each(0..3) {
    0 => [empty_group(5, 5)]
    1 => [empty_group(0, 6), empty_group(5, none)]
    else => [empty_group(0, 6, [empty_group(none, 3)])]
  }

  expect regroup(leaves([1]), previous, 3, numbers()) fails :damaged_previous
}

test "the refusal of a previous grouping says what's wrong with it" {
  ranges = [Range<Text> { start: "A", end: "M" }, Range<Text> { start: "K" }]
  previous = ranges.map(range => Node<Text, Int>.group(Group { label: "", range, children: [] }))
  trees = leaves<Text>(["A"])
  message = outline(regroup(trees, previous, 2, names.style())) catch problem { "{problem}" }
  expect message == "the previous grouping has ranges that are empty, overlap or don't nest"
}

test "no previous grouping can break the rules" (previous: List<Node<Int, Int>>, keys: List<i8>) {
  trees = leaves(groupable(keys.map(key => Int(key)), 3))
  nodes = regroup(trees, previous, 3, numbers()) catch :damaged_previous { return }
  expect_rules(nodes, 3)
  expect ungroup(nodes) == trees
}
