// Which groups stay, split, merge or go in one call of `regroup`, and what it refuses.
import rangegroups { Group, Node, Range, Style, group, group_for, regroup, ungroup }
import rangegroups/names
import rangegroups/numbered { Numbered }
import ./helpers {
  depth, expect_rules, groupable, labels, leaves, numbers, outline, sizes, sketch, span,
}
import ./samples { invoices }

// With a limit of 12, a group is too sparse below 3 children.
const four_groups = span(0, 7) + span(100, 107) + span(200, 207) + span(300, 307)

// Groups `before`, regroups it as `after`, and lists the top level with each group's size.
fn changed(before: [Int], after: [Int], limit: Int = 12) -> Text {
  previous = group(leaves(before), 12, numbers())
  regroup(leaves(after.sorted()), previous, limit, numbers())
    .map(node => match node {
      :item(item) => "{item.key}"
      :group(inserted) => "{inserted.label}({inserted.children.size})"
    })
    .join(" ")
}

test "groups keep their ranges while they are healthy" {
  expect changed(four_groups, four_groups) == "..100(7) 100..200(7) 200..300(7) 300..(7)"
  expect changed(four_groups, span(-9, 3) + span(150, 153) + span(290, 310))
    == "..100(12) 100..200(3) 200..300(10) 300..(10)"
}

test "a group that's too full splits, and its neighbors stay" {
  expect changed(four_groups, four_groups + span(150, 156))
    == "..100(7) 100..150(7) 150..200(6) 200..300(7) 300..(7)"
}

test "sparse neighbors merge" {
  expect changed(four_groups, span(0, 7) + [100, 101, 200, 201] + span(300, 307))
    == "..100(7) 100..300(4) 300..(7)"
}

test "between healthy neighbors, a group shrinks, gives way to its last item, and comes back" {
  others = span(0, 7) + span(200, 207)
  expect changed(four_groups, others + [100, 101]) == "..100(7) 100..200(2) 200..300(7)"
  expect changed(four_groups, others + [100]) == "..100(7) 100 200..300(7)"
  emptied = regroup(leaves(others), group(leaves(four_groups), 12, numbers()), 12, numbers())
  expect emptied.size == 2
  refilled = regroup(leaves((others + [150, 151]).sorted()), emptied, 12, numbers())
  expect sketch(refilled).contains(" 100..200(150 151) ")
}

test "groups go only when one would be all that's left" {
  expect changed(four_groups, [0, 1, 2, 100, 101, 102]) == "..100(3) 100..200(3)"
  expect changed(four_groups, [0, 1, 100, 101]) == "0 1 100 101"
  expect changed(four_groups, [0, 1, 2]) == "0 1 2"
  expect changed(four_groups, []) == ""
}

test "a new limit applies to the previous groups" {
  expect changed(four_groups, four_groups, 6)
    == "..4(4) 4..102(5) 102..200(5) 200..204(4) 204..302(5) 302..(5)"
  expect changed(four_groups, four_groups, 40) == four_groups.map(key => "{key}").join(" ")
}

// The labels inside the top-level group that has this invoice.
fn labels_around(nodes: [Node<Numbered, Int>], number: Int) -> List<Text>? {
  labels((try group_for(nodes, numbered.key("Invoice {number}"))).children)
}

test "a group stays with all of its children, when most of them lose their inner groups" {
  previous = group(invoices(span(1, 9001)), 20, numbered.style())
  nodes = regroup(invoices(span(5, 1800, 5) + span(1800, 9001)), previous, 20, numbered.style())
  expect labels(nodes) == labels(previous) and nodes.size == 9
  expect labels(nodes)[1] == "Invoice 1000 to 1999"
  expect labels_around(nodes, 1000) == span(1000, 2000, 100).map(n => "Invoice {n} to {n + 99}")
}

test "those children become the top level, if their group is all that's left" {
  previous = group(invoices(span(1, 9001)), 20, numbered.style())
  nodes = regroup(invoices(span(1000, 1800, 5) + span(1800, 2000)), previous, 20, numbered.style())
  expect labels(nodes) == labels_around(previous, 1000)
}

test "shallow children that get too full split beside their deeper siblings" {
  rest = span(1600, 9001)
  previous = group(invoices(span(1, 9001)), 20, numbered.style())
  thinned = regroup(invoices(span(1000, 1600, 5) + rest), previous, 20, numbered.style())
  nodes = regroup(invoices(span(1000, 1600, 4) + rest), thinned, 20, numbered.style())
  expect labels(nodes) == labels(thinned)
  expect labels_around(nodes, 1000) is some(inside) and inside.size > 10
}

test "a group of fifteen children stays, among twenty thousand invoices" {
  previous = group(invoices(span(1, 20_001)), 30, numbered.style())
  nodes = regroup(invoices(span(20, 8000, 20) + span(8000, 20_001)), previous, 30, numbered.style())
  expect labels(nodes) == labels(previous) and nodes.size == 4
  expect labels(nodes)[1] == "Invoice 5000 to 9999"
  expect labels_around(nodes, 5000) == labels_around(previous, 5000)
  expect labels_around(nodes, 5000)?.size == 15
}

test "a sparse group widens to take in the range of an emptied neighbor" {
  previous = group(invoices(span(1, 101)), 20, numbered.style())
  nodes = regroup(invoices(span(1, 32) + span(50, 101)), previous, 20, numbered.style())
  expect labels(previous).size == 10 and nodes.size == 9
  expect nodes[3] is :group(widened)
    and widened.label == "Invoice 30 to 49"
    and ungroup(widened.children) == invoices([30, 31])
  expect nodes[..3] == previous[..3] and nodes[4..] == previous[5..]
}

test "shallow neighbors that get too full are cut afresh together, and no deeper than they were" {
  (below, above) = (span(1, 1000), span(1200, 9001))
  first = group(invoices(span(1, 9001)), 20, numbered.style())
  thinned = regroup(invoices(below + span(1000, 1200, 5) + above), first, 20, numbered.style())
  shallow = (try group_for(thinned, numbered.key("Invoice 1000"))).children
  expect labels(shallow[..2]) == ["Invoice 1000 to 1099", "Invoice 1100 to 1199"]
  expect sizes(shallow[..2]) == [20, 20] and depth(shallow[..2]) == 1

  nodes = regroup(invoices(below + span(1000, 1200, 4) + above), thinned, 20, numbered.style())
  expect labels(nodes) == labels(first) and nodes.size == 9
  thousand = try group_for(nodes, numbered.key("Invoice 1000"))
  expect thousand.label == "Invoice 1000 to 1999" and thousand.children.size == 13
  (fresh, kept) = (thousand.children[..5], thousand.children[5..])
  expect labels(fresh) == span(1000, 1200, 40).map(n => "Invoice {n} to {n + 39}")
  expect sizes(fresh) == List.filled(5, 10) and depth(fresh) == 1
  expect labels(kept) == span(1200, 2000, 100).map(n => "Invoice {n} to {n + 99}")
  for number in span(1200, 2000, 100) {
    expect labels_around(kept, number) is some(inside)
      and inside.size == 10
      and inside == labels_around(shallow, number)
  }
}

test "raising the limit leaves extra levels, which grouping afresh doesn't have" {
  (trees, style) = (invoices(span(1, 9001)), numbered.style())
  expect depth(regroup(trees, group(trees, 3, style), 12, style)) == 8
  expect depth(group(trees, 12, style)) == 4
}

fn plain_label(_range: Range<Int>) -> Text { "more" }

test "labels come from the style of this call" {
  trees = leaves([1, 2, 11, 12])
  style = Style { ..numbers(), label: plain_label }
  expect sketch(regroup(trees, group(trees, 3, numbers()), 3, style)) == "more(1 2) more(11 12)"
}

fn empty_group(start: Int?, end: Int?, children: [Node<Int, Int>] = []) -> Node<Int, Int> {
  :group(Group { label: "", range: Range { start, end }, children })
}

test "when the last group gives way, a sparse child widens then, and not in the next call" {
  previous = [empty_group(10, 40, [empty_group(10, 20), empty_group(20, 30), empty_group(30, 40)])]
  trees = leaves([10, 11, 20, 21, 22, 30, 31, 32])
  nodes = regroup(trees, previous, 12, numbers())
  expect sketch(nodes) == "..20(10 11) 20..30(20 21 22) 30..40(30 31 32)"
  expect regroup(trees, nodes, 12, numbers()) == nodes
}

test "a previous grouping with impossible ranges is refused" {
  previous: List<Node<Int, Int>> = match each(0..3) {
    0 => [empty_group(5, 5)]
    1 => [empty_group(0, 6), empty_group(5, none)]
    else => [empty_group(0, 6, [empty_group(none, 3)])]
  }

  expect regroup(leaves([1]), previous, 3, numbers()) fails :damaged_previous
}

test "the refusal of a previous grouping says what's wrong with it" {
  ranges = [Range<Text> { start: "A", end: "M" }, Range<Text> { start: "K" }]
  previous = ranges.map(range => Node<Text, Int>.group(Group { label: "", range, children: [] }))
  trees = leaves<Text>(["A"])
  message = outline(regroup(trees, previous, 2, names.style())) catch problem { "{problem}" }
  expect message == "the previous grouping has ranges that are empty, overlap or don't nest"
}

test "no previous grouping can break the rules" (previous: List<Node<Int, Int>>, keys: List<i8>) {
  trees = leaves(groupable(keys.map(key => Int(key)), 3))
  nodes = regroup(trees, previous, 3, numbers()) catch :damaged_previous { return }
  expect_rules(nodes, 3)
  expect ungroup(nodes) == trees
}
