// A group's health goes by its own children, however deep each of them is.
import rangegroups { Node, group, group_for, regroup, ungroup }
import rangegroups/numbered { Numbered }
import ./helpers { depth, labels, sizes, span }
import ./samples { invoices }

// The labels inside the top-level group that has this invoice.
fn labels_around(nodes: [Node<Numbered, Int>], number: Int) -> List<Text>? {
  labels((try group_for(nodes, numbered.key("Invoice {number}"))).children)
}

test "a group stays with all of its children, when most of them lose their inner groups" {
  previous = group(invoices(span(1, 9001)), 20, numbered.style())
  nodes = regroup(invoices(span(5, 1800, 5) + span(1800, 9001)), previous, 20, numbered.style())
  expect labels(nodes) == labels(previous) and nodes.size == 9
  expect labels(nodes)[1] == "Invoice 1000 to 1999"
  expect labels_around(nodes, 1000) == span(1000, 2000, 100).map(n => "Invoice {n} to {n + 99}")
}

test "those children become the top level, if their group is all that's left" {
  previous = group(invoices(span(1, 9001)), 20, numbered.style())
  nodes = regroup(invoices(span(1000, 1800, 5) + span(1800, 2000)), previous, 20, numbered.style())
  expect labels(nodes) == labels_around(previous, 1000)
}

test "shallow children that get too full split beside their deeper siblings" {
  rest = span(1600, 9001)
  previous = group(invoices(span(1, 9001)), 20, numbered.style())
  thinned = regroup(invoices(span(1000, 1600, 5) + rest), previous, 20, numbered.style())
  nodes = regroup(invoices(span(1000, 1600, 4) + rest), thinned, 20, numbered.style())
  expect labels(nodes) == labels(thinned)
  expect labels_around(nodes, 1000) is some(inside) and inside.size > 10
}

test "a group of fifteen children stays, among twenty thousand invoices" {
  previous = group(invoices(span(1, 20_001)), 30, numbered.style())
  nodes = regroup(invoices(span(20, 8000, 20) + span(8000, 20_001)), previous, 30, numbered.style())
  expect labels(nodes) == labels(previous) and nodes.size == 4
  expect labels(nodes)[1] == "Invoice 5000 to 9999"
  expect labels_around(nodes, 5000) == labels_around(previous, 5000)
  expect labels_around(nodes, 5000)?.size == 15
}

test "a sparse group widens to take in the range of an emptied neighbor" {
  previous = group(invoices(span(1, 101)), 20, numbered.style())
  nodes = regroup(invoices(span(1, 32) + span(50, 101)), previous, 20, numbered.style())
  expect labels(previous).size == 10 and nodes.size == 9
  expect nodes[3] is :group(widened)
    and widened.label == "Invoice 30 to 49"
    and ungroup(widened.children) == invoices([30, 31])
  expect nodes[..3] == previous[..3] and nodes[4..] == previous[5..]
}

test "shallow neighbors that get too full are cut afresh together, and no deeper than they were" {
  (below, above) = (span(1, 1000), span(1200, 9001))
  first = group(invoices(span(1, 9001)), 20, numbered.style())
  thinned = regroup(invoices(below + span(1000, 1200, 5) + above), first, 20, numbered.style())
  shallow = (try group_for(thinned, numbered.key("Invoice 1000"))).children
  expect labels(shallow[..2]) == ["Invoice 1000 to 1099", "Invoice 1100 to 1199"]
  expect sizes(shallow[..2]) == [20, 20] and depth(shallow[..2]) == 1

  nodes = regroup(invoices(below + span(1000, 1200, 4) + above), thinned, 20, numbered.style())
  expect labels(nodes) == labels(first) and nodes.size == 9
  thousand = try group_for(nodes, numbered.key("Invoice 1000"))
  expect thousand.label == "Invoice 1000 to 1999" and thousand.children.size == 13
  (fresh, kept) = (thousand.children[..5], thousand.children[5..])
  expect labels(fresh) == span(1000, 1200, 40).map(n => "Invoice {n} to {n + 39}")
  expect sizes(fresh) == List.filled(5, 10) and depth(fresh) == 1
  expect labels(kept) == span(1200, 2000, 100).map(n => "Invoice {n} to {n + 99}")
  for number in span(1200, 2000, 100) {
    expect labels_around(kept, number) is some(inside)
      and inside.size == 10
      and inside == labels_around(shallow, number)
  }
}

test "raising the limit leaves extra levels, which grouping afresh doesn't have" {
  (trees, style) = (invoices(span(1, 9001)), numbered.style())
  expect depth(regroup(trees, group(trees, 3, style), 12, style)) == 8
  expect depth(group(trees, 12, style)) == 4
}
