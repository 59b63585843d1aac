// A group's health goes by its own children, however deep each of them is.
import rangegroups { Node, Tree, group, group_for, regroup }
import rangegroups/numbered { Numbered }
import ./helpers { labels, leaves, span }

fn invoices(numbers: [Int]) -> List<Tree<Numbered, Int>> {
  leaves(numbers.map(n => numbered.key("Invoice {n}")))
}

// The labels inside the top-level group that has this invoice.
fn labels_around(nodes: [Node<Numbered, Int>], number: Int) -> List<Text>? {
  labels((try group_for(nodes, numbered.key("Invoice {number}"))).children)
}

test "a group stays with all of its children, when most of them lose their inner groups" {
  previous = group(invoices(span(1, 9001)), 20, numbered.style())
  nodes = regroup(invoices(span(5, 1800, 5) + span(1800, 9001)), previous, 20, numbered.style())
  expect labels(nodes) == labels(previous) and nodes.size == 9
  expect labels(nodes)[1] == "Invoice 1000 to 1999"
  expect labels_around(nodes, 1000) == span(1000, 2000, 100).map(n => "Invoice {n} to {n + 99}")
}

test "those children become the top level, if their group is all that's left" {
  previous = group(invoices(span(1, 9001)), 20, numbered.style())
  nodes = regroup(invoices(span(1000, 1800, 5) + span(1800, 2000)), previous, 20, numbered.style())
  expect labels(nodes) == labels_around(previous, 1000)
}

test "shallow children that get too full split beside their deeper siblings" {
  rest = span(1600, 9001)
  previous = group(invoices(span(1, 9001)), 20, numbered.style())
  thinned = regroup(invoices(span(1000, 1600, 5) + rest), previous, 20, numbered.style())
  nodes = regroup(invoices(span(1000, 1600, 4) + rest), thinned, 20, numbered.style())
  expect labels(nodes) == labels(thinned)
  expect labels_around(nodes, 1000) is some(inside) and inside.size > 10
}

test "a group of fifteen children stays, among twenty thousand invoices" {
  previous = group(invoices(span(1, 20_001)), 30, numbered.style())
  nodes = regroup(invoices(span(20, 8000, 20) + span(8000, 20_001)), previous, 30, numbered.style())
  expect labels(nodes) == labels(previous) and nodes.size == 4
  expect labels(nodes)[1] == "Invoice 5000 to 9999"
  expect labels_around(nodes, 5000) == labels_around(previous, 5000)
  expect labels_around(nodes, 5000)?.size == 15
}
