// Groups, stores and regroups a folder of nine thousand invoices.
import json
import rangegroups { Node, Range, Style, Tree, find, group, group_for, regroup, ungroup }
import rangegroups/names
import rangegroups/numbered { Numbered }
import ./helpers { all_groups, expect_rules, labels, span }
import ./samples { invoices }

const limit = 30

fn number_in(name: Str) -> Int? { name.strip_prefix("Invoice ")?.to_int() }

fn expect_boundaries(nodes: [Node<Numbered, Int>], step: Int) {
  for node in nodes {
    :group(inserted) = node else continue
    for edge in [inserted.range.start, inserted.range.end] {
      if edge is some(key) {
        expect number_in("{key}") is some(number) and number % step == 0
      }
    }

    expect_boundaries(inserted.children, 10)
  }
}

test "invoices are in order, between round numbers, in groups that hold what they say" {
  nodes = group(invoices(span(1, 9001), ".pdf"), limit, numbered.style())
  expect_rules(nodes, limit)
  expect ungroup(nodes).map(tree => tree.value) == span(1, 9001)
  expect_boundaries(nodes, 100)
  for inserted in all_groups(nodes) {
    label = inserted.label.replace("Up to Invoice", "Invoice 1 to").replace("onward", "to 9000")
    (first, last) = label.cut_text(" to ")
    expect ungroup(inserted.children).map(tree => tree.value)
      == span(try number_in(first), 1 + try last?.to_int())
  }
}

test "invoices' labels say 'Invoice' once" {
  nodes = group(invoices(span(1, 9001), ".pdf"), limit, numbered.style())
  top = labels(nodes)
  expect nodes.size == 18 and top[17] == "Invoice 8500 onward"
  expect top[..3] == ["Up to Invoice 499", "Invoice 500 to 999", "Invoice 1000 to 1499"]

  wanted = numbered.key("Invoice 4500")
  outer = try group_for(nodes, wanted)
  expect outer.label == "Invoice 4500 to 4999"
  expect outer.children[0] is :group(inner) and inner.label == "Invoice 4500 to 4519"
}

test "stored invoices keep their groups as more come, and can be looked up" {
  first = group(invoices(span(1, 9001), ".pdf"), limit, numbered.style())
  stored = json.decode<List<Node<Numbered, Int>>>(json.encode_deep(first))
  expect stored == first

  nodes = regroup(invoices(span(1, 9021), ".pdf"), stored, limit, numbered.style())
  label_of = Map.of(all_groups(nodes), inserted => (inserted.range, inserted.label))
  for known in all_groups(first) {
    expect known.label.ends_with("onward") or label_of.get(known.range) == known.label
  }

  wanted = numbered.key("INVOICE 0042.PDF")
  expect find(nodes, wanted).map(item => item.value) == [42]
  expect group_for(nodes, wanted)?.label == "Up to Invoice 499"
}

// The wording from before labels were shortened.
fn long_label(range: Range<Numbered>) -> Text {
  label = numbered.style().label(range)
  if label.starts_with("Up to") { label } else { label.replace(" to ", " to Invoice ") }
}

test "a grouping that was stored with long labels keeps its groups, and gets short ones" {
  trees = invoices(span(1, 9001), ".pdf")
  text = json.encode_deep(group(trees, limit, Style { ..numbered.style(), label: long_label }))
  expect text.contains(`"Invoice 500 to Invoice 999"`)

  stored = json.decode<List<Node<Numbered, Int>>>(text)
  expect regroup(trees, stored, limit, numbered.style()) == group(trees, limit, numbered.style())
}

test "a grouping that was stored in the other style for names doesn't load" {
  var trees = span(1, 9001).map(n => Tree { key: names.key("Invoice {n}.pdf"), value: n })
  trees.sort_with((a, b) => a.key < b.key)
  plain = json.encode_deep(group(trees, limit, names.style()))
  expect json.decode<List<Node<Numbered, Int>>>(plain) fails json.Error { .. }

  by_number = json.encode_deep(group(invoices(span(1, 91), ".pdf"), limit, numbered.style()))
  expect json.decode<List<Node<Text, Int>>>(by_number) fails json.Error { .. }
}
