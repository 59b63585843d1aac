// Groupings that are stored as JSON, by this version, by an earlier one or in another style.
import json
import rangegroups { Group, Node, Range, Style, Tree, find, group, group_for, regroup, ungroup }
import time { Date }
import rangegroups/dates { Dated }
import rangegroups/names
import rangegroups/numbered { Numbered }
import rangegroups/numbered_dates { NumberedDated }
import ./helpers { all_groups, labels, leaves, numbers, outline, sketch, span }
import ./samples { daily_log, dated, folder, invoices, march, photos, u_words }

const limit = 30

test "a grouping that was stored as JSON can be the previous one" {
  previous = group([folder(5, [1, 2, 11, 12])], 3, numbers())
  stored = json.decode<List<Node<Int, Int>>>(json.encode_deep(previous))
  expect stored == previous
  expect sketch(regroup([folder(5, [1, 2, 30, 31])], stored, 3, numbers()))
    == "5[..10(1 2) 10..(30 31)]"
}

test "a grouping by date can be stored as JSON" {
  keys = ["2025-12-30", "2025-12-31 a", "2026-01-01", "2026-01-02"].filter_map(text => dated(text))
  nodes = group(leaves(keys), 3, dates.style())
  expect json.decode<List<Node<Dated, Int>>>(json.encode_deep(nodes)) == nodes
}

test "a numbered key is stored in plain digits" {
  expect json.encode(numbered.key("INVOICE 0042.PDF")) == `{"numbered":"Invoice 42.pdf"}`
}

test "a stored numbered key reads back" (name: Text, number: u64) {
  stored = numbered.key("{name}{number}{name}")
  expect json.decode<Numbered>(json.encode(stored)) == stored
}

test "stored invoices keep their groups as more come, and can be looked up" {
  first = group(invoices(span(1, 9001), ".pdf"), limit, numbered.style())
  stored = json.decode<List<Node<Numbered, Int>>>(json.encode_deep(first))
  expect stored == first

  nodes = regroup(invoices(span(1, 9021), ".pdf"), stored, limit, numbered.style())
  label_of = Map.of(all_groups(nodes), inserted => (inserted.range, inserted.label))
  for known in all_groups(first) {
    expect known.label.ends_with("onward") or label_of.get(known.range) == known.label
  }

  wanted = numbered.key("INVOICE 0042.PDF")
  expect find(nodes, wanted).map(item => item.value) == [42]
  expect group_for(nodes, wanted)?.label == "Up to Invoice 499"
}

test "a grouping of dates with numbered names can be stored, regrouped and searched" {
  first = group(leaves(photos()), 3, numbered_dates.style())
  stored = json.decode<List<Node<NumberedDated, Int>>>(json.encode_deep(first))
  expect stored == first

  nodes = regroup(leaves(photos() + [march(4, "IMG_1")]), stored, 3, numbered_dates.style())
  expect outline(nodes) == "Before 3 Mar 2026 (Img_10)[0 1] 3 Mar 2026 (Img_10) onward[2 3 4]"
  expect find(nodes, march(3, "Img_0010")).map(item => item.value) == [2, 3]
}

test "a grouping that was stored in the other style for names doesn't load" {
  var trees = span(1, 9001).map(n => Tree { key: names.key("Invoice {n}.pdf"), value: n })
  trees.sort_with((a, b) => a.key < b.key)
  plain = json.encode_deep(group(trees, limit, names.style()))
  expect json.decode<List<Node<Numbered, Int>>>(plain) fails json.Error { .. }

  by_number = json.encode_deep(group(invoices(span(1, 91), ".pdf"), limit, numbered.style()))
  expect json.decode<List<Node<Text, Int>>>(by_number) fails json.Error { .. }
}

test "a grouping that was stored in the other style for dates doesn't load" {
  name = each("", "Img_10")
  keys = span(1, 5).map(day => Dated { date: march(day, "").date, name })
  plain = json.encode_deep(group(leaves(keys), 2, dates.style()))
  expect json.decode<List<Node<NumberedDated, Int>>>(plain) fails json.Error { .. }
  expect json.decode<List<Node<numbered.Numbered, Int>>>(plain) fails json.Error { .. }

  by_number = json.encode_deep(group(leaves(photos()), 2, numbered_dates.style()))
  expect json.decode<List<Node<Dated, Int>>>(by_number) fails json.Error { .. }
}

// The wording from before labels were shortened.
fn long_label(range: Range<Numbered>) -> Text {
  label = numbered.style().label(range)
  if label.starts_with("Up to") { label } else { label.replace(" to ", " to Invoice ") }
}

test "a grouping that was stored with long labels keeps its groups, and gets short ones" {
  trees = invoices(span(1, 9001), ".pdf")
  text = json.encode_deep(group(trees, limit, Style { ..numbered.style(), label: long_label }))
  expect text.contains(`"Invoice 500 to Invoice 999"`)

  stored = json.decode<List<Node<Numbered, Int>>>(text)
  expect regroup(trees, stored, limit, numbered.style()) == group(trees, limit, numbered.style())
}

// One group as it was stored before names were quoted, with the four words from this position.
fn stored_group(label: Str, range: Str, first: Int) -> Text {
  items = span(first, first + 4).map(at => {
    key = names.key(u_words.split(',').list()[at])
    `{"item":{"key":{"numbered":"` + key + `"},"value":` + "{at}" + `,"children":[]}}`
  })

  `{"group":{"label":"` + label + `","range":` + range + `,"children":[` + items.join(",") + "]}}"
}

test "a grouping that was stored without quotes keeps its ranges, and gets them" {
  groups = [
    stored_group("Up to Uo", `{"end":{"numbered":"Up"}}`, 0),
    stored_group("Up to Ur", `{"start":{"numbered":"Up"},"end":{"numbered":"Us"}}`, 4),
    stored_group("Us onward", `{"start":{"numbered":"Us"}}`, 8),
  ]

  stored = json.decode<List<Node<Numbered, Int>>>("[{groups.join(",")}]")
  nodes = regroup(ungroup(stored), stored, 5, numbered.style())
  expect all_groups(nodes).map(it => it.range) == all_groups(stored).map(it => it.range)
  expect labels(nodes) == ["Up to Uo", "“Up” to Ur", "Us onward"]
}

// Where an earlier version cut 31 months of 16 days, into 18 groups.
const stored_cuts = """
  2024-02-11 2024-04-06 2024-06-01 2024-07-13 2024-09-09 2024-11-05 2025-01-01 2025-02-11 2025-04-06
  2025-06-01 2025-07-13 2025-09-09 2025-11-05 2026-01-01 2026-02-13 2026-04-09 2026-06-05
  """

test "a grouping that was stored with many months cut keeps its groups" {
  trees = daily_log(31, date => date.day <= 16)
  cuts = stored_cuts.words().filter_map(text => Date.parse(text)).map(date => Dated { date })
  groups = List.filled_by(18, at => {
    range = Range { start: cuts.get(at - 1).map(key => key), end: cuts.get(at).map(key => key) }
    children = group(trees.filter(tree => range.has(tree.key)), 30, dates.style())
    Node<Dated, Int>.group(Group { label: dates.style().label(range), range, children })
  })

  stored = json.decode<List<Node<Dated, Int>>>(json.encode_deep(groups))
  expect regroup(trees, stored, 30, dates.style()) == stored
}
