// A style for numbers, trees to try it on, and the rules of SPEC.md as checks that call none of the
// package's code.
import rangegroups { Group, Node, Range, Style, Tree }

pub type SmallLimit = Int where 2 <= it <= 12

fn roundness(before: Int, after: Int) -> Int {
  [10, 100, 1000].count(step => before.floor_div(step) != after.floor_div(step)) * 50
}

fn roundest(before: Int, after: Int) -> Int {
  [1000, 100, 10].map(step => after - after.floor_mod(step)).first_where(n => n > before) else after
}

fn interval(range: Range<Int>) -> Text {
  "{range.start.map(n => "{n}") else ""}..{range.end.map(n => "{n}") else ""}"
}

pub fn numbers() -> Style<Int> {
  Style { rate: roundness, boundary: roundest, label: interval }
}

// Each leaf's value is its position, so that items with equal keys can be told apart.
pub fn leaves<K: Copy + Owned>(keys: [K]) -> List<Tree<K, Int>> {
  List.filled_by(keys.size, at => Tree { key: keys[at], value: at })
}

pub fn span(start: Int, end: Int, step: Int = 1) -> List<Int> {
  List.filled_by((end - start).ceil_div(step), i => start + i * step)
}

// Sorts the keys, and leaves out those that would be over the limit for equal keys.
pub fn groupable<K: Ordered + Copy + Owned>(keys: [K], limit: Int) -> List<K> {
  var kept = List<K>()
  for key in keys.sorted() {
    if kept.size < limit or kept[kept.size - limit] != key { kept.push(key) }
  }

  kept
}

// Writes a grouped tree on one line, as in "..10(1 2) 10..(11[3 4] 12)".
pub fn sketch(nodes: [Node<Int, Int>]) -> Text {
  nodes
    .map(node => match node {
      :item(item) if item.children.is_empty() => "{item.key}"
      :item(item) => "{item.key}[{sketch(item.children)}]"
      :group(group) => "{group.label}({sketch(group.children)})"
    })
    .join(" ")
}

// Writes the groups' labels and the items' values, as in "Up to M[0 1] N onward[2 3]".
pub fn outline<K>(nodes: [Node<K, Int>]) -> Text {
  nodes
    .map(node => match node {
      :item(item) => "{item.value}"
      :group(group) => "{group.label}[{outline(group.children)}]"
    })
    .join(" ")
}

// The labels of the groups among these siblings.
pub fn labels<K, V>(nodes: [Node<K, V>]) -> List<Text> {
  nodes.filter_map(node => if node is :group(inserted) { copy inserted.label } else { none })
}

// How many children each of the groups among these siblings has.
pub fn sizes<K, V>(nodes: [Node<K, V>]) -> List<Int> {
  nodes.filter_map(node => if node is :group(inserted) { inserted.children.size } else { none })
}

pub fn all_groups<K: Copy + Owned>(nodes: [Node<K, Int>]) -> List<Group<K, Int>> {
  var groups = List<Group<K, Int>>()
  for node in nodes {
    if node is :group(inserted) { groups += all_groups(inserted.children) + [inserted] }
  }

  groups
}

pub fn depth<K, V>(nodes: [Node<K, V>]) -> Int {
  nodes.map(node => if node is :group(group) { 1 + depth(group.children) } else { 0 }).max() else 0
}

pub fn is_in<K: Ordered>(key: K, range: Range<K>) -> Bool {
  not (range.start is some(start) and key < start) and not (range.end is some(end) and key >= end)
}

fn ends_before<K: Ordered>(first: Range<K>, second: Range<K>) -> Bool {
  first.end is some(end) and second.start is some(start) and end <= start
}

fn are_apart<K: Ordered, V>(first: Node<K, V>, second: Node<K, V>) -> Bool {
  match (first, second) {
    (:group(a), :group(b)) => ends_before(a.range, b.range)
    (:group(group), :item(item)) | (:item(item), :group(group)) => not is_in(item.key, group.range)
    (:item(_), :item(_)) => true
  }
}

// `above` has the ranges of the groups between these nodes and the nearest item above them.
pub fn expect_rules<K: Ordered + Copy + Owned, V>(
  nodes: [Node<K, V>],
  limit: Int,
  above: [Range<K>] = [],
) {
  expect nodes.size <= limit
  for at, node in nodes {
    expect nodes[at + 1..].all(later => are_apart(node, later))
    match node {
      :item(item) => {
        expect above.all(range => is_in(item.key, range))
        expect_rules(item.children, limit)
      }
      :group(group) => {
        expect group.children.size >= 2 and nodes.size >= 2
        expect_rules(group.children, limit, above + [group.range])
      }
    }
  }
}
