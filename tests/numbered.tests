// The style for numbered names: its keys, boundaries, ratings and labels.
import random
import rangegroups { Node, Range, group, group_for, ungroup }
import rangegroups/names
import rangegroups/numbered { Numbered, key }
import ./helpers { SmallLimit, all_groups, expect_rules, groupable, labels, leaves, outline, span }
import ./tokens { tokens_of, text_of }
import ./samples { invoices, random_numbered_name }

test "numbers compare by value, and against a character as 0 does" {
  keys = "A A-3 A1.9 A1.10 A2 A2b A10 A: Ab".words().map(name => key(name))
  for at in 1..keys.size { expect keys[at - 1] < keys[at] }
}

test "a key ignores case, accents and leading zeros" {
  expect key("á02") == key("A2") and key("Scan 007") == key("scan 7")
  expect key("A000") == key("A0") and key("A0") > key("A")
}

test "signs, commas and other scripts' digits are just characters" {
  expect key("-2") < key("-10") and key("1,000") < key("2") and key("١٠") < key("٢")
}

test "decimals aren't in order of value" {
  expect key("0.5") < key("0.25") and key("1.05") == key("1.5")
}

test "keys compare as their tokens do" (seed: u64) {
  var rng = random.new(seed)
  shared = random_numbered_name(edit rng)
  for _ in 0..50 {
    (a, b) = (shared + random_numbered_name(edit rng), shared + random_numbered_name(edit rng))
    expect (key(a) < key(b)) == (tokens_of(names.key(a)) < tokens_of(names.key(b)))
    expect "{key(a)}" == text_of(tokens_of(names.key(a)))
  }
}

test "the smaller number comes first, however long, and whatever is around it" (
  front: Text,
  back: Text,
  a: u64,
  b: u64,
) {
  tail = "7".repeat(each(0, 300))
  expect (key("{front}#00{a}{tail}{back}") < key("{front}#{b}{tail}{back}")) == (a < b)
}

test "no character but a digit is read as a number" {
  set_time_limit(120s)
  for code in 0x80..0x20000 {
    char = Char.of(u32(code)) else continue
    expect not "{key("{char}")}".bytes.any(byte => byte.is_digit())
  }
}

fn boundary(before: Str, after: Str) -> Text {
  "{numbered.style().boundary(key(before), key(after))}"
}

test boundary {
  "Scan 87", "Scan 2345.png" => "Scan 2000"
  "Scan 120", "Scan 480"     => "Scan 400"
  "Scan 100", "Scan 159"     => "Scan 150"
  "v1.9", "v1.10"            => "V1.10"
  "A", "A57b"                => "A57"
  "A-3", "A57b"              => "A57"
  "A57", "Abc"               => "Ab"
  "A57", "A57語学"           => "A57語"
}

fn trailing_zeros(number: Int) -> Int { [10, 100, 1000].count(step => number % step == 0) }

test "between two numbers, the boundary is the roundest, and then the largest" (seed: u64) {
  var rng = random.new(seed)
  low = rng.below(1 << rng.below(12))
  between = List.filled_by(1 + rng.below(1 << rng.below(12)), i => low + 1 + i)
  roundest = try between.max_by(number => (trailing_zeros(number), number))
  expect boundary("V7.{low}z", "V7.{low + between.size}a") == "V7.{roundest}"
}

test "a boundary falls between any two keys, and is a key that a name could have" (seed: u64) {
  var rng = random.new(seed)
  keys = List.filled_by(100, _ => key(random_numbered_name(edit rng))).sorted()
  for at in 1..keys.size {
    if keys[at - 1] == keys[at] { continue }
    start = numbered.style().boundary(keys[at - 1], keys[at])
    expect keys[at - 1] < start <= keys[at] and key("{start}") == start
  }
}

fn rate(before: Str, after: Str) -> Int { numbered.style().rate(key(before), key(after)) }

test rate {
  "A9", "B1"           => 0
  "v1.10", "v2.0"      => -50
  "v", "v0"            => -50
  "v1.8", "v1.9"       => -150
  "v1000.8", "v1000.9" => -150
  "v1.9", "v1.10"      => -125
  "v1.87", "v1.1234"   => -75
}

fn range(start: Str?, end: Str?) -> Range<Numbered> {
  Range { start: start.map(name => key(name)), end: end.map(name => key(name)) }
}

fn label(start: Str?, end: Str?) -> Text { numbered.style().label(range(start, end)) }

test label {
  "Invoice 100", "Invoice 200" => "Invoice 100 to 199"
  "invoice 007", "Invoice 8"   => "Invoice 7"
  "V2.5", "V3"                 => "V2.5 to end of V2"
  "V1", "V11"                  => "V1 to 10"
  "A", "B0"                    => "A to before B0"
  "A2b", "A2f"                 => "A2b to A2e"
  none, "A1"                   => "Up to A0"
  none, "A1010"                => "Up to A1009"
  none, "A7 "                  => "Before A7␣"
  " 7", none                   => "␣7 onward"
  none, none                   => "All"
  "5α", "5γ"                   => "5α to 5β"
  none, "5σ"                   => "Before 5σ"
  "5", "Κα"                    => "5 to before Κα"
  "Ма", "Мк"                   => "Ма to before Мк"
}

test "a label says the start of two names once, if they differ only in their last number" {
  expect label("Scan 0", "Scan 10") == "Scan 0 to 9"
  expect label("Box 3 page 20", "Box 3 page 40") == "Box 3 page 20 to 39"
  expect label("Invoice 4500", "Invoice 4520") == "Invoice 4500 to 4519"
  expect label("語1", "語{"9".repeat(40)}") == "語1 to {"9".repeat(39)}8"
  expect label("10", "20") == "10 to 19"
}

test "other labels give both names in full" {
  expect label("Invoice 7", "Invoice 8") == "Invoice 7"
  expect label("Invoice 100", "Receipt 200") == "Invoice 100 to Receipt 199"
  expect label("Invoice 100b", "Invoice 200") == "Invoice 100b to Invoice 199"
  expect label("Box 3 page 20", "Box 4 page 40") == "Box 3 page 20 to Box 4 page 39"
  expect label("Img_", "Img_200") == "Img_ to Img_199"
  expect label("Img_1", "Img_200a") == "Img_1 to before Img_200a"
  expect label("Img_1", "Img_200c") == "Img_1 to Img_200b"
}

test "a label isn't shortened if its number could be read as a name" {
  expect label("1.5", "10") == "1.5 to 9" and label("1.5", "1.10") == "1.5 to 1.9"
  expect label("#100", "200") == "#100 to 199" and label("#100", "#200") == "#100 to #199"
  expect label("3.1", "3.4") == "3.1 to 3.3"
}

test "a label isn't shortened if its names start with a digit" {
  expect label("14:05", "14:10") == "14:5 to 14:9" and label("V2.5", "V2.10") == "V2.5 to 9"
  expect label("3.1", "3.3") == "3.1 to 3.2" and label("31.1", "31.4") == "31.1 to 31.3"
  expect label("2026-3", "2026-10") == "2026-3 to 2026-9"

  versions = List.filled_by(30, at => key("4.{at / 3}.{at % 3}"))
  expect labels(group(leaves(versions), 10, numbered.style()))
    == ["Up to 4.1", "4.2 to 4.3", "4.4 to 4.5", "4.6 to 4.7", "4.8 onward"]
}

test "no two ranges of short names have the same label" {
  var keys = List<Numbered>()
  for stem in ["", " ", "#", "1.", "3.", "10.", ":", "A", "A3.", "\u{a0}"] {
    for ending in ["", "0", "1", "2", "3", "4", "10", "11", "3b"] { keys.push(key(stem + ending)) }
  }

  var written = List<Text>()
  for start in keys {
    for end in keys {
      if start < end { written.push(numbered.style().label(Range { start, end })) }
    }
  }

  expect Set.of(written).size == written.size
}

test "a range has whole numbers, and not those that start with the same digits" {
  hundreds = range("Invoice 100", "Invoice 200")
  expect hundreds.has(key("Invoice 150.pdf")) and hundreds.has(key("invoice 0199b.pdf"))
  expect not hundreds.has(key("Invoice 15.pdf")) and not hundreds.has(key("Invoice 1990.pdf"))
}

fn grouped(files: Str, limit: Int) -> Text {
  keys = files.split(',').map(name => key(name)).sorted()
  outline(group(leaves(keys), limit, numbered.style()))
}

test "numbers are grouped at the roundest one between them" {
  expect grouped("Scan 87,scan 087,Scan 1234,Scan 01234", 2)
    == "Up to Scan 999[0 1] Scan 1000 onward[2 3]"
  expect grouped("Scan 120,scan 0120,Scan 480,Scan 0480", 2)
    == "Up to Scan 399[0 1] Scan 400 onward[2 3]"
}

test "names that differ only in leading zeros count as equal keys" {
  expect grouped("Scan 87,scan 087,SCAN 0087,Scan 1234,Scan 01234", 2) fails :too_many_equal_keys(_)
}

test "a label doesn't end in a letter that's filed as another" {
  expect grouped("Αρης,Αρης,Ασπασία,Ασπασία", 2) == "Before Ασ[0 1] Ασ onward[2 3]"
}

test "versions break at their first number" {
  expect grouped("v1.8,v1.9,v1.10,v2.0,v2.1,v2.10", 4) == "Up to V1[0 1 2] V2 onward[3 4 5]"
}

test "numbers of forty digits are rounded and labeled" {
  (nines, zeros) = ("9".repeat(40), "0".repeat(39))
  expect grouped("N{nines},N{nines},N1{zeros}7,N1{zeros}7", 2)
    == "Up to N{nines}[0 1] N1{zeros}0 onward[2 3]"
}

fn number_in(name: Str) -> Int? { name.strip_prefix("Invoice ")?.to_int() }

fn expect_boundaries(nodes: [Node<Numbered, Int>], step: Int) {
  for node in nodes {
    :group(inserted) = node else continue
    for edge in [inserted.range.start, inserted.range.end] {
      if edge is some(key) {
        expect number_in("{key}") is some(number) and number % step == 0
      }
    }

    expect_boundaries(inserted.children, 10)
  }
}

test "invoices are in order, between round numbers, in groups that hold what they say" {
  nodes = group(invoices(span(1, 9001), ".pdf"), 30, numbered.style())
  expect_rules(nodes, 30)
  expect ungroup(nodes).map(tree => tree.value) == span(1, 9001)
  expect_boundaries(nodes, 100)
  for inserted in all_groups(nodes) {
    label = inserted.label.replace("Up to Invoice", "Invoice 1 to").replace("onward", "to 9000")
    (first, last) = label.cut_text(" to ")
    expect ungroup(inserted.children).map(tree => tree.value)
      == span(try number_in(first), 1 + try last?.to_int())
  }
}

test "invoices' labels say 'Invoice' once" {
  nodes = group(invoices(span(1, 9001), ".pdf"), 30, numbered.style())
  top = labels(nodes)
  expect nodes.size == 18 and top[17] == "Invoice 8500 onward"
  expect top[..3] == ["Up to Invoice 499", "Invoice 500 to 999", "Invoice 1000 to 1499"]

  wanted = key("Invoice 4500")
  outer = try group_for(nodes, wanted)
  expect outer.label == "Invoice 4500 to 4999"
  expect outer.children[0] is :group(inner) and inner.label == "Invoice 4500 to 4519"
}

test "a folder with no digits gets the groups and labels of the style for names" (
  seed: u64,
  others: List<Text>,
  limit: SmallLimit,
) {
  var rng = random.new(seed)
  files = (List.filled_by(300, _ => random_numbered_name(edit rng)) + others).filter(
    name => not name.bytes.any(byte => byte.is_digit())
  )
  plain = leaves(groupable(files.map(name => names.key(name)), limit))
  trees = leaves(groupable(files.map(name => key(name)), limit))
  expect outline(group(trees, limit, numbered.style()))
    == outline(group(plain, limit, names.style()))
}
