// The wording that all styles share: which names are quoted, and which characters are marked.
import rangegroups { Range, group }
import rangegroups/names
import rangegroups/numbered
import ./helpers { labels, leaves }
import ./samples { u_words }

const titles =
  "Before dawn,Before dusk,Before sunrise,Before sunset,Before the flood,Before the rain"

// The top level's labels, which have to be the same in both styles for names.
fn top_labels(files: Str, limit: Int) -> List<Text> {
  plain = group(leaves(files.split(',').map(name => names.key(name))), limit, names.style())
  nodes = group(leaves(files.split(',').map(name => numbered.key(name))), limit, numbered.style())
  expect labels(nodes) == labels(plain)
  labels(nodes)
}

test "a name that has one of a label's own words is quoted" {
  expect top_labels(u_words, 5) == ["Up to Uo", "“Up” to Ur", "Us onward"]
  expect top_labels(titles, 3) == ["Up to “Before r”", "“Before s”", "“Before t” onward"]
}

// A range's label, which has to be the same in both styles for names.
fn label_in_both(start: Str, end: Str?) -> Text {
  plain = Range { start: names.key(start), end: end.map(name => names.key(name)) }
  range = Range { start: numbered.key(start), end: end.map(name => numbered.key(name)) }
  expect numbered.style().label(range) == names.style().label(plain)
  numbered.style().label(range)
}

test "a word that only looks like one of a label's own isn't quoted" {
  expect label_in_both("Go to", none) == "“Go to” onward"
  name = each("Go t\u{43e}", "Go t\u{ad}o")
  expect label_in_both(name, none) == "{name} onward"
}

test "the names that start with 'All' are called just that" {
  expect label_in_both("All", "Alm") == "All"
}

fn label(start: Str, end: Str) -> Text {
  numbered.style().label(Range { start: numbered.key(start), end: numbered.key(end) })
}

test label {
  "Pages 1", "Pages 6"                 => "Pages 1 to 5"
  "Pages 1 to 5", "Pages 1 to 6"       => "“Pages 1 to 5”"
  "Migrate 1 to 10", "Migrate 1 to 20" => "“Migrate 1 to 10” to “Migrate 1 to 19”"
  "Tm", "Tp"                           => "Tm to “To”"
  "Upa", "Upl"                         => "Upa to Upk"
  "“a", "“d"                           => "[U+201C]a to [U+201C]c"
  "End", "F"                           => "“End” to end of E"
  "A", "Go onward "                    => "A to before “Go onward␣”"
  "\u{a0}up", "Zz\tto”"                => "“[U+00A0]up” to before Zz\tto[U+201D]"
  "A\u{200d}to", "B"                   => "“A\u{200d}to” to end of A"
  "Up-to-date", "Up2"                  => "Up-to-date to Up1"
}

test "a label shows the space that it ends with" {
  keys: List<Text> = ["Anders", "Ann", "Ann lee", "Ann smith"]
  nodes = group(leaves(keys), 2, names.style())
  expect nodes.size == 2 and labels(nodes) == ["Before Ann␣", "Ann␣ onward"]
}
