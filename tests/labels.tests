// Reads labels as a person would, and compares that with their ranges.
import random
import rangegroups { Node, Range, Style, group, regroup }
import time { Date }
import unicode
import rangegroups/dates { Dated }
import rangegroups/names
import rangegroups/numbered { Numbered }
import rangegroups/numbered_dates { NumberedDated }
import ./helpers { SmallLimit, expect_rules, groupable, is_in, leaves }
import ./tokens { tokens_of, text_of }
import ./samples { nth_day, random_numbered_name, random_plain_name }

// Characters that leave no ink: a space, a tab, a no-break space and a zero-width joiner.
const blanks = " \t\u{a0}\u{200d}"

// The name that a person takes part of a label for. They miss blanks at its ends, but see marks.
fn as_seen(part: Str) -> Text {
  inside = part.trim_prefix("“").trim_suffix("”")
  var name = unicode.trim_where(inside, char => blanks.chars.has(char)).replace("␣", " ")
  for char in "{blanks}“”".chars {
    name = name.replace("[U+{Int(char).hex(4).upper_ascii()}]", "{char}")
  }

  name
}

// A person takes all that's between quotes for one name. Marking its spaces has the readers below
// do the same.
fn join_quoted(label: Str) -> Text {
  (front, rest) = label.cut_text("“")
  expect not front.contains("”")
  (name, back) = (rest else return label).cut_text("”")
  after = back else panic("a quote isn't closed")
  "{front}“{name.replace(" ", "␣")}”{join_quoted(after)}"
}

fn is_up_to(last: Str, key: Str) -> Bool { key <= last or key.starts_with(last) }

// Whether someone who reads the label would expect the key in its group.
fn reads_as_having_name(label: Str, key: Str) -> Bool {
  if label.strip_suffix(" onward") is some(start) { return key >= as_seen(start) }
  if label.strip_prefix("Before ") is some(end) { return key < as_seen(end) }
  if label.strip_prefix("Up to ") is some(last) { return is_up_to(as_seen(last), key) }
  (start, rest) = label.cut_text(" to ")
  ending = rest else return key.starts_with(as_seen(label))
  if key < as_seen(start) { return false }
  if ending.strip_prefix("before ") is some(end) { return key < as_seen(end) }
  is_up_to(as_seen(ending.trim_prefix("end of ")), key)
}

fn expect_true_labels<K: Ordered>(
  nodes: [Node<K, Int>],
  keys: [K],
  reads_as_having: fn(Str, K) -> Bool,
) {
  for node in nodes {
    :group(inserted) = node else continue
    expect keys.all(
      key => reads_as_having(join_quoted(inserted.label), key) == is_in(key, inserted.range)
    )
    expect_true_labels(inserted.children, keys, reads_as_having)
  }
}

// Tries each range between two of the keys, and those with one open end.
fn expect_true_ranges<K: Ordered + Copy + Owned>(
  keys: [K],
  style: Style<K>,
  reads_as_having: fn(Str, K) -> Bool,
) {
  ends = keys.map(key => some(key)) + [none]
  for start in ends {
    for end in ends {
      if start == end or (start is some(low) and end is some(high) and high < low) { continue }
      range = Range { start, end }
      label = join_quoted(style.label(range))
      expect keys.all(key => reads_as_having(label, key) == is_in(key, range))
    }
  }
}

test "a name's label reads as having just the keys of its range" (seed: u64, limit: SmallLimit) {
  var rng = random.new(seed)
  keys = List.filled_by(120, _ => random_plain_name(edit rng))
  nodes = group(leaves(groupable(keys[..80], limit)), limit, names.style())
  expect_rules(nodes, limit)
  expect_true_labels(nodes, keys, reads_as_having_name)
}

const months: List<Text> = [
  "Jan", "Feb", "Mar", "Apr", "May", "Jun", "Jul", "Aug", "Sep", "Oct", "Nov", "Dec",
]

type Side = before | during | after

// Where a key is beside "2026", "Mar 2026", "3 Mar 2026" or "3 Mar 2026 (G)".
fn side_of(period: Str, key: Dated) -> Side {
  (date, name) = period.cut_text(" (")
  written = date.words()
    .map(word => word.to_int() else (1 + (months.find(word) else panic("{word} isn't a month"))))
    .reversed()
  parts: List<Int> = [key.date.year, key.date.month, key.date.day]
  if parts[..written.size] != written {
    return if parts < written { :before } else { :after }
  }

  if name is some(start) and key.name < as_seen(start.trim_suffix(")")) { :before } else { :during }
}

fn reads_as_having_date(label: Str, key: Dated) -> Bool {
  if label == "All" { return true }
  if label.cut_text(": ") is (day, some(part)) and not day.has('(') {
    return side_of(day, key) == :during and reads_as_having_name(part, key.name)
  }

  if label.strip_suffix(" onward") is some(start) { return side_of(start, key) != :before }
  if label.strip_prefix("Before ") is some(end) { return side_of(end, key) == :before }
  if label.strip_prefix("Up to ") is some(last) { return side_of(last, key) != :after }
  (start, rest) = label.cut_text(" to ")
  ending = rest else return side_of(label, key) == :during
  if side_of(start, key) == :before { return false }
  if ending.strip_prefix("before ") is some(end) { return side_of(end, key) == :before }
  side_of(ending, key) != :after
}

// The keys on and beside the first days of some months, of some years and of the calendar itself.
fn edge_keys() -> List<Dated> {
  var keys = List<Dated>()
  for text in "0000-01-01 2024-01-01 2024-02-01 2024-03-01 2025-01-01 2025-03-01 9999-12-31".words() {
    for days in -1..=1 {
      date = Date.parse(text)?.plus_days(days) else continue
      for name in ["", "A", "G", "Gb", "G\u{200d}"] { keys.push(Dated { date, name }) }
    }
  }

  keys
}

test "a date's label reads as having just the keys of its range, at the calendar's edges" {
  set_time_limit(120s)
  keys = edge_keys()
  expect_true_ranges(keys, dates.style(), reads_as_having_date)
  whole = dates.style().label(Range {})
  expect keys.all(key => reads_as_having_date(whole, key))
}

test "dates' labels stay true as their items change" (seed: u64, limit: SmallLimit) {
  var rng = random.new(seed)
  days = 1 + rng.below(1 << rng.below(15))
  keys = List.filled_by(90, _ => Dated {
    date: nth_day(rng.below(days)),
    name: rng.below(24).zero_pad(2),
  })

  previous = group(leaves(groupable(keys[..60], limit)), limit, dates.style())
  nodes = regroup(leaves(groupable(keys[30..], limit)), previous, limit, dates.style())
  expect_true_labels(previous + nodes, keys, reads_as_having_date)
}

const digits = ascii_set("0123456789")

// Gives every number the same width, so that the readers above take each one as a whole.
fn padded(text: Str) -> Text {
  // Each of these stands for one character, and has no numbers.
  for mark in ["[U+00A0]", "[U+201C]", "[U+201D]"] {
    if text.cut_text(mark) is (front, some(back)) { return padded(front) + mark + padded(back) }
  }

  expect text_of(tokens_of(text)) == text  // It has no leading zeros of its own.
  tokens_of(text)
    .map(token => if token.char == '0' { token.digits.pad_start(90, '0') } else { "{token.char}" })
    .join("")
}

// Writes out "Scan 10 to 19", as a person would who sees that no name is from "Scan 10" up to "19".
// Wherever the label makes sense as it stands, they take it so, and so they do if both parts start
// with a number, even if it then runs backward. Its numbers have been padded.
fn in_full(label: Str) -> Text {
  if label.cut_text(": ") is (day, some(part)) and day.words().any(word => months.has(word)) {
    return "{day}: {in_full(part)}"
  }

  (start, rest) = label.cut_text(" to ")
  last = rest else return label
  stem = start.trim_end_chars(digits)
  is_short = stem != start and not digits.has(start[0]) and last.trim_end_chars(digits).is_empty()
  if is_short and not is_up_to(last, as_seen(start)) { "{start} to {stem}{last}" } else { label }
}

fn reads_as_having_numbered(label: Str, key: Numbered) -> Bool {
  reads_as_having_name(in_full(padded(label)), padded("{key}"))
}

fn reads_as_having_both(label: Str, key: NumberedDated) -> Bool {
  reads_as_having_date(in_full(padded(label)), Dated { date: key.date, name: padded("{key.name}") })
}

test "numbered names' labels are true of every name, as their items change" (
  seed: u64,
  limit: SmallLimit,
) {
  set_time_limit(120s)
  var rng = random.new(seed)
  keys = List.filled_by(60, _ => numbered.key(random_numbered_name(edit rng)))
  previous = group(leaves(groupable(keys[..30], limit)), limit, numbered.style())
  nodes = regroup(leaves(groupable(keys[10..45], limit)), previous, limit, numbered.style())
  expect_true_labels(previous + nodes, keys, reads_as_having_numbered)
}

test "labels of dates with numbered names are true of every key, as their items change" (
  seed: u64,
  limit: SmallLimit,
) {
  set_time_limit(120s)
  var rng = random.new(seed)
  days = 1 + rng.below(1 << rng.below(10))
  keys = List.filled_by(60, _ => NumberedDated {
    date: nth_day(rng.below(days)),
    name: numbered.key(random_numbered_name(edit rng)),
  })

  style = numbered_dates.style()
  previous = group(leaves(groupable(keys[..30], limit)), limit, style)
  nodes = regroup(leaves(groupable(keys[10..45], limit)), previous, limit, style)
  expect_true_labels(previous + nodes, keys, reads_as_having_both)
}

test "a label for two numbers is true of every name, whatever comes before them" (seed: u64) {
  var rng = random.new(seed)
  stem = random_numbered_name(edit rng) + each("#", "a", ".")
  low = rng.below(12)
  high = low + 1 + rng.below(12)
  range = Range { start: numbered.key("{stem}{low}"), end: numbered.key("{stem}{high}") }
  label = in_full(padded(numbered.style().label(range)))
  for number in 0..25 {
    for name in ["{number}", "{stem}{number}", "{stem}{number}b", random_numbered_name(edit rng)] {
      key = numbered.key(name)
      expect reads_as_having_name(label, padded("{key}")) == is_in(key, range)
    }
  }
}

// A label's own words, those that come just after them, and a few others.
const vocabulary = "to tp Up Uq Before before beforf end ene of onward onware a 1 3 “ ”"

fn wordy_name(edit rng: random.Rng) -> Text {
  choices = vocabulary.words().list()
  List.filled_by(1 + rng.below(3), _ => choices[rng.below(choices.size)]).join(" ")
}

test "in each style, a label is true of names that are made of its own words" (seed: u64) {
  set_time_limit(120s)
  var rng = random.new(seed)
  front = wordy_name(edit rng)
  files = List.filled_by(6, at => (if at < 3 { "{front} " } else { "" }) + wordy_name(edit rng))
  days = files.map(_ => nth_day(rng.below(2)))

  expect_true_ranges(files, names.style(), reads_as_having_name)
  expect_true_ranges(
    files.map(name => numbered.key(name)),
    numbered.style(),
    reads_as_having_numbered,
  )
  dated = List.filled_by(files.size, at => Dated { date: days[at], name: files[at] })
  expect_true_ranges(dated, dates.style(), reads_as_having_date)
  both = dated.map(key => NumberedDated { date: key.date, name: numbered.key(key.name) })
  expect_true_ranges(both, numbered_dates.style(), reads_as_having_both)
}
