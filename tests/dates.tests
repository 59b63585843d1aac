// The plain style for dates: its labels, boundaries and ratings.
import random
import rangegroups { Range, group }
import time { Date }
import rangegroups/dates { Dated }
import rangegroups/names
import ./helpers { SmallLimit, expect_rules, groupable, labels, leaves }
import ./samples { dated, nth_day }

fn label(start: Str, end: Str) -> Text {
  dates.style().label(Range { start: dated(start), end: dated(end) })
}

test label {
  "2024-01-01", "2025-01-01"       => "2024"
  "2021-01-01", "2025-01-01"       => "2021 to 2024"
  "2026-03-01", "2026-04-01"       => "Mar 2026"
  "2026-01-01", "2026-07-01"       => "Jan 2026 to Jun 2026"
  "2024-02-10", "2024-03-01"       => "10 Feb 2024 to 29 Feb 2024"
  "2026-03-03", "2026-03-04"       => "3 Mar 2026"
  "2026-03-03", "2026-03-03 G"     => "3 Mar 2026: Up to F"
  "2026-03-03", "2026-03-03 Ασ"    => "3 Mar 2026: Before Ασ"
  "2026-03-03 10", "2026-03-03 14" => "3 Mar 2026: 10 to 13"
  "2026-03-03 Up", "2026-03-03 Us" => "3 Mar 2026: “Up” to Ur"
  "2026-03-03 Up", ""              => "3 Mar 2026 (“Up”) onward"
  "2026-03-03 G", "2026-03-04"     => "3 Mar 2026: G onward"
  "2026-03-03 G", "2026-03-06"     => "3 Mar 2026 (G) to 5 Mar 2026"
  "2026-03-01", "2026-03-06 G"     => "1 Mar 2026 to before 6 Mar 2026 (G)"
  "", "2026-01-01"                 => "Up to 2025"
  "", "2026-01-01 G"               => "Before 1 Jan 2026 (G)"
  "", "0000-01-01"                 => "Before 0"
  "9999-12-01", ""                 => "Dec 9999 onward"
  "", ""                           => "All"
}

test "three years of days are grouped by year, and then by month" {
  days = (try Date.of(2024, 1, 1)).through(try Date.of(2026, 12, 31))
  nodes = group(leaves(days.map(date => Dated { date })), 31, dates.style())
  expect labels(nodes) == ["Up to 2024", "2025", "2026 onward"]
}

test "a boundary falls between any two keys" (a: Dated, b: Dated) {
  if a < b { expect a < dates.style().boundary(a, b) <= b }
}

fn boundary(before: Str, after: Str) -> Text? {
  (first, second) = (try dated(before), try dated(after))
  if first >= second { return none }
  key = dates.style().boundary(first, second)
  copy "{key.date} {key.name}".trim()
}

test boundary {
  "2025-11-20", "2026-03-14 b"        => "2026-01-01"
  "2023-03-14", "2026-03-14"          => "2026-01-01"
  "2026-02-20", "2026-03-14 b"        => "2026-03-01"
  "2026-01-14", "2026-03-14"          => "2026-03-01"
  "2026-03-09 z", "2026-03-14 b"      => "2026-03-14"
  "2026-03-14 Max", "2026-03-14 Mead" => "2026-03-14 Me"
}

test "labels name whole years and months, though no item is on their first day" {
  (later, expected) =
    each(("2027-05", "Up to 2026, 2027 onward"), ("2026-05", "Up to Apr 2026, May 2026 onward"))
  texts: List<Text> = ["2026-02-10", "2026-02-20", "{later}-10", "{later}-20"]
  nodes = group(leaves(texts.filter_map(text => dated(text))), 3, dates.style())
  expect labels(nodes).join(", ") == expected
}

fn rate(before: Str, after: Str) -> Int? { dates.style().rate(try dated(before), try dated(after)) }

test "a year, a month, a day and a name's first letter are 100 points apart" {
  ratings = ["2027-03-14 B", "2026-04-14 B", "2026-03-15 B", "2026-03-14 B"].filter_map(
    after => rate("2026-03-14 A", after)
  )
  expect ratings.map(rating => rating - ratings[3]) == [300, 200, 100, 0]
}

test "within a day, a break is rated by its names" (date: Date, a: Text, b: Text) {
  expect dates.style().rate(Dated { date, name: a }, Dated { date, name: b })
    == names.style().rate(a, b)
}

test "a day that fits in a group isn't split for the sake of even sizes" {
  texts = "ABCDEFGHIJ".chars.map(name => "2026-03-14 {name}")
    + "ABCD".chars.map(name => "2026-03-15 {name}")
  nodes = group(leaves(texts.filter_map(text => dated(text))), 12, dates.style())
  expect labels(nodes) == ["Up to 14 Mar 2026", "15 Mar 2026 onward"]
}

test "crowded days keep the rules, and siblings have different labels" (
  seed: u64,
  limit: SmallLimit,
) {
  var rng = random.new(seed)
  days = 1 + rng.below(1 << rng.below(12))
  keys = List.filled_by(200, _ => Dated {
    date: nth_day(rng.below(days)),
    name: rng.below(24).zero_pad(2),
  })

  nodes = group(leaves(groupable(keys, limit)), limit, dates.style())
  expect_rules(nodes, limit)
  expect Set.of(labels(nodes)).size == labels(nodes).size
}
