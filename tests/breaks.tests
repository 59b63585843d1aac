// Where a new grouping is cut. It uses poorer breaks only for better sizes, or to save a level.
import random
import rangegroups { Node, Style, group, ungroup }
import time { Date }
import rangegroups/dates { Dated }
import rangegroups/names
import rangegroups/numbered
import ./helpers { all_groups, depth, labels, leaves, numbers, sizes, span }
import ./samples { daily_log, invoices }

fn log(months: Int, is_chosen: fn(Date) -> Bool) -> List<Node<Dated, Int>> {
  group(daily_log(months, is_chosen), 30, dates.style())
}

fn cuts_within_months(nodes: [Node<Dated, Int>]) -> Int {
  all_groups(nodes).count(it => it.range.end is some(end) and end.date.day != 1)
}

test "with one month more than the limit, a level is saved by cutting hardly any month" {
  is_weekly = each(false, true)
  nodes = log(31, date => if is_weekly { date.weekday() <= 4 } else { date.day <= 16 })
  expect depth(nodes) == 1 and cuts_within_months(nodes) <= 2
}

test "the months that are given up to save a level are the last ones" {
  nodes = log(31, date => date.day <= 16)
  expect sizes(nodes) == List.filled(28, 16) + [24, 24]
  expect cuts_within_months(nodes[..28]) == 0
  expect labels(nodes[28..]) == ["1 May 2026 to 8 Jun 2026", "9 Jun 2026 onward"]
}

test "with a few more hours than the limit, a level is saved by cutting few of them" {
  keys = List.filled_by(280, at => numbered.key("{at / 12}:{(at % 12 * 5).zero_pad(2)}"))
  nodes = group(leaves(keys), 20, numbered.style())
  expect depth(nodes) == 1
  expect all_groups(nodes).count(it => it.range.end is some(end) and "{end}".has(':')) <= 5
}

test "five years of weekdays are grouped in their sixty months" {
  nodes = log(60, date => date.weekday() <= 5)
  expect depth(nodes) == 2 and cuts_within_months(nodes) == 0
  expect all_groups(nodes).count(it => depth(it.children) == 0) == 60
}

test "a month that needs two groups doesn't get three smaller ones" {
  days = ungroup(log(60, date => date.weekday() <= 5)).map(tree => tree.key.date)
  keys = days.flat_map(date => [Dated { date, name: "A" }, Dated { date, name: "B" }])
  groups = all_groups(group(leaves(keys), 30, dates.style()))

  // Only a month of 23 weekdays has better sizes in three: 14, 16 and 16, against 22 and 24.
  due = days.chunks_by(date => date.month).sum(month => if month.size == 23 { 3 } else { 2 })
  expect groups.count(it => depth(it.children) == 0) == due
}

test "a first letter that has a good size isn't halved, though the rest of its folder breaks badly" {
  var files = span(0, 2000).map(n => "IMG_{n.zero_pad(4)}")
  for first in "JKLMNOPQRSTUVWXYZ".chars {
    files += span(0, 16).map(n => "{first}{if n < 8 { "a" } else { "o" }}{n % 8}")
  }

  groups = all_groups(group(leaves(files), 30, names.style()))
  expect groups.any(it => it.label == "M" and it.children.size == 16)
}

test "new groups can be only a quarter full, where their breaks are much better than the rest" {
  letters = "abcdefghijklmnopqrstuvwxyz".char_list()
  files = letters.flat_map(first => letters[..8].map(second => names.key("{first}{second}")))
  alone = group(leaves(files), 30, names.style())
  expect sizes(alone) == List.filled(13, 16) and labels(alone[..2]) == ["Up to B", "C to D"]

  photos = span(0, 2000).map(n => names.key("IMG_{n.zero_pad(4)}"))
  nodes = group(leaves((files + photos).sorted()), 30, names.style())
  expect nodes[0] is :group(first)
    and first.label == "Up to H"
    and labels(first.children) == ["Up to A", "B", "C", "D", "E", "F", "G", "H"]
    and sizes(first.children) == List.filled(8, 8)
}

test "a small limit can take extra levels" {
  expect depth(group(invoices(span(1, 16_385)), 4, numbered.style())) == 8
}

// The keys of one run, like the days of one month, are in the same thousand.
fn rate_runs(before: Int, after: Int, advantage: Int) -> Int {
  if before / 1000 == after / 1000 { 0 } else { advantage }
}

// Groups runs of these sizes, and gives the positions where the groups of items start and end.
fn cuts_of_runs(runs: [Int], limit: Int, advantage: Int) -> List<Int> {
  keys = span(0, runs.size).flat_map(run => span(run * 1000, run * 1000 + runs[run]))
  nodes = group(leaves(keys), limit, Style { ..numbers(), rate: rate_runs(_, _, advantage) })
  totals(all_groups(nodes).filter(it => depth(it.children) == 0).map(it => it.children.size))
}

fn totals(runs: [Int]) -> List<Int> { List.filled_by(runs.size + 1, count => runs[..count].sum()) }

// How far the groups between these cuts are from half to three quarters full, in all.
fn distance(cuts: [Int], limit: Int) -> F64 {
  span(1, cuts.size).sum(at => {
    size = F64(cuts[at] - cuts[at - 1])
    (size - size.clamp(0.5 * F64(limit), 0.75 * F64(limit))).abs()
  })
}

// Each stretch whose cuts are within runs though whole runs have better sizes. It's given as the
// number of those cuts, and the number of groups that they save.
fn harmed_stretches(cuts: [Int], natural: [Int], limit: Int) -> List<(Int, Int)> {
  shared = cuts.filter(cut => natural.has(cut))
  span(1, shared.size).filter_map(at => {
    chosen = cuts.filter(cut => shared[at - 1] <= cut <= shared[at])
    whole = natural.filter(cut => shared[at - 1] <= cut <= shared[at])
    is_harmed = chosen.size > 2 and distance(chosen, limit) > distance(whole, limit)
    if is_harmed { (chosen.size - 2, whole.size - chosen.size) } else { none }
  })
}

type RunLimit = Int where 8 <= it <= 40

// Runs that are half to three quarters full, and no more different than one month is from another.
fn random_runs(count: Int, limit: Int, edit rng: random.Rng) -> List<Int> {
  good = span(limit.ceil_div(2), limit * 3 / 4 + 1)
  alike = good[rng.below(good.size)..].first_items(1 + rng.below(4))
  List.filled_by(count, _ => alike[rng.below(alike.size)])
}

test "a run is cut into worse sizes only if leaving it whole would add a level" (
  seed: u64,
  limit: RunLimit,
) {
  set_time_limit(120s)
  var rng = random.new(seed)
  runs = random_runs(3 + rng.below(3 * limit), limit, edit rng)
  cuts = cuts_of_runs(runs, limit, 1 + rng.below(1 << rng.below(9)))
  for (_, saved) in harmed_stretches(cuts, totals(runs), limit) {
    expect cuts.size - 1 <= limit < cuts.size - 1 + saved
  }
}

// The fewest cuts within runs that leave no more groups than the limit, by a plain search.
fn fewest_poor_cuts(natural: [Int], limit: Int) -> Int? {
  size = natural[natural.size - 1]
  var fewest = List.filled_by(size + 1, end => if end == 0 { some(0) } else { none })
  for _group in 0..limit {
    fewest = List.filled_by(size + 1, end => {
      before = fewest[max(0, end - limit)..max(1, end)].filter_map(count => count).min()
      (try before) + if natural.has(end) { 0 } else { 1 }
    })
  }

  fewest[size]
}

test "to save a level, much better breaks are given up about as seldom as that needs" (
  seed: u64,
  limit: RunLimit,
) {
  set_time_limit(120s)
  var rng = random.new(seed)
  runs = random_runs(limit + 1 + rng.below(limit / 2), limit, edit rng)
  cuts = cuts_of_runs(runs, limit, 50 + rng.below(100))
  harmed = harmed_stretches(cuts, totals(runs), limit).sum(stretch => stretch.0)
  if harmed > 0 {
    expect harmed <= 1 + try fewest_poor_cuts(totals(runs), limit)
  }
}
