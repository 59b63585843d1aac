// A new grouping uses poorer breaks only for better sizes, or to save a level.
import rangegroups { Node, group }
import time { Date }
import rangegroups/dates { Dated }
import rangegroups/numbered
import ./helpers { all_groups, depth, leaves }

// One item on each of the chosen days, from 1 Jan 2024.
fn log(last: Str, is_chosen: fn(Date) -> Bool) -> List<Node<Dated, Int>> {
  days = Date { year: 2024, month: 1, day: 1 }.through(Date.parse(last) else panic("not a date"))
  group(leaves(days.filter(is_chosen).map(date => Dated { date })), 30, dates.style())
}

fn cuts_within_months(nodes: [Node<Dated, Int>]) -> Int {
  all_groups(nodes).count(it => it.range.end is some(end) and end.date.day != 1)
}

test "with one month more than the limit, a level is saved by cutting hardly any month" {
  is_weekly = each(false, true)
  nodes = log("2026-07-31", date => if is_weekly { date.weekday() <= 4 } else { date.day <= 16 })
  expect depth(nodes) == 1 and cuts_within_months(nodes) <= 2
}

test "with a few more hours than the limit, a level is saved by cutting few of them" {
  keys = List.filled_by(280, at => numbered.key("{at / 12}:{(at % 12 * 5).zero_pad(2)}"))
  nodes = group(leaves(keys), 20, numbered.style())
  expect depth(nodes) == 1
  expect all_groups(nodes).count(it => it.range.end is some(end) and "{end}".has(':')) <= 5
}

test "five years of weekdays are grouped in their sixty months" {
  nodes = log("2028-12-31", date => date.weekday() <= 5)
  expect depth(nodes) == 2 and cuts_within_months(nodes) == 0
  expect all_groups(nodes).count(it => depth(it.children) == 0) == 60
}
