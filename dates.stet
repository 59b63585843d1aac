// The plain style for dated items, with labels such as "2024" and "Mar 2026 to Jun 2026".

pub module

import json { Json }
import time { Date }
import ./names
import ./rangegroups { Range, Style }
import ./wording

// The name orders the items of one day, and lets a crowded day be split. It can be a time such as
// "14:05", a file's name, or empty.
pub data Dated { date: Date, name: Text = "" }

Dated is Ordered, Json

// The longest period that ends at a break, and how natural that makes it.
internal table Period | points: Int {
  day                 | 100
  month               | 200
  year                | 300
}

// Breaks between years where it can, and otherwise between months, days or names.
pub fn style() -> Style<Dated> { Style { rate, boundary, label } }

fn period_between(before: Date, after: Date) -> Period? {
  if before.year != after.year { return :year }
  if before.month != after.month { return :month }
  if before.day != after.day { :day } else { none }
}

fn rate(before: Dated, after: Dated) -> Int {
  period_between(before.date, after.date)?.points else names.style().rate(before.name, after.name)
}

fn boundary(before: Dated, after: Dated) -> Dated {
  claim if before < after { before < result <= after }

  date = after.date
  match period_between(before.date, date) {
    some(:year) => Dated { date: Date { year: date.year, month: 1, day: 1 } }
    some(:month) => Dated { date: date.year_month().first_day() }
    some(:day) => Dated { date }
    none => Dated { date, name: names.style().boundary(before.name, after.name) }
  }
}

fn label(range: Range<Dated>) -> Text { label_with(range, within => names.style().label(within)) }

// `label_names` labels a range of one day's names.
internal fn label_with(range: Range<Dated>, label_names: pure fn(Range<Text>) -> Text) -> Text {
  if part_of_day(range, label_names) is some(text) { return text }

  // Both ends are written in the same unit, which is the longest that suits both.
  period = [range.start, range.end]
      .filter_map(key => period_starting(try key))
      .min_by(unit => unit.points)
    else :year
  first = range.start.map(key => key_text(key, period))
  end = range.end else return wording.phrase(first, :open)
  last_day = if end.name.is_empty() { end.date.plus_days(-1) } else { none }
  last = last_day.map(date => date_text(date, period))
    else return wording.phrase(first, :before, key_text(end, period))

  if first == last { last } else { wording.phrase(first, :through, last) }
}

// Labels a range that has only some of one day's names, as in "3 Mar 2026: A to F".
fn part_of_day(range: Range<Dated>, label_names: pure fn(Range<Text>) -> Text) -> Text? {
  start = try range.start
  end = try range.end
  ends_at_midnight = end.name.is_empty() and start.date.plus_days(1) == end.date
  if not (end.date == start.date or (ends_at_midnight and not start.name.is_empty())) {
    return none
  }

  within = Range<Text> {
    start: if start.name.is_empty() { none } else { start.name },
    end: if ends_at_midnight { none } else { end.name },
  }

  "{date_text(start.date, :day)}: {label_names(within)}"
}

// The longest period that starts at the key. A key within a day counts as a day.
fn period_starting(key: Dated) -> Period {
  if key.date.day != 1 or not key.name.is_empty() { return :day }
  if key.date.month == 1 { :year } else { :month }
}

fn key_text(key: Dated, period: Period) -> Text {
  date = date_text(key.date, period)
  if key.name.is_empty() { date } else { "{date} ({wording.write(key.name).text})" }
}

fn date_text(date: Date, period: Period) -> Text {
  month = time.month_names[date.month - 1].first_bytes(3)
  match period {
    :year => "{date.year}"
    :month => "{month} {date.year}"
    :day => "{date.day} {month} {date.year}"
  }
}
