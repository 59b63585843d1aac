// A style for dated items with numbered names, with labels such as "3 Mar 2026: Img_20 to 99".

pub module

import json { Json }
import time { Date }
import ./dates { Dated, Period }
import ./numbered { Numbered }
import ./rangegroups { Range, Style }

// The name, which comes from `numbered.key`, orders the items of one day.
pub data NumberedDated { date: Date, name: Numbered = numbered.empty }

NumberedDated is Ordered, Json

// Breaks between years where it can, and otherwise between months, days or numbered names.
pub fn style() -> Style<NumberedDated> { Style { rate, boundary, label } }

fn day_of(key: NumberedDated) -> Dated { Dated { date: key.date } }

fn rate(before: NumberedDated, after: NumberedDated) -> Int {
  // Any break between days is more natural than any within one.
  claim (result >= Period.day.points) == (before.date != after.date)
  claim never panics
  claim terminates

  if before.date != after.date { return dates.style().rate(day_of(before), day_of(after)) }
  below_a_day(numbered.style().rate(before.name, after.name))
}

// A round enough number can have any rating. So those above a first letter's, which is 0, are
// squeezed in below a day's, keeping their order as far as whole points can.
fn below_a_day(rating: Int) -> Int {
  day = Period.day.points
  if rating <= 0 { rating } else { day - (day * day).ceil_div(day + rating) }
}

fn boundary(before: NumberedDated, after: NumberedDated) -> NumberedDated {
  claim if before < after { before < result <= after }
  claim never panics
  claim terminates

  if before.date != after.date {
    return NumberedDated { date: dates.style().boundary(day_of(before), day_of(after)).date }
  }

  NumberedDated { date: after.date, name: numbered.style().boundary(before.name, after.name) }
}

fn label(range: Range<NumberedDated>) -> Text {
  claim never panics
  claim terminates

  texts = Range { start: range.start.map(with_text), end: range.end.map(with_text) }
  dates.label_with(texts, numbered.label_texts)
}

fn with_text(key: NumberedDated) -> Dated { Dated { date: key.date, name: key.name.text() } }
