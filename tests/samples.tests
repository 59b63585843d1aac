// Keys and folders that the tests of several subjects use.
import random
import rangegroups { Tree }
import time { Date }
import rangegroups/dates { Dated }
import rangegroups/numbered { Numbered }
import rangegroups/numbered_dates { NumberedDated }
import ./helpers { leaves }

// "Invoice 1" and so on, for numbers that are in order. Each one's value is its number.
pub fn invoices(numbers: [Int], extension: Str = "") -> List<Tree<Numbered, Int>> {
  numbers.map(n => Tree { key: numbered.key("Invoice {n}{extension}"), value: n })
}

// Days are counted from just before a new year, so that even a few of them cross a month and a
// year.
const first_day = Date { year: 2025, month: 12, day: 28 }

pub fn nth_day(n: Int) -> Date { Date.from_day_number(first_day.day_number() + n) }

const plain_parts = "a|b|c|z|A|B|0|1|9|_| |é|ê|語|\t|\u{a0}|\u{200d}"

const numbered_parts =
  "0|0|00|1|1|2|5|9|10|99|99999999999999999999|a|A|b|c|z|é|語|誤|٢|.|/|:|_| |\u{a0}"

// A name with neighboring letters, and several kinds of blank.
pub fn random_plain_name(edit rng: random.Rng) -> Text { random_name(plain_parts, edit rng) }

// A name with long numbers, leading zeros, and the characters on either side of the digits.
pub fn random_numbered_name(edit rng: random.Rng) -> Text { random_name(numbered_parts, edit rng) }

fn random_name(parts: Str, edit rng: random.Rng) -> Text {
  choices = parts.split('|').list()
  List.filled_by(rng.below(5), _ => choices[rng.below(choices.size)]).join("")
}

pub fn folder(key: Int, keys: [Int]) -> Tree<Int, Int> {
  Tree { key, value: 0, children: leaves(keys) }
}

// Reads "2026-03-01" or "2026-03-01 name". An empty text is an open end.
pub fn dated(text: Str) -> Dated? {
  (date, name) = text.cut(' ')
  Dated { date: try Date.parse(date), name: name else "" }
}

pub fn march(day: Int, name: Str) -> NumberedDated {
  date = Date.of(2026, 3, day) else panic("March has no day {day}")
  NumberedDated { date, name: numbered.key(name) }
}

// Two photos of one day that each have a second spelling.
pub fn photos() -> List<NumberedDated> {
  ["IMG_9", "img_09", "IMG_10", "img_010"].map(name => march(3, name))
}

// One item on each of the chosen days, in this many months from Jan 2024.
pub fn daily_log(months: Int, is_chosen: fn(Date) -> Bool) -> List<Tree<Dated, Int>> {
  days = Date { year: 2024, month: 1, day: 1 }.through(Date { year: 2028, month: 12, day: 31 })
  chosen = days.filter(date => (date.year - 2024) * 12 + date.month <= months and is_chosen(date))
  leaves(chosen.map(date => Dated { date }))
}

// At a limit of 5, one of their groups starts at "Up", which is one of a label's own words.
pub const u_words = "umbrella,uncle,under,unit,update,upload,upper,urban,usage,user,usual,utter"
