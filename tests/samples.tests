// Keys and folders that the tests of several subjects use.
import random
import rangegroups { Tree }
import time { Date }
import rangegroups/numbered { Numbered }

// "Invoice 1" and so on, for numbers that are in order. Each one's value is its number.
pub fn invoices(numbers: [Int], extension: Str = "") -> List<Tree<Numbered, Int>> {
  numbers.map(n => Tree { key: numbered.key("Invoice {n}{extension}"), value: n })
}

// Days are counted from just before a new year, so that even a few of them cross a month and a
// year.
const first_day = Date { year: 2025, month: 12, day: 28 }

pub fn nth_day(n: Int) -> Date { Date.from_day_number(first_day.day_number() + n) }

const plain_parts = "a|b|c|z|A|B|0|1|9|_| |é|ê|語|\t|\u{a0}|\u{200d}"

const numbered_parts =
  "0|0|00|1|1|2|5|9|10|99|99999999999999999999|a|A|b|c|z|é|語|誤|٢|.|/|:|_| |\u{a0}"

// A name with neighboring letters, and several kinds of blank.
pub fn random_plain_name(edit rng: random.Rng) -> Text { random_name(plain_parts, edit rng) }

// A name with long numbers, leading zeros, and the characters on either side of the digits.
pub fn random_numbered_name(edit rng: random.Rng) -> Text { random_name(numbered_parts, edit rng) }

fn random_name(parts: Str, edit rng: random.Rng) -> Text {
  choices = parts.split('|').list()
  List.filled_by(rng.below(5), _ => choices[rng.below(choices.size)]).join("")
}
