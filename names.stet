// A style for text keys, with labels such as "Ma to Me".

pub module

import unicode
import ./rangegroups { Range, Style }

// A label that's one character shorter is worth this many points.
const points_per_char = 50

// Breaks where names differ soonest. It works for any texts that are sorted by `<`.
pub fn style() -> Style<Text> { Style { rate, boundary, label } }

// A key that files a name where a reader would look for it, without regard to case or accents. It
// starts with a capital, since labels are made of the keys' first characters.
pub fn key(name: Str) -> Text {
  var plain = ""
  for char in unicode.nfd(unicode.fold_full(name)).chars {
    if is_accent(char) { continue }
    plain.push_char(if plain.is_empty() { unicode.title_char(char) } else { char })
  }

  unicode.nfc(plain)
}

// The marks of other scripts are often vowels, so only Latin, Greek and Cyrillic lose theirs.
fn is_accent(char: Char) -> Bool { 0x300 <= Int(char) <= 0x36f }

fn rate(before: Text, after: Text) -> Int { -points_per_char * shared_chars(before, after) }

// The shortest start of `after` that's above `before`.
fn boundary(before: Text, after: Text) -> Text {
  to_text(after.char_list()[..=shared_chars(before, after)])
}

fn shared_chars(before: Str, after: Str) -> Int {
  var shared = 0
  while shared < min(before.size, after.size) and before[shared] == after[shared] { shared += 1 }
  before.first_bytes(shared).char_count()
}

fn to_text(chars: [Char]) -> Text {
  var text = ""
  for char in chars { text.push_char(char) }
  text
}

// A label's last part stands for all the keys that start with it, so "Ma to Me" has "Mexico".
fn label(range: Range<Text>) -> Text {
  end = range.end else return if range.start is some(start) { "{start} onward" } else { "All" }
  last = last_prefix(end)
  match (range.start, last) {
    (none, none) => "Before {end}"
    (none, some(prefix)) => "Up to {prefix}"
    (some(start), none) => "{start} to before {end}"
    (some(start), some(prefix)) if start == prefix => prefix
    (some(start), some(prefix)) if start.starts_with(prefix) => "{start} to end of {prefix}"
    (some(start), some(prefix)) => "{start} to {prefix}"
  }
}

// The prefix that comes just before `end`, as "Me" does before "Mf". There's none before "Ma",
// since a reader wouldn't know what comes before "a".
fn last_prefix(end: Str) -> Text? {
  var prefix = copy end
  char = try prefix.pop()
  previous = try Char.of(try u32.of(Int(char) - 1))
  if not (unicode.is_letter(char) or char.is_digit()) { return none }
  if unicode.category(previous) != unicode.category(char) { return none }
  prefix.push_char(previous)
  prefix
}
