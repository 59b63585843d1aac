// The plain style for names, or other text keys, with labels such as "Ma to Me".

pub module

import text_search
import unicode
import ./rangegroups { Range, Style }
import ./wording

// A label that's one character shorter is worth this many points.
internal const points_per_char = 50

// Breaks where names differ soonest. It works for any texts that are sorted by `<`.
pub fn style() -> Style<Text> { Style { rate, boundary, label } }

// A key that files a name where a reader would look for it, without regard to case or accents. It
// starts with a capital, since labels are made of the keys' first characters.
pub fn key(name: Str) -> Text {
  var plain = ""
  for char in unicode.nfd(unicode.fold_full(name)).chars {
    if is_accent(char) { continue }

    // A stroke, as in "ł", isn't a mark of its own, so it takes a search's folding to remove it.
    if Int(char) > 0x7f and unicode.script(char) == :latin {
      plain.add(text_search.fold("{char}"))
    } else {
      plain.push_char(char)
    }
  }

  (first, size) = plain.decode_char(0) else return plain
  unicode.nfc("{unicode.title_char(first)}{plain[size..]}")
}

// The marks of other scripts are often vowels, so only Latin, Greek and Cyrillic lose theirs.
fn is_accent(char: Char) -> Bool { 0x300 <= Int(char) <= 0x36f }

fn rate(before: Text, after: Text) -> Int {
  -points_per_char * before.first_bytes(shared_bytes(before, after)).char_count()
}

// The shortest start of `after` that's above `before`.
fn boundary(before: Text, after: Text) -> Text {
  claim if before < after { before < result <= after }

  var end = shared_bytes(before, after) + 1
  while end < after.size and not after.is_boundary(end) { end += 1 }
  after.first_bytes(end)
}

internal fn shared_bytes(before: Str, after: Str) -> Int {
  claim 0 <= result <= min(before.size, after.size)
    and before.bytes[..result] == after.bytes[..result]
  claim result == min(before.size, after.size) or before[result] != after[result]

  var shared = 0
  while shared < min(before.size, after.size) and before[shared] == after[shared] { shared += 1 }
  shared
}

fn label(range: Range<Text>) -> Text { wording.label_names(range, last_prefix, (_, _) => none) }

// The prefix that comes just before `end`, as "Me" does before "Mf". There's none before "Ma",
// since a reader wouldn't know what comes before "a".
internal fn last_prefix(end: Str) -> Text? {
  var prefix = copy end
  char = try prefix.pop()
  previous = try Char.of(try u32.of(Int(char) - 1))
  if not (unicode.is_letter(char) or char.is_digit()) { return none }
  if unicode.category(previous) != unicode.category(char) { return none }
  prefix.push_char(previous)
  if is_filed_elsewhere(prefix, previous, end) { none } else { prefix }
}

// The letter before "σ" is "ς", which is filed as "σ", so a label can't stop there. `letter` is the
// one that `last` ends in.
fn is_filed_elsewhere(last: Str, letter: Char, end: Str) -> Bool {
  // Making a key takes time, and can only change an ASCII letter's case.
  if Int(letter) <= 0x7f { return false }

  filed = key(last)
  if filed == last { return false }
  if key(end) == end { return true }

  // The caller made these keys, perhaps in small letters, so a change of case doesn't count.
  other = filed.chars.last() else return true
  not [other, unicode.lower_char(other), unicode.upper_char(other)].has(letter)
}
