// The wording of labels, which all four styles share.

import unicode
import ./rangegroups { Range }

// The ways that a label can give its range's end, if it has no start and if it has one.
pub table Ending | alone: Str | after_start: Str {
  open           | "All"      | " onward"
  before         | "Before "  | " to before "
  through        | "Up to "   | " to "
  through_end_of | "Up to "   | " to end of "
}

// A name that has one of these words is quoted. They're those of the endings, but for two that
// can't mislead: "of" comes only after "end", and no group has every key.
const own_words: List<Text> = words_of_endings().filter(word => word != "of" and word != "all")

fn words_of_endings() -> List<Text> {
  phrases = Ending.all.map(ending => "{ending.alone} {ending.after_start}".lower_ascii())
  Set.of(phrases.join(" ").words().map(word => copy word)).keys()
}

// Puts a label together from the texts for its start and its end. An open end has no text.
pub fn phrase(start: Str?, ending: Ending, end: Str = "") -> Text {
  if start is some(first) { "{first}{ending.after_start}{end}" } else { "{ending.alone}{end}" }
}

// Labels a range of names. Its last part stands for all the keys that start with it, so "Ma to Me"
// has "Mexico". `last_before` gives that part for a range's end, if there's one that a reader would
// understand. `shorten` takes both parts of "this to that", if neither is quoted, and may give a
// shorter text for the second.
pub fn label_names(
  range: Range<Text>,
  last_before: pure fn(Str) -> Text?,
  shorten: pure fn(Str, Str) -> Text?,
) -> Text {
  end = range.end else return phrase(range.start.map(start => write(start).text), :open)
  last = last_before(end)
    else return phrase(range.start.map(start => write(start).text), :before, write(end).text)

  second = write(last)
  start = range.start else return phrase(none, :through, second.text)
  if start == last { return second.text }
  first = write(start)
  if start.starts_with(last) { return phrase(first.text, :through_end_of, second.text) }
  short = if first.is_quoted or second.is_quoted { none } else { shorten(start, last) }
  phrase(first.text, :through, short else second.text)
}

// A name as a label shows it.
pub data Written { text: Text, is_quoted: Bool }

pub fn write(name: Str) -> Written {
  is_quoted = has_own_word(name)
  text = with_marks(name)
  Written { text: if is_quoted { "“{text}”" } else { text }, is_quoted }
}

fn has_own_word(name: Str) -> Bool {
  unicode.split_where(name, is_blank)
    .any(word => own_words.any(own => word.equals_no_case_ascii(own)))
}

// Marks a blank at either end of a name, where a reader would miss it. Otherwise "Ann" would be in
// a group that seems to be called "Before Ann". It marks the name's own quotes too, so that those
// in a label are always the label's.
fn with_marks(name: Str) -> Text {
  chars = name.char_list()
  var text = ""
  for at, char in chars {
    is_at_end = at == 0 or at == chars.size - 1
    if not (char is '“' | '”' or (is_at_end and is_blank(char))) {
      text.push_char(char)
    } else if char == ' ' {
      text.add("␣")
    } else {
      text.add("[U+{Int(char).hex(4).upper_ascii()}]")
    }
  }

  text
}

fn is_blank(char: Char) -> Bool {
  char.is_space() or char.is_unsafe_to_print() or unicode.is_default_ignorable(char)
}
