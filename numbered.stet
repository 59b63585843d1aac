// A style for names with numbers in them, with labels such as "Invoice 100 to 199".

pub module

part proofs/numbers

import json { Json }
import ./names
import ./rangegroups { Range, Style }
import ./wording

const digit_set = ascii_set("0123456789")

// A break at a number with two more trailing zeros is as good as one that's a token earlier.
const points_per_zero = 25

// A name as a row of tokens: each run of digits is a number, and each other character is a token.
//
// The code is the name with each number rewritten so that `<` on the text compares the tokens. A
// number becomes a 1 for each of its digits, a 0, and then those digits, with no leading zeros. So
// 42 is 11042, and zero is 0. That's all digits, so against a character it compares as 0 does.
pub type Numbered { code: Text }

Numbered is Ordered

// The key of the empty name, which is below all others.
pub const empty: Numbered = Numbered { code: "" }

// Breaks where names differ soonest, and at round numbers.
pub fn style() -> Style<Numbered> { Style { rate, boundary, label } }

// A key that compares a name's numbers by value, and ignores case, accents and leading zeros.
pub fn key(name: Str) -> Numbered {
  claim never panics
  claim terminates

  from_text(names.key(name))
}

// Two names that differ only in one number, once case and accents are gone, compare as those do.
pub proof fn smaller_number_comes_first(a: Str, b: Str, front: [u8], m: [u8], n: [u8], back: [u8]) {
  require is_whole_number(front, m, back), is_whole_number(front, n, back)
  claim if names.key(a).bytes == front + m + back and names.key(b).bytes == front + n + back {
    (key(a) < key(b)) == (value_of_digits(m, 10) < value_of_digits(n, 10))
  }

  // The two codes differ only in their numbers' codes, so those decide.
  code_around_number(front, m, back)
  code_around_number(front, n, back)
  codes_compare(code_of(front), m, n, code_of(back))
}

// The number is an unbroken run of digits, which doesn't go on into the text on either side.
pub spec fn is_whole_number(front: [u8], number: [u8], back: [u8]) -> Bool {
  not number.is_empty()
    and (every byte in number { '0' <= byte <= '9' })
    and front.last() is not some('0'..='9')
    and back.first() is not some('0'..='9')
}

fn from_text(text: Str) -> Numbered {
  claim result.code.bytes == code_of(text.bytes)

  var code = "", rest = text
  while cut_first_number(rest) is some((front, number, back)) {
    invariant code.bytes + code_of(rest.bytes) == code_of(text.bytes)
    decreases rest.size

    proof code_around_number(front.bytes, number.bytes, back.bytes)
    proof code_without_digits(front.bytes)
    code.add(front)
    code.add(number_code(number))
    rest = back
  }

  Numbered { code: code + rest }
}

Numbered is Shown {
  fn text(self) -> Text {
    var plain = "", rest = @code[..]
    while cut_first_number(rest) is some((front, number, back)) {
      decreases rest.size

      plain.add(front)
      plain.add(plain_number(number))
      rest = back
    }

    plain + rest
  }
}

// The plain styles store a name as a bare string. Their ranges mean something else in this order,
// so this is an object, and loading refuses them.
data Stored { numbered: Text }

pub Numbered is Json

pub Numbered is StandIn {
  fn stand_in(self) -> Stored { Stored { numbered: @text() } }
  fn from_stand_in(take stored: Stored) -> Numbered? { from_text(stored.numbered) }
}

// Splits a text or a code into its first run of digits, and what's on either side of that.
fn cut_first_number(text: Str) -> (Str, Str, Str)? {
  start = try text.find_in(digit_set)
  end = text.skip(start, digit_set)
  (text[..start], text[start..end], text[end..])
}

fn number_code(number: Str) -> Text {
  claim result.bytes == code_of_number(number.bytes)

  digits = number.trim_start_chars("0")
  "{"1".repeat(digits.size)}0{digits}"
}

// A number's digits are the second half of its code, and zero is its own code.
fn plain_number(code: Str) -> Str { code.last_bytes(max(1, code.size / 2)) }

// Splits a text or a code before the number that it ends in. If there's none, that part is empty.
fn cut_last_number(text: Str) -> (Str, Str) {
  stem = text.trim_end_chars(digit_set)
  (stem, text[stem.size..])
}

fn rate(before: Numbered, after: Numbered) -> Int {
  claim never panics
  claim terminates

  start = boundary(before, after).text()
  (_, number) = cut_last_number(start)
  zeros = if number == "0" { 0 } else { number.size - number.trim_end_chars("0").size }
  points_per_zero * zeros - names.points_per_char * (token_count(start) - 1)
}

fn token_count(text: Str) -> Int {
  var count = 0, rest = text
  while cut_first_number(rest) is some((front, _, back)) {
    decreases rest.size

    count += front.char_count() + 1
    rest = back
  }

  count + rest.char_count()
}

// The start of `after`, through the first token that differs. If that's a number in both names,
// it's rounded down as far as leaves it above the other.
fn boundary(before: Numbered, after: Numbered) -> Numbered {
  claim if before < after { before < result <= after }
  claim never panics
  claim terminates

  at = names.shared_bytes(before.code, after.code)
  if after.code.get(at) is not some('0'..='9') {
    return Numbered { code: names.style().boundary(before.code, after.code) }
  }

  code = after.code[..after.code.skip(at, digit_set)]
  if before.code.get(at) is not some('0'..='9') { return Numbered { code } }

  // Where the numbers differ in length, their codes differ before the first digit, which stays.
  zeros = min(code.size - at, plain_number(cut_last_number(code).1).size) - 1
  rounded = code[..code.size - zeros] + "0".repeat(zeros)
  proof no_byte_is_higher(rounded.bytes, after.code.bytes)
  Numbered { code: rounded }
}

fn label(range: Range<Numbered>) -> Text {
  claim never panics
  claim terminates

  label_texts(Range { start: range.start?.text(), end: range.end?.text() })
}

// Labels a range whose ends are the texts of two keys.
internal fn label_texts(range: Range<Text>) -> Text {
  wording.label_names(range, last_prefix, shorten)
}

// Just the number that `last` ends in, if `start` is the same up to a number of its own.
fn shorten(start: Str, last: Str) -> Text? {
  (start_stem, start_number) = cut_last_number(start)
  (stem, number) = cut_last_number(last)
  if start_number.is_empty() or number.is_empty() or start_stem != stem { return none }

  // A number is a name too. After a name that starts with a digit, or with a sign that's filed
  // before the digits, it would be read as one: "#100 to 199" is a wider range, and "4.2 to 3" runs
  // backward.
  if start[0] <= '9' { none } else { number }
}

// The tokens that come just before `end`, as "V1.9" does before "V1.10".
fn last_prefix(end: Str) -> Text? {
  (stem, number) = cut_last_number(end)
  if number.is_empty() { names.last_prefix(end) } else { stem + try one_less(number) }
}

// Returns none for zero.
fn one_less(number: Str) -> Text? {
  var front = copy number.trim_end_chars("0")
  nines = "9".repeat(number.size - front.size)
  if front == "1" and not nines.is_empty() { return nines }
  digit = try front.pop()?.to_digit(10)
  "{front}{digit - 1}{nines}"
}
