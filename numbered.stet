// A style for names with numbers in them, with labels such as "Invoice 100 to Invoice 199".

pub module

import json { Json }
import ./names

const digit_set = ascii_set("0123456789")

// A name as a row of pieces: each run of digits is a number, and each other character is a piece.
//
// The code is the name with each number rewritten so that `<` on the text compares the pieces. A
// number becomes a 1 for each of its digits, a 0, and then those digits, with no leading zeros. So
// 42 is 11042, and zero is 0. That's all digits, so against a character it compares as 0 does.
pub type Numbered { code: Text }

Numbered is Ordered

// A key that compares a name's numbers by value, and ignores case, accents and leading zeros.
pub fn key(name: Str) -> Numbered { from_text(names.key(name)) }

fn from_text(text: Str) -> Numbered { Numbered { code: replace_numbers(text, number_code) } }

Numbered is Shown {
  fn text(self) -> Text { replace_numbers(@code, plain_number) }
}

// The older styles store a name as a bare string. Their ranges mean something else in this order,
// so this is an object, and loading refuses them.
data Stored { numbered: Text }

pub Numbered is Json

pub Numbered is StandIn {
  fn stand_in(self) -> Stored { Stored { numbered: @text() } }
  fn from_stand_in(take stored: Stored) -> Numbered? { from_text(stored.numbered) }
}

fn replace_numbers(text: Str, rewrite: pure fn(Str) -> Text) -> Text {
  var done = "", rest = text
  while rest.find_in(digit_set) is some(start) {
    end = rest.skip(start, digit_set)
    done.add(rest[..start])
    done.add(rewrite(rest[start..end]))
    rest = rest[end..]
  }

  done + rest
}

fn number_code(number: Str) -> Text {
  digits = number.trim_start_chars("0")
  "{"1".repeat(digits.size)}0{digits}"
}

// A number's digits are the second half of its code, and zero is its own code.
fn plain_number(code: Str) -> Text { copy code.last_bytes(max(1, code.size / 2)) }
