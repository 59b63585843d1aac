import json
import random
import rangegroups/names
import rangegroups/numbered { Numbered, key }
import ./pieces { pieces_of, random_name, text_of }

test "numbers compare by value, and against a character as 0 does" {
  keys = "A A-3 A1.9 A1.10 A2 A2b A10 A: Ab".words().map(name => key(name))
  for at in 1..keys.size { expect keys[at - 1] < keys[at] }
}

test "a key ignores case, accents and leading zeros" {
  expect key("á02") == key("A2") and key("Scan 007") == key("scan 7")
  expect key("A000") == key("A0") and key("A0") > key("A")
}

test "signs, commas and other scripts' digits are just characters" {
  expect key("-2") < key("-10") and key("1,000") < key("2") and key("١٠") < key("٢")
}

test "keys compare as their pieces do" (seed: u64) {
  var rng = random.new(seed)
  shared = random_name(edit rng)
  for _ in 0..50 {
    (a, b) = (shared + random_name(edit rng), shared + random_name(edit rng))
    expect (key(a) < key(b)) == (pieces_of(names.key(a)) < pieces_of(names.key(b)))
    expect "{key(a)}" == text_of(pieces_of(names.key(a)))
  }
}

test "the smaller number comes first, however long, and whatever is around it" (
  front: Text,
  back: Text,
  a: u64,
  b: u64,
) {
  tail = "7".repeat(each(0, 300))
  expect (key("{front}#00{a}{tail}{back}") < key("{front}#{b}{tail}{back}")) == (a < b)
}

test "no character but a digit is read as a number" {
  set_time_limit(120s)
  for code in 0x80..0x20000 {
    char = Char.of(u32(code)) else continue
    expect not "{key("{char}")}".bytes.any(byte => byte.is_digit())
  }
}

test "a key is stored in plain digits" {
  expect json.encode(key("INVOICE 0042.PDF")) == `{"numbered":"Invoice 42.pdf"}`
}

test "a stored key reads back" (name: Text, number: u64) {
  stored = key("{name}{number}{name}")
  expect json.decode<Numbered>(json.encode(stored)) == stored
}
