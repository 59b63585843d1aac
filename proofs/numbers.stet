// Why the codes of numbered names are in the order of their numbers.

part of numbered

proof fn no_byte_is_higher(low: [u8], high: [u8]) {
  require low.size <= high.size, every at, byte in low { byte <= high[at] }
  claim not high.less(low)

  if not low.is_empty() { no_byte_is_higher(low[1..], high[1..]) }
}

spec fn are_digits(text: [u8]) -> Bool {
  every byte in text { '0' <= byte <= '9' }
}

spec fn significant(number: [u8]) -> [u8] { number.trim_start_chars("0") }

spec fn code_of_number(number: [u8]) -> [u8] {
  repeated_byte('1', significant(number).size) + ['0'] + significant(number)
}

spec fn code_of(text: [u8]) -> [u8] {
  decreases text.size

  if text.is_empty() { return [] }
  end = text.skip(0, digit_set)
  if end == 0 {
    [text[0]] + code_of(text[1..])
  } else {
    code_of_number(text[..end]) + code_of(text[end..])
  }
}

proof fn code_without_digits(text: [u8]) {
  require every byte in text { not digit_set.has(byte) }
  claim code_of(text) == text

  if not text.is_empty() { code_without_digits(text[1..]) }
}

// A text can be coded in two parts, so long as that doesn't split a number.
proof fn codes_join(front: [u8], back: [u8]) {
  require front.last() is not some('0'..='9') or back.first() is not some('0'..='9')
  claim code_of(front + back) == code_of(front) + code_of(back)
  decreases front.size

  if not front.is_empty() {
    end = front.skip(0, digit_set)
    prove (front + back).skip(0, digit_set) == end
    codes_join(front[max(1, end)..], back)
  }
}

proof fn code_around_number(front: [u8], number: [u8], back: [u8]) {
  require is_whole_number(front, number, back)
  claim code_of(front + number + back) == code_of(front) + code_of_number(number) + code_of(back)

  codes_join(front, number)
}

proof fn leading_zeros_add_nothing(number: [u8], zeros: Int) {
  require 0 <= zeros <= number.size, every at in 0..zeros { number[at] == '0' }
  claim value_of_digits(number[zeros..], 10) == value_of_digits(number, 10)
  decreases number.size

  if not number.is_empty() {
    leading_zeros_add_nothing(number[..number.size - 1], min(zeros, number.size - 1))
  }
}

// With no leading zeros, the shorter number is the smaller, and otherwise their digits decide.
proof fn digits_compare(m: [u8], n: [u8]) {
  require are_digits(m), are_digits(n), m.first() != '0', n.first() != '0'
  require m.size < n.size or (m.size == n.size and m.less(n))
  claim value_of_digits(m, 10) < value_of_digits(n, 10)
  decreases n.size

  if not m.is_empty() and m[..m.size - 1] != n[..n.size - 1] {
    if m.size == n.size { less_before(m, n, m.size - 1) }
    digits_compare(m[..m.size - 1], n[..n.size - 1])
  }
}

proof fn lower_code_is_less(front: [u8], m: [u8], n: [u8], back: [u8]) {
  spec low = significant(m)
  spec high = significant(n)
  spec first = front + code_of_number(m) + back
  spec second = front + code_of_number(n) + back

  require are_digits(m), are_digits(n)
  require low.size < high.size or (low.size == high.size and low.less(high))

  claim first.less(second)
  claim value_of_digits(m, 10) < value_of_digits(n, 10)

  leading_zeros_add_nothing(m, m.size - low.size)
  leading_zeros_add_nothing(n, n.size - high.size)
  digits_compare(low, high)
  at = front.size + low.size
  if low.size < high.size { less_past(first, second, at) }
}

proof fn codes_compare(front: [u8], m: [u8], n: [u8], back: [u8]) {
  require are_digits(m), are_digits(n)
  claim (front + code_of_number(m) + back).less(front + code_of_number(n) + back)
    == (value_of_digits(m, 10) < value_of_digits(n, 10))

  (a, b) = (significant(m), significant(n))
  if a == b {
    leading_zeros_add_nothing(m, m.size - a.size)
    leading_zeros_add_nothing(n, n.size - b.size)
  } else if a.size < b.size or (a.size == b.size and a.less(b)) {
    lower_code_is_less(front, m, n, back)
  } else {
    lower_code_is_less(front, n, m, back)
  }
}
