// Each word is a sibling, and its letters are its children's keys. A dash is one with no children.
fn paired(before: Str, now: Str) -> List<Int?> { pair_up(siblings(now), siblings(before)) }

fn siblings(text: Str) -> List<List<u8>> {
  text.words().map(word => copy word.trim_prefix("-").bytes)
}

test "a sibling that has moved is known by its children" {
  expect paired("- abc", "abd") == [1]
  expect paired("abc", "- abd") == [0, 0]
  expect paired("abc xyz", "xyz abc") == [1, 0]
  expect paired("abc xyz", "xyw klm") == [1, 1]
}

test "the only sibling with an earlier one's very keys is that one, and no other is" {
  expect paired("abcdef a", "a abcdef") == [1, 0]
  expect paired("aab ab", "ab aab") == [1, 0]
  expect paired("abcdef a", "a abcdeg") == [1, 0]
  expect paired("abc xyz", "xyz klm") == [1, none]
  expect paired("abc", "abd abc") == [none, 0]
}

test "of several that it's like, the most alike is chosen, and then the nearest" {
  expect paired("- abcdefgh abc", "abcdefgh abcd") == [1, 2]
  expect paired("abcdefgh a", "abcd") == [0]
  expect paired("ab - aaabbbc", "aaabbbc") == [2]
  expect paired("abc - - abc", "abc - abc") == [0, 1, 3]
}

test "without a sign of a move, position decides" {
  expect paired("abc abcdefgh", "abcdefg abcdefgh") == [0, 1]
  expect paired("abc def", "uvw xyz") == [0, 1]
  expect paired("abc", "abc axyz") == [0, none]
}

test "a folder that has shrunk in its place isn't taken for a smaller one that has gone" {
  expect paired("abcdefghijkl mn avwxy", "a mn") == [0, 1]
}
