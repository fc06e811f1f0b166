test "a joiner in a word is kept, since some scripts spell with them" {
  expect tidied("a\u{200c}b") == "a\u{200c}b"
}

test "words that look the same are the same" {
  expect tidied("cafe\u{301}") == "caf\u{e9}"
  expect tidied("\u{a0}hay \n rick\u{200f} ") == "hay rick"
  expect tidied("\u{1b}[31mRed") == "[31mRed"
}
