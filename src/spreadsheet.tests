test "a joiner in a word is kept, since some scripts spell with them" {
  expect tidied("a\u{200c}b") == "a\u{200c}b"
}

test "words that look the same are the same" {
  expect tidied("cafe\u{301}") == "caf\u{e9}"
  expect tidied("\u{a0}hay \n rick\u{200f} ") == "hay rick"
  expect tidied("\u{1b}[31mRed") == "[31mRed"
}

test "slashes part a cell into tidied words, without repeats or marks for no answer" {
  expect words_in("brook / beck") == ["brook", "beck"]
  expect words_in("/mill race//Beck/beck/mill race/") == ["mill race", "Beck", "beck"]
  expect words_in("beck/{each("?", "-", "NA", "\u{2014}", " \u{200d}-")}") == ["beck"]
  expect words_in(each("", "/", "?/-", "N/A", "n/a")) == []
}

test "N/A is no answer only as a whole cell" {
  expect words_in("beck/N/A") == ["beck", "N", "A"]
  expect words_in("N / A") == ["N", "A"]
}

// A draft is read back as a list, which has to find the same words in it.
test "a word is the same when it's read again" (cell: Text) {
  for word in words_in(tidied(cell)) { expect words_in(tidied(word)) == [word] }
}
