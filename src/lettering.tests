test "text is broken at its spaces, and only where it has to be" {
  expect wrapped("beck + bek + becks", 12, 460.0) == ["beck + bek + becks"]
  expect wrapped("beck + bek + becks", 12, 100.0) == ["beck + bek +", "becks"]
}

test "a word that's too long is broken between its letters, and keeps its accents" {
  expect wrapped("a bbbbbb", 10, 30.0) == ["a", "bbbb", "bb"]
  expect wrapped("ɛ\u{303}ɛ\u{303}ɛ\u{303}", 10, 30.0) == ["ɛ\u{303}ɛ\u{303}", "ɛ\u{303}"]
}

test "wrapping loses nothing, and a row of several letters always fits" (
  given: List<Text>,
  room: u8,
) {
  text = unicode.words(given.join(" ")).join(" ")
  rows = wrapped(text, 12, F64(room))
  expect rows.join("").replace(" ", "") == text.replace(" ", "")
  expect rows.all(row => unicode.grapheme_count(row) == 1 or width(row, 12) <= F64(room))
}
