fn survey_of(thing: Str, cells: [Text]) -> Survey {
  var writer = csv.Writer.for_programs(',')
  writer.write_row(["village", "x", "y", thing])
  for cell in cells { writer.write_row(["V", "0", "0", cell]) }
  survey.parse(writer.take_text(), :between_words)
}

test "only a cell with a comma or a quote is quoted" {
  expect text(survey_of("=a; b", ["it's | \\.", "6\" nail", "x,y"]), 1) == """
    thing,words,against
    =a; b,"6"" nail",it's | \\.
    =a; b,"6"" nail","x,y"
    =a; b,it's | \\.,"x,y"

    """
}

test "a word that's never used without another has no row against it" {
  expect text(survey_of("stream", ["beck", "beck/bek", "beck/bek"]), 1) == "thing,words,against\n"
}

// These are in the order of their code points, which isn't a dictionary's or UTF-16's.
table Word | text: Str {
  quoted   | "\"gill\", or; so"
  capital  | "Brook"
  plain    | "beck"
  wide     | "\u{ff41}"
  gothic   | "\u{1d51e}"
}

type Few = Int where 1 <= it <= 3

test "a draft reads back as a list of the pairs that enough villages count for" (
  one: [Word?; 2],
  others: List<[Word?; 2]>,
  minimum: Few,
) {
  villages = others + [one]
  parted =
    survey_of("a/b, c", villages.map(words => words.map(word => word?.text else "?").join("/")))
  var expected = List<Contrast>()
  for index, a in Word.all {
    for b in Word.all[index + 1..] {
      for_a = villages.count(words => words.has(a) and not words.has(b))
      for_b = villages.count(words => words.has(b) and not words.has(a))
      if min(for_a, for_b) >= minimum {
        expected.push(Contrast { words: [a.text], against: [b.text] })
      }
    }
  }

  drafted = text(parted, minimum)
  if expected.is_empty() {
    expect drafted == "thing,words,against\n"
  } else {
    expect word_list.parse(drafted, parted).map(choice => choice.contrast) == expected
  }
}
