const dale = """
  village,x,y,stream,child,sky
  Ash,0,0,beck,bairn,sky
  Birch,2,0,bek/beck,bairn,sky
  Cedar,4,0,burn,child,
  Dale,6,0,brook,child,sky
  """

fn choices_in(text: Str) -> List<Choice> { parse(text, survey.parse(dale, :between_words)) }

fn complaint(text: Str) -> Text {
  _ = choices_in(text) catch e { return e.message() }
  "none"
}

fn complaint_about(rows: Str) -> Text { complaint("thing,words,against\n{rows}\n") }

test "a list is read in its own order, with any of a survey's separators" {
  text = "\u{feff},,\r\nThing,WORDS, against\r\n\"child\",child,N/A\r\n,,\r\n stream,bek / beck/bek,burn/?"
  choices = choices_in(text.replace(",", each(",", ";", "\t", "|")))
  expect choices.map(choice => (copy choice.question.thing, copy choice.contrast)) == [
    ("child", Contrast { words: ["child"], against: [] }),
    ("stream", Contrast { words: ["bek", "beck"], against: ["burn"] }),
  ]
}

test "a list needs its header and a row" {
  header =
    each("", "stream,beck,brook", "thing,words", "thing,against,words", "thing,words,against,")
  expect complaint(header) == "line 1: expected the header thing,words,against"
  expect complaint("\nthing,words,against\n,,\n")
    == "line 2: there are no boundaries below the header"
}

test "a list is refused for CSV that a survey would be" {
  expect complaint_about("stream,beck") == "line 2: expected 3 cells, but found 2"
  expect complaint_about("stream,beck,burn,brook") == "line 2: expected 3 cells, but found 4"
  expect complaint_about("stream,beck,\"\nstream,burn,\"")
    == "line 2: a cell runs over more than one line, perhaps from a stray quote"
  expect choices_in("thing,words,against\nstream,be\"ck,\n") fails Mistake {
    line: 2,
    problem: :not_csv(_),
  }
}

test "a row has to name a thing and words that the survey has" {
  expect complaint_about("Stream,beck,") == "line 2: the survey has no thing called \"Stream\""
  expect complaint_about("village,Ash,") == "line 2: the survey has no thing called \"village\""
  expect complaint_about(each("stream,beck/bairn,burn", "stream,beck,burn/bairn"))
    == "line 2: no village says \"bairn\" for \"stream\""
}

test "a row needs two sides, each with a village that counts for it" {
  expect complaint_about("stream,{each("", "-", "N/A", "?/")},beck")
    == "line 2: there's no word in the words column"
  expect complaint_about("stream,beck/burn,brook/burn") == "line 2: \"burn\" is on both sides"
  expect complaint_about(each("stream,bek,beck", "stream,beck,bek", "stream,bek,"))
    == "line 2: no village counts for the side of bek"
  expect complaint_about(each("sky,sky,", "child,bairn/child,"))
    == "line 2: no village counts for the side of other words"
}

test "a row can't repeat an earlier one's sides, however they're written" {
  again = each(
    "beck/bek,burn/brook",
    "bek/beck/bek,brook/burn",
    "brook/burn,bek/beck",
    "beck/bek,",
    "burn/brook,",
  )
  expect complaint_about("stream,beck/bek,burn/brook\nchild,bairn,\nstream,{again}")
    == "line 4: this is the same boundary as on line 2"
}

test "rows with the same words differ if they're parted differently" {
  expect complaint_about("stream,beck/burn,brook\nstream,beck,burn/brook\nstream,beck,") == "none"
}
