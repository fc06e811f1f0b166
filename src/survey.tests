import csv
import unicode

fn complaint(text: Str) -> Text {
  _ = parse(text) catch e { return e.message() }
  "none"
}

fn Question.cells(self) -> List<Text?> {
  @answers.map(answer => answer.map(given => copy given.cell))
}

fn question_of(thing: Str, words: [Str?]) -> Question {
  Question {
    thing,
    answers: words.map(word => word.map(cell => Frozen.of(Wording { cell, words: [cell] }))),
  }
}

test "a survey has villages and their answers" {
  expect parse("village,x,y,pail,brook\nAsh,1,-2,pail,\n\"Elm, Upper\",3,4,bucket,beck\n")
    == Survey {
      villages: [
        Village { name: "Ash", at: Point { x: 1, y: -2 } },
        Village { name: "Elm, Upper", at: Point { x: 3, y: 4 } },
      ],
      questions: [question_of("pail", ["pail", "bucket"]), question_of("brook", [none, "beck"])],
    }
}

test "a spreadsheet's separators, line endings and empty rows are read" {
  plain = parse("village,x,y,w\nAsh,1,2,a\n")
  expect parse("\u{feff}Name;X;Y;w\r\n;;;\r\nAsh; 1; 2; a\r\n\r\n") == plain
  expect parse("village\tx\ty\tw\nAsh\t1\t2\ta") == plain
}

test "commas in a heading and its words don't hide the separator" {
  survey = parse("v;x;y;stream, small, fast, cold, wet\nAsh;1;2;beck, burn\n")
  expect survey.questions[0].cells() == ["beck, burn"]
}

test "a row of spaces doesn't hide the separator" {
  expect parse(" \nv|x|y|w\nAsh|1|2|a\n") == parse("v,x,y,w\nAsh,1,2,a\n")
}

table Phrase | text: Str {
  plain      | "beck"
  commas     | "beck, burn, brook, rill, gill, sike"
  semicolons | "beck; burn; brook; rill; gill; sike"
  bars       | "beck | burn | brook | rill | gill | sike"
  quoted     | "\"beck\""
}

table Filler  | cells: List<Text> {
  empty_line  | []
  spaces      | [" "]
  empty_cells | ["", "", "", ""]
}

// The filler is an empty row that comes before this one.
data DrawnRow { name: Phrase, at: Point, word: Phrase, filler: Filler? }

test "a good survey is read, whatever its separator and its cells" (
  heading: DrawnRow,
  one: DrawnRow,
  others: List<DrawnRow>,
) {
  rows = others + [one]
  var writer = csv.Writer.for_programs(each(',', ';', '\t', '|'))
  if heading.filler is some(filler) { writer.write_row(filler.cells) }
  writer.write_row([heading.name.text, "x", "y", heading.word.text])
  for row in rows {
    if row.filler is some(filler) { writer.write_row(filler.cells) }
    writer.write_row([row.name.text, "{row.at.x}", "{row.at.y}", row.word.text])
  }

  expect parse(writer.take_text()) == Survey {
    villages: rows.map(row => Village { name: row.name.text, at: row.at }),
    questions: [question_of(heading.word.text, rows.map(row => some(row.word.text)))],
  }
}

// What someone might type in a cell, with no thought for CSV.
table Typed | text: Str {
  word      | "beck"
  blank     | ""
  ditto     | "\""
  quoted    | "\"beck\""
  opened    | "\"beck"
  closed    | "beck\""
}

table Ending | text: Str {
  lf         | "\n"
  crlf       | "\r\n"
  cr         | "\r"
  blank_line | "\n\n"
  empty_row  | "\n,,,\n"
}

data TypedLine { answer: Typed, ending: Ending }

test "every line below the header is a village, or the survey is refused" (lines: [TypedLine; 3]) {
  heading = each("stream", "\"small\nstream\"")
  var text = "v,x,y,{heading}\n", names = List<Text>()
  for index, line in lines {
    text.add("V{index},{index},0,{line.answer.text}{line.ending.text}")
    names.push("V{index}")
  }

  survey = parse(text) catch _ { return }
  expect survey.villages.map(village => village.name) == names
}

test "a line break is refused in any cell below the header, with the line where its row begins" {
  var cells: List<Text> = if each(true, false) {
    ["Elm", "3", "4", "beck"]
  } else {
    ["", "", "", ""]
  }

  cells[each(0..4)].add(each("\n", "\r\n", "\r"))
  var writer = csv.Writer.for_programs(each(',', ';', '\t', '|'))
  writer.write_row(["v", "x", "y", "small\nstream"])
  writer.write_row(["Ash", "1", "2", "beck"])
  writer.write_row(cells)
  expect complaint(writer.take_text())
    == "line 4: a cell runs over more than one line, perhaps from a stray quote"
}

test "a run of ditto marks is reported where it begins, however long it is" {
  dittos = "Elm,3,4,\"\n".repeat(each(2..6))
  expect parse("v,x,y,w\nAsh,1,2,beck\n{dittos}") fails Mistake {
    line: 3,
    problem: :line_break_in_cell,
  }
}

test "a text with no header is refused for that, though its cells span lines" {
  expect parse("name,notes\nAsh,\"one\ntwo\"\n") fails Mistake { line: 1, problem: :bad_header }
}

test "a blank, a dash and a question mark are no answer" {
  survey = parse("v,x,y,w\nA,0,0, \nB,0,0,-\nC,0,0,?\nD,0,0,na\n")
  expect survey.questions[0].cells() == [none, none, none, "na"]
}

test "slashes part an answer only when that's asked for" {
  text = "v,x,y,w\nA,0,0,brook  / beck\nB,0,0,?/-\nC,0,0,N/A\n"
  expect parse(text).questions[0] == question_of("w", ["brook / beck", "?/-", none])

  parted = parse(text, :between_words).questions[0]
  expect parted.answers
    == [Frozen.of(Wording { cell: "brook / beck", words: ["brook", "beck"] }), none, none]
  expect parted.words() == ["beck", "brook"]
}

test "N/A is no answer only as a whole cell, but ? is anywhere" {
  parted = parse("v,x,y,w\nA,0,0,beck/N/A\nB,0,0,beck/?\n", :between_words).questions[0]
  expect parted.answers == [
    Frozen.of(Wording { cell: "beck/N/A", words: ["beck", "N", "A"] }),
    Frozen.of(Wording { cell: "beck/?", words: ["beck"] }),
  ]
}

test "what's only like a mark for no answer is a word, and keeps its spelling" {
  word = each(
    "na",
    "Na",
    "N/a",
    "N A",
    "n / a",
    "NA?",
    "--",
    "\u{2013}\u{2013}",
    "\u{2013}ing",
    "\u{2012}",
  )
  survey = parse("v,x,y,{word}\n{word},0,0,{word}\n")
  expect survey.villages[0].name == word
  expect survey.questions == [question_of(word, [word])]
}

test "a cell that only looks blank is no answer" {
  cell = each("\u{a0}", "\u{200b}", "\u{feff}", "\u{ad}", "\u{2060} \u{200d}", "\u{200c}")
  expect parse("v,x,y,w\nA,0,0,{cell}\n").questions[0].cells() == [none]
}

test "a zero-width space doesn't make a second word" {
  survey = parse("v,x,y,w\nA,0,0,beck\nB,1,0,beck\u{200b}\nC,2,0,brook\n")
  expect survey.questions[0].words() == ["beck", "brook"]
}

test "a dash with a zero-width space is still no answer" {
  expect parse("v,x,y,w\nA,0,0,-\u{200b}\n").questions[0].cells() == [none]
}

test "no invisible character makes an answer of a mark for none" {
  mark = each("", "-", "?", "NA", "N/A", "n/a", "\u{2013}", "\u{2014}", "\u{2212}")
  for code in 0..=0x10ffff {
    char = Char.of(u32(code)) else continue
    if not unicode.is_default_ignorable(char) { continue }
    expect parse("v,x,y,w\nA,0,0,{char}{mark} {char}\n").questions[0].cells() == [none]
  }
}

// What editors and web pages leave in text, and no script spells with.
table Stray        | char: Char {
  soft_hyphen      | '\u{ad}'
  zero_width_space | '\u{200b}'
  direction_mark   | '\u{200e}'
  word_joiner      | '\u{2060}'
  invisible_comma  | '\u{2063}'
  byte_order_mark  | '\u{feff}'
  control          | '\u{1}'
}

test "stray characters change nothing, wherever they are" (strays: List<(u8, Stray)>) {
  clean = "v,x,y,hay rick\nAsh,-10,2,cafe\u{301}\n,,,\nElm,3,45,-\nFir,6,7,hay mow\n"
  var chars = clean.char_list()
  for (place, stray) in strays { chars.insert(Int(place) % (chars.size + 1), stray.char) }
  expect parse(chars.map(char => "{char}").join("")) == parse(clean)
}

test "a mistake is reported with its line" {
  bad_header = "line 1: expected a header such as village,x,y and then a column for each thing"
  expect complaint(each("", "Ash,1,2,pail\n", "v,x,y\nAsh,1,2\n", "v,y,x,w\n")) == bad_header
  expect complaint("v,x,y,w,\n") == "line 1: column 5 has no heading"
  expect complaint("v,x,y,w,w\n") == "line 1: two columns are headed \"w\""
  expect complaint("v,x,y,w\n") == "line 1: there are no villages below the header"
  expect complaint("v,x,y,w\n\nAsh,1,2\n") == "line 3: expected 4 cells, but found 3"
  expect complaint("v,x,y,w\nAsh,1,2,a,b\n") == "line 2: expected 4 cells, but found 5"
  expect complaint("v,x,y,w\n,1,2,a\n") == "line 2: the village has no name"
  expect parse("v,x,y,w\n\"Ash,1,2,a\n") fails Mistake { line: 2, problem: :not_csv(_) }
}

test "a coordinate is a whole number on the grid" {
  expect complaint("v,x,y,w\nAsh,1000000000000000000,-1000000000000000000,a\n") == "none"
  cell = each("1.5", "", "1000000000000000001", "-1000000000000000001", "99999999999999999999")
  expect complaint("v,x,y,w\nAsh,0,{cell},a\n")
    == "line 2: y has to be a whole number from -10^18 to 10^18, but it's \"{cell}\""
}

test "a damaged survey is read or refused" (position: u8, new_byte: u8?) {
  var bytes = copy "village,x,y,pail,brook\nAsh,1,-2,pail,\n\"Elm, Upper\",3,4,bucket,beck\n".bytes
  index = Int(position) % bytes.size
  if new_byte is some(byte) { bytes[index] = byte } else { bytes.truncate(index) }
  survey = parse(bytes.utf8_lossy()) catch _ { return }
  expect survey.questions.all(question => question.answers.size == survey.villages.size)
}
