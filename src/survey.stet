// Reads a survey: a CSV table with a row for each village and a column for each thing asked about.
import csv
import unicode
import ./geometry { Coordinate, Point }

pub data Village { name: Text, at: Point }

// There's one answer for each village, which is none if the village gave none.
pub data Question { thing: Text, answers: List<Text?> }

// The different words that were given, in sorted order.
pub fn Question.words(self) -> List<Text> {
  claim every word in result { @answers.has(word) }
  claim every answer in @answers {
    if answer is some(word) { result.has(word) }
  }

  claim every j in 0..result.size {
    every i in 0..j { result[i] != result[j] }
  }

  var words = @answers.filter_map(answer => answer).sorted()
  words.dedup()
  words
}

pub type Survey { pub readonly villages: List<Village>, pub readonly questions: List<Question> }
  claim not @villages.is_empty()
  claim every question in @questions { question.answers.size == @villages.size }

pub data Mistake { line: Int, problem: Problem }

pub type Problem =
  | not_csv(csv.ErrorKind)
  | bad_header
  | unnamed_thing(column: Int)
  | repeated_thing(Text)
  | no_villages
  | line_break_in_cell
  | wrong_cell_count(found: Int, expected: Int)
  | unnamed_village
  | bad_coordinate(axis: Text, cell: Text)

pub fn Mistake.message(self) -> Text {
  reason: Text = match @problem {
    :not_csv(kind) => "{kind.message()}"
    :bad_header => "expected a header such as village,x,y and then a column for each thing"
    :unnamed_thing(column) => "column {column} has no heading"
    :repeated_thing(thing) => "two columns are headed \"{thing}\""
    :no_villages => "there are no villages below the header"
    :line_break_in_cell => "a cell runs over more than one line, perhaps from a stray quote"
    :wrong_cell_count(found, expected) => "expected {expected} cells, but found {found}"
    :unnamed_village => "the village has no name"
    :bad_coordinate(axis, cell) =>
      "{axis} has to be a whole number from -10^18 to 10^18, but it's \"{cell}\""
  }

  "line {@line}: {reason}"
}

// The name, x and y come before the answers.
const village_columns = 3

const separators: List<csv.Separator> = [',', ';', '\t', '|']

const marks_for_no_answer: List<Text> = [
  "",
  "-",
  "?",
  "NA",
  "N/A",
  "n/a",
  "\u{2013}",  // en dash
  "\u{2014}",  // em dash
  "\u{2212}",  // minus sign
]

data Row { line: Int, cells: List<Text> }

fn Row.mistake(self, take problem: Problem) -> Mistake { Mistake { line: @line, problem } }

fn Row.is_header(self) -> Bool {
  @cells is [_, x, y, _, ..] and x.lower_ascii() == "x" and y.lower_ascii() == "y"
}

// A blank, a dash, a question mark and the usual ways to write "not available" are no answer, and
// any other cell is a word.
spec fn is_answer_in(cell: Text, answer: Text?) -> Bool {
  is_dash = cell == "-" or cell == "\u{2013}" or cell == "\u{2014}" or cell == "\u{2212}"
  is_unavailable = cell == "NA" or cell == "N/A" or cell == "n/a"
  if cell == "" or cell == "?" or is_dash or is_unavailable {
    answer is none
  } else {
    answer == cell
  }
}

spec fn is_village_in(row: Row, village: Village) -> Bool {
  row.cells.size >= 3
    and village.name == row.cells[0]
    and parsed_int(row.cells[1]) == village.at.x
    and parsed_int(row.cells[2]) == village.at.y
}

// Whether the question has the heading and the answers of a column, counted from the first thing's.
spec fn is_question_in(rows: [Row], column: Int, question: Question) -> Bool {
  rows.size == question.answers.size + 1
    and rows[0].cells.get(3 + column) == question.thing
    and every index, answer in question.answers {
      rows[index + 1].cells.get(3 + column) is some(cell) and is_answer_in(cell, answer)
    }
}

// Each row below the header is a village, and each column after the third is a question.
spec fn Survey.is_read_from(self, rows: [Row]) -> Bool {
  rows.size == @villages.size + 1
    and (every row in rows { row.cells.size == 3 + @questions.size })
    and (every index, village in @villages { is_village_in(rows[index + 1], village) })
    and every column, question in @questions { is_question_in(rows, column, question) }
}

pub fn parse(text: Str) -> Survey {
  claim if succeeds { read_rows(text) returns rows and result.is_read_from(rows) }

  rows = read_rows(text) catch csv.ParseError(e) {
    fail Mistake { line: e.line, problem: :not_csv(e.kind) }
  }

  header = rows.first() else fail Mistake { line: 1, problem: :bad_header }
  var questions = read_header(header), villages = List<Village>()
  if rows.size == 1 { fail header.mistake(:no_villages) }

  for done, row in rows[1..] {
    invariant villages.size == done and header.cells.size == 3 + questions.size
    invariant every column, question in questions {
      is_question_in(rows[..done + 1], column, question)
    }

    if row.cells.size != header.cells.size {
      fail row.mistake(:wrong_cell_count(row.cells.size, header.cells.size))
    }

    villages.push(read_village(row))
    for index, cell in row.cells[village_columns..] {
      questions[index].answers.push(if marks_for_no_answer.has(cell) { none } else { cell })
    }
  }

  Survey { villages, questions }
}

fn read_rows(text: Str) -> List<Row> {
  // A text with no header will be refused, so the guess only chooses the message.
  separator = separator_in_header(text) else csv.guess_separator(text)
  var reader = csv.reader(text, separator), rows = List<Row>(), is_below_header = false
  while reader.next() {
    // Two stray quotes make one cell of all that's between them, and tidying would hide that.
    if is_below_header and reader.row.any(cell => cell.has('\n') or cell.has('\r')) {
      fail Mistake { line: reader.line, problem: :line_break_in_cell }
    }

    row = tidied_row(reader) else continue
    if rows.is_empty() { is_below_header = row.is_header() }
    rows.push(row)
  }

  rows
}

// Whether a text begins as a survey does, whatever mistakes come later.
pub fn has_header(text: Str) -> Bool { separator_in_header(text) is not none }

// The separator that makes a header of the first row, if any does.
fn separator_in_header(text: Str) -> csv.Separator? {
  for separator in separators {
    var reader = csv.reader(text, separator)
    first = first_row(edit reader) catch _ { continue }
    if first is some(row) and row.is_header() { return separator }
  }

  none
}

fn first_row(edit reader: csv.Reader) -> Row? {
  while reader.next() {
    if tidied_row(reader) is some(row) { return row }
  }

  none
}

// The reader's current row, or none for a row of empty cells, which spreadsheets write.
fn tidied_row(reader: csv.Reader) -> Row? {
  cells = reader.row.map(cell => tidied(cell))
  if cells.all(cell => cell.is_empty()) { none } else { Row { line: reader.line, cells } }
}

// Removes differences that nobody can see, so that they don't make two words of one. That also
// makes every cell safe to print. Case is kept, since it matters in phonetic spellings.
fn tidied(cell: Str) -> Text {
  var printable = "", visible = ""
  for char in unicode.words(cell).join(" ").chars {
    if char.is_unsafe_to_print() or is_layout_hint(char) { continue }
    printable.push_char(char)
    if not unicode.is_default_ignorable(char) { visible.push_char(char) }
  }

  // A joiner or the like can be part of a spelling, but it doesn't make a word of no answer.
  mark = visible.trim()
  if marks_for_no_answer.has(mark) { return mark }

  unicode.nfc(unicode.words(printable).join(" "))
}

// The soft hyphen, the zero-width space, the word joiner's block and the byte-order mark are
// invisible, and don't shape the letters beside them.
fn is_layout_hint(char: Char) -> Bool {
  char is '\u{ad}' | '\u{200b}' | '\u{2060}'..='\u{206f}' | '\u{feff}'
}

fn read_header(header: Row) -> List<Question> {
  claim if succeeds {
    header.cells.size == 3 + result.size and every column, question in result {
      question.thing == header.cells[3 + column] and question.answers.is_empty()
    }
  }

  if not header.is_header() { fail header.mistake(:bad_header) }

  var questions = List<Question>()
  for index, thing in header.cells[village_columns..] {
    if thing.is_empty() {
      fail header.mistake(:unnamed_thing(village_columns + index + 1))
    }

    if questions.any(earlier => earlier.thing == thing) {
      fail header.mistake(:repeated_thing(thing))
    }

    questions.push(Question { thing, answers: [] })
  }

  questions
}

fn read_village(row: Row) -> Village {
  claim if succeeds { is_village_in(row, result) }

  name = row.cells[0]
  if name.is_empty() { fail row.mistake(:unnamed_village) }
  x = coordinate(row.cells[1]) else fail row.mistake(:bad_coordinate("x", row.cells[1]))
  y = coordinate(row.cells[2]) else fail row.mistake(:bad_coordinate("y", row.cells[2]))
  Village { name, at: Point { x, y } }
}

fn coordinate(cell: Str) -> Coordinate? { Coordinate.of(try cell.to_int()) }
