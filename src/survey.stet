// Reads a survey: a CSV table with a row for each village and a column for each thing asked about.
import csv
import unicode
import ./geometry { Coordinate, Point }

pub data Village { name: Text, at: Point }

// There's one answer for each village, which is none if the village gave none.
pub data Question { thing: Text, answers: List<Text?> }

// The different words that were given, in sorted order.
pub fn Question.words(self) -> List<Text> {
  claim every word in result { @answers.has(word) }
  claim every answer in @answers {
    if answer is some(word) { result.has(word) }
  }

  claim every j in 0..result.size {
    every i in 0..j { result[i] != result[j] }
  }

  var words = @answers.filter_map(answer => answer).sorted()
  words.dedup()
  words
}

pub data Survey { villages: List<Village>, questions: List<Question> }

pub data Mistake { line: Int, problem: Problem }

pub type Problem =
  | not_csv(csv.ErrorKind)
  | bad_header
  | unnamed_thing(column: Int)
  | repeated_thing(Text)
  | no_villages
  | wrong_cell_count(found: Int, expected: Int)
  | unnamed_village
  | bad_coordinate(axis: Text, cell: Text)

pub fn Mistake.message(self) -> Text {
  reason: Text = match @problem {
    :not_csv(kind) => "{kind.message()}"
    :bad_header => "expected a header such as village,x,y and then a column for each thing"
    :unnamed_thing(column) => "column {column} has no heading"
    :repeated_thing(thing) => "two columns are headed \"{thing}\""
    :no_villages => "there are no villages below the header"
    :wrong_cell_count(found, expected) => "expected {expected} cells, but found {found}"
    :unnamed_village => "the village has no name"
    :bad_coordinate(axis, cell) =>
      "{axis} has to be a whole number from -10^18 to 10^18, but it's \"{cell}\""
  }

  "line {@line}: {reason}"
}

// The name, x and y come before the answers.
const village_columns = 3

const marks_for_no_answer: List<Text> = ["", "-", "?"]

data Row { line: Int, cells: List<Text> }

fn Row.mistake(self, take problem: Problem) -> Mistake { Mistake { line: @line, problem } }

pub fn parse(text: Str) -> Survey {
  rows = read_rows(text) catch e { fail Mistake { line: e.line, problem: :not_csv(e.kind) } }
  header = rows.first() else fail Mistake { line: 1, problem: :bad_header }
  var survey = Survey { villages: [], questions: read_header(header) }
  if rows.size == 1 { fail header.mistake(:no_villages) }

  for row in rows[1..] {
    if row.cells.size != header.cells.size {
      fail row.mistake(:wrong_cell_count(row.cells.size, header.cells.size))
    }

    survey.villages.push(read_village(row))
    for index, cell in row.cells[village_columns..] {
      survey.questions[index].answers.push(if marks_for_no_answer.has(cell) { none } else { cell })
    }
  }

  survey
}

// Leaves out rows of empty cells, which spreadsheets write.
fn read_rows(text: Str) -> List<Row> {
  var reader = csv.reader(text, csv.guess_separator(text)), rows = List<Row>()
  while reader.next() {
    cells = reader.row.map(cell => tidied(cell))
    if cells.any(cell => not cell.is_empty()) { rows.push(Row { line: reader.line, cells }) }
  }

  rows
}

// Removes differences that nobody can see, so that they don't make two words of one. That also
// makes every cell safe to print. Case is kept, since it matters in phonetic spellings.
fn tidied(cell: Str) -> Text {
  var printable = ""
  for char in unicode.words(cell).join(" ").chars {
    if not char.is_unsafe_to_print() { printable.push_char(char) }
  }

  // Invisible characters can be part of a spelling, but they don't make a word by themselves.
  if printable.chars.all(char => char == ' ' or unicode.is_default_ignorable(char)) { return "" }

  unicode.nfc(unicode.words(printable).join(" "))
}

fn read_header(header: Row) -> List<Question> {
  [_, x, y, _, ..] = header.cells else fail header.mistake(:bad_header)
  if x.lower_ascii() != "x" or y.lower_ascii() != "y" { fail header.mistake(:bad_header) }

  var questions = List<Question>()
  for index, thing in header.cells[village_columns..] {
    if thing.is_empty() {
      fail header.mistake(:unnamed_thing(village_columns + index + 1))
    }

    if questions.any(earlier => earlier.thing == thing) {
      fail header.mistake(:repeated_thing(thing))
    }

    questions.push(Question { thing, answers: [] })
  }

  questions
}

fn read_village(row: Row) -> Village {
  name = row.cells[0]
  if name.is_empty() { fail row.mistake(:unnamed_village) }
  x = coordinate(row.cells[1]) else fail row.mistake(:bad_coordinate("x", row.cells[1]))
  y = coordinate(row.cells[2]) else fail row.mistake(:bad_coordinate("y", row.cells[2]))
  Village { name, at: Point { x, y } }
}

fn coordinate(cell: Str) -> Coordinate? { Coordinate.of(try cell.to_int()) }
