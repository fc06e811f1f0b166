// Reads a survey: a CSV table with a row for each village and a column for each thing asked about.
import ./geometry { Coordinate, Point }
import ./mistake { Mistake }
import ./spreadsheet { Row, marks_for_no_answer }

pub data Village { name: Text, at: Point }

// `cell` is the whole tidied cell, and `words` are the words in it.
pub data Wording { cell: Text, words: List<Text> }

// All the cells that read the same share one answer, which keeps a large survey small and quick.
pub type Answer = Frozen<Wording>

// What a `/` in an answer is.
pub type Slash = in_a_word | between_words

// There's one answer for each village, which is none if the village gave none.
pub data Question { thing: Text, answers: List<Answer?> }

pub spec fn Question.has_word(self, word: Text) -> Bool {
  any answer in @answers { answer is some(given) and given.words.has(word) }
}

// Whether each answer's whole cell is its only word.
pub spec fn Question.has_single_words(self) -> Bool {
  every answer in @answers {
    if answer is some(given) { given.words == [given.cell] }
  }
}

// The different words that were given, in sorted order.
pub fn Question.words(self) -> List<Text> {
  claim every word in result { @has_word(word) }
  claim every answer in @answers {
    if answer is some(given) {
      every word in given.words { result.has(word) }
    }
  }

  claim every j in 0..result.size {
    every i in 0..j { result[i] != result[j] }
  }

  var words = List<Text>()
  for answer in @answers {
    if answer is some(given) { words.extend(given.words) }
  }

  words.sort()
  words.dedup()
  words
}

pub type Survey { pub readonly villages: List<Village>, pub readonly questions: List<Question> }
  claim not @villages.is_empty()
  claim every question in @questions { question.answers.size == @villages.size }

// The name, x and y come before the answers.
const village_columns = 3

fn is_header(row: Row) -> Bool {
  row.cells is [_, x, y, _, ..] and x.lower_ascii() == "x" and y.lower_ascii() == "y"
}

// A blank, a dash, a question mark and the usual ways to write "not available" are no answer, and
// any other cell is a word. If slashes part it into words, it may turn out to have none.
spec fn is_answer_in(cell: Text, slash: Slash, answer: Answer?) -> Bool {
  is_dash = cell == "-" or cell == "\u{2013}" or cell == "\u{2014}" or cell == "\u{2212}"
  is_unavailable = cell == "NA" or cell == "N/A" or cell == "n/a"
  if cell == "" or cell == "?" or is_dash or is_unavailable {
    answer is none
  } else if answer is some(given) {
    given.cell == cell
      and if slash == :in_a_word { given.words == [cell] } else { not given.words.is_empty() }
  } else {
    slash == :between_words
  }
}

spec fn is_village_in(row: Row, village: Village) -> Bool {
  row.cells.size >= 3
    and village.name == row.cells[0]
    and parsed_int(row.cells[1]) == village.at.x
    and parsed_int(row.cells[2]) == village.at.y
}

// Whether the question has the heading and the answers of a column, counted from the first thing's.
spec fn is_question_in(rows: [Row], column: Int, slash: Slash, question: Question) -> Bool {
  rows.size == question.answers.size + 1
    and rows[0].cells.get(3 + column) == question.thing
    and every index, answer in question.answers {
      rows[index + 1].cells.get(3 + column) is some(cell) and is_answer_in(cell, slash, answer)
    }
}

// Each row below the header is a village, and each column after the third is a question.
spec fn Survey.is_read_from(self, rows: [Row], slash: Slash) -> Bool {
  rows.size == @villages.size + 1
    and (every row in rows { row.cells.size == 3 + @questions.size })
    and (every index, village in @villages { is_village_in(rows[index + 1], village) })
    and every column, question in @questions { is_question_in(rows, column, slash, question) }
}

pub fn parse(text: Str, slash: Slash = :in_a_word) -> Survey {
  claim if succeeds {
    read_rows(text) returns rows and result.is_read_from(rows, slash)
  }

  claim if succeeds and slash == :in_a_word {
    every question in result.questions { question.has_single_words() }
  }

  rows = read_rows(text)
  header = rows.first() else fail Mistake { line: 1, problem: :bad_header }
  var questions = read_header(header), villages = List<Village>(), answers = AnswerReader { slash }
  if rows.size == 1 { fail header.mistake(:no_villages) }

  for done, row in rows[1..] {
    invariant villages.size == done and header.cells.size == 3 + questions.size
    invariant every column, question in questions {
      is_question_in(rows[..done + 1], column, slash, question)
    }

    if row.cells.size != header.cells.size {
      fail row.mistake(:wrong_cell_count(row.cells.size, header.cells.size))
    }

    villages.push(read_village(row))
    for index, cell in row.cells[village_columns..] {
      questions[index].answers.push(answers.read(cell))
    }
  }

  Survey { villages, questions }
}

// Remembers each cell's answer, to share it with the next cell that's the same.
type AnswerReader { slash: Slash, known: Map<Text, Answer?> = Map() }
  claim every cell, answer in @known { is_answer_in(cell, @slash, answer) }

fn AnswerReader.read(edit self, cell: Text) -> Answer? {
  claim @slash == old @slash and is_answer_in(cell, @slash, result)

  if @known.get(cell) is some(answer) { return answer }
  answer = answer_in(cell, @slash)
  @known[cell] = answer
  answer
}

fn answer_in(cell: Text, slash: Slash) -> Answer? {
  claim is_answer_in(cell, slash, result)

  if marks_for_no_answer.has(cell) { return none }
  words: List<Text> = match slash {
    :in_a_word => [cell]
    :between_words => spreadsheet.words_in(cell)
  }

  if words.is_empty() { none } else { Frozen.of(Wording { cell, words }) }
}

fn read_rows(text: Str) -> List<Row> { spreadsheet.read_rows(text, is_header) }

fn read_header(header: Row) -> List<Question> {
  claim if succeeds {
    header.cells.size == 3 + result.size and every column, question in result {
      question.thing == header.cells[3 + column] and question.answers.is_empty()
    }
  }

  if not is_header(header) { fail header.mistake(:bad_header) }

  var questions = List<Question>()
  for index, thing in header.cells[village_columns..] {
    if thing.is_empty() {
      fail header.mistake(:unnamed_thing(village_columns + index + 1))
    }

    if questions.any(earlier => earlier.thing == thing) {
      fail header.mistake(:repeated_thing(thing))
    }

    questions.push(Question { thing, answers: [] })
  }

  questions
}

fn read_village(row: Row) -> Village {
  claim if succeeds { is_village_in(row, result) }

  name = row.cells[0]
  if name.is_empty() { fail row.mistake(:unnamed_village) }
  x = coordinate(row.cells[1]) else fail row.mistake(:bad_coordinate("x", row.cells[1]))
  y = coordinate(row.cells[2]) else fail row.mistake(:bad_coordinate("y", row.cells[2]))
  Village { name, at: Point { x, y } }
}

fn coordinate(cell: Str) -> Coordinate? { Coordinate.of(try cell.to_int()) }
