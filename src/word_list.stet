// Reads a list: a CSV table with a row for each boundary that's wanted.
import ./contrast { Contrast }
import ./mistake { Mistake }
import ./spreadsheet { Row, words_in }
import ./survey { Question, Survey }
import ./sweep { Side }

pub const headings: List<Text> = ["thing", "words", "against"]

// A boundary that the list asks for.
pub type Choice { pub readonly question: Question, pub readonly contrast: Contrast }
  // Some village counts for each side.
  claim any answer in @question.answers { @contrast.counts_for(:first, answer) }
  claim any answer in @question.answers { @contrast.counts_for(:second, answer) }

  // Some village gives each word, and no word is on both sides.
  claim every word in @contrast.words {
    @question.has_word(word) and not @contrast.against.has(word)
  }
  claim every word in @contrast.against { @question.has_word(word) }

spec fn Choice.is_read_from(self, row: Row) -> Bool {
  row.cells is [thing, words, against]
    and @question.thing == thing
    and @contrast.words == words_in(words)
    and @contrast.against == words_in(against)
}

// A list's text, or a mistake with the first line that isn't UTF-8.
pub fn decoded(bytes: [u8]) -> Str {
  if bytes.utf8() is some(text) { return text }
  index = bytes.split('\n').list().find_where(line => line.utf8() is none)
    else panic("lines of UTF-8 make a text in UTF-8")
  fail Mistake { line: index + 1, problem: :not_utf8 }
}

// Returns a choice for each row, in order.
pub fn parse(text: Str, survey: Survey) -> List<Choice> {
  claim if succeeds {
    every choice in result { survey.questions.has(choice.question) }
  }

  claim if succeeds {
    read_rows(text) returns rows
      and rows.size == result.size + 1
      and every index, choice in result { choice.is_read_from(rows[index + 1]) }
  }

  rows = read_rows(text)
  header = rows.first() else fail Mistake { line: 1, problem: :bad_list_header }
  if not is_header(header) { fail header.mistake(:bad_list_header) }
  if rows.size == 1 { fail header.mistake(:no_boundaries) }

  var choices = List<Choice>(), lines = Map<Identity, Int>()
  for done, row in rows[1..] {
    invariant choices.size == done
      and every index, each in choices { each.is_read_from(rows[index + 1]) }

    choice = read_choice(row, survey)
    identity = choice.identity()
    if lines.get(identity) is some(line) { fail row.mistake(:repeated_boundary(line)) }
    lines[identity] = row.line
    choices.push(choice)
  }

  choices
}

fn read_rows(text: Str) -> List<Row> { spreadsheet.read_rows(text, is_header) }

fn is_header(row: Row) -> Bool { row.cells.map(cell => cell.lower_ascii()) == headings }

fn read_choice(row: Row, survey: Survey) -> Choice {
  claim if succeeds {
    survey.questions.has(result.question) and result.is_read_from(row)
  }

  [thing, words, against] =
    row.cells else fail row.mistake(:wrong_cell_count(row.cells.size, headings.size))
  question = survey.questions.first_where(each => each.thing == thing)
    else fail row.mistake(:unknown_thing(thing))
  contrast = Contrast { words: words_in(words), against: words_in(against) }
  if contrast.words.is_empty() { fail row.mistake(:no_words) }

  given = question.words()
  if (contrast.words + contrast.against).first_where(word => not given.has(word)) is some(word) {
    fail row.mistake(:unknown_word(word, thing))
  }

  if contrast.words.first_where(word => contrast.against.has(word)) is some(word) {
    fail row.mistake(:word_on_both_sides(word))
  }

  for side in Side.all {
    if not question.answers.any(answer => contrast.side_for(answer) == side) {
      fail row.mistake(:empty_side(contrast.label(side)))
    }
  }

  Choice { question, contrast }
}

// What two rows have in common if they ask for the same boundary, however they're written.
data Identity { thing: Text, sides: List<List<Text>> }

fn Choice.identity(self) -> Identity {
  against = @question.words().filter(word => @contrast.is_against(word))
  Identity { thing: @question.thing, sides: [@contrast.words.sorted(), against].sorted() }
}
