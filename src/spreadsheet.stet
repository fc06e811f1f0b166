// Reads a CSV file as a spreadsheet or a person would write it, into rows of tidied cells.
import csv
import unicode
import ./mistake { Mistake, Problem }

const separators: List<csv.Separator> = [',', ';', '\t', '|']

pub const marks_for_no_answer: List<Text> = [
  "",
  "-",
  "?",
  "NA",
  "N/A",
  "n/a",
  "\u{2013}",  // en dash
  "\u{2014}",  // em dash
  "\u{2212}",  // minus sign
]

pub data Row { line: Int, cells: List<Text> }

pub fn Row.mistake(self, take problem: Problem) -> Mistake { Mistake { line: @line, problem } }

// The header comes first, if the text has one. Empty rows are left out.
pub fn read_rows(text: Str, is_header: fn(Row) -> Bool) -> List<Row> {
  // A text with no header will be refused, so the guess only chooses the message.
  separator = separator_in_header(text, is_header) else csv.guess_separator(text)
  var reader = csv.reader(text, separator), rows = List<Row>(), is_below_header = false
  while advance(edit reader) {
    // Two stray quotes make one cell of all that's between them, and tidying would hide that.
    if is_below_header and reader.row.any(cell => cell.has('\n') or cell.has('\r')) {
      fail Mistake { line: reader.line, problem: :line_break_in_cell }
    }

    row = tidied_row(reader) else continue
    if rows.is_empty() { is_below_header = is_header(row) }
    rows.push(row)
  }

  rows
}

fn advance(edit reader: csv.Reader) -> Bool {
  reader.next() catch e { fail Mistake { line: e.line, problem: :not_csv(e.kind) } }
}

// The separator that makes a header of the first row, if any does.
fn separator_in_header(text: Str, is_header: fn(Row) -> Bool) -> csv.Separator? {
  for separator in separators {
    var reader = csv.reader(text, separator)
    first = first_row(edit reader) catch _ { continue }
    if first is some(row) and is_header(row) { return separator }
  }

  none
}

fn first_row(edit reader: csv.Reader) -> Row? {
  while reader.next() {
    if tidied_row(reader) is some(row) { return row }
  }

  none
}

// The reader's current row, or none for a row of empty cells, which spreadsheets write.
fn tidied_row(reader: csv.Reader) -> Row? {
  cells = reader.row.map(cell => tidied(cell))
  if cells.all(cell => cell.is_empty()) { none } else { Row { line: reader.line, cells } }
}

// Removes differences that nobody can see, so that they don't make two words of one. That also
// makes every cell safe to print. Case is kept, since it matters in phonetic spellings.
fn tidied(cell: Str) -> Text {
  var printable = "", visible = ""
  for char in unicode.words(cell).join(" ").chars {
    if char.is_unsafe_to_print() or is_layout_hint(char) { continue }
    printable.push_char(char)
    if not unicode.is_default_ignorable(char) { visible.push_char(char) }
  }

  // A joiner or the like can be part of a spelling, but it doesn't make a word of no answer.
  mark = visible.trim()
  if marks_for_no_answer.has(mark) { return mark }

  unicode.nfc(unicode.words(printable).join(" "))
}

// The soft hyphen, the zero-width space, the word joiner's block and the byte-order mark are
// invisible, and don't shape the letters beside them.
fn is_layout_hint(char: Char) -> Bool {
  char is '\u{ad}' | '\u{200b}' | '\u{2060}'..='\u{206f}' | '\u{feff}'
}

// The different words between a tidied cell's slashes, in the order that they first come.
pub fn words_in(cell: Text) -> List<Text> {
  claim every word in result { not marks_for_no_answer.has(word) }
  claim if marks_for_no_answer.has(cell) { result.is_empty() }

  // This keeps the slash in N/A from making two words of it.
  if marks_for_no_answer.has(cell) { return [] }

  var words = List<Text>()
  for piece in cell.split('/') {
    word = tidied(piece)
    if not marks_for_no_answer.has(word) { words.push_unique(word) }
  }

  words
}
