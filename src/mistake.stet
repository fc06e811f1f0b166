// What can be wrong with a file that's read, and how that's put to the user.
import csv

pub data Mistake { line: Int, problem: Problem }

pub type Problem =
  | not_csv(csv.ErrorKind)
  | bad_header
  | unnamed_thing(column: Int)
  | repeated_thing(Text)
  | no_villages
  | line_break_in_cell
  | wrong_cell_count(found: Int, expected: Int)
  | unnamed_village
  | bad_coordinate(axis: Text, cell: Text)
  | not_utf8
  | bad_list_header
  | no_boundaries
  | unknown_thing(Text)
  | no_words
  | unknown_word(word: Text, thing: Text)
  | word_on_both_sides(Text)
  | empty_side(label: Text)
  | repeated_boundary(line: Int)

pub fn Mistake.message(self) -> Text {
  reason: Text = match @problem {
    :not_csv(kind) => "{kind.message()}"
    :bad_header => "expected a header such as village,x,y and then a column for each thing"
    :unnamed_thing(column) => "column {column} has no heading"
    :repeated_thing(thing) => "two columns are headed \"{thing}\""
    :no_villages => "there are no villages below the header"
    :line_break_in_cell => "a cell runs over more than one line, perhaps from a stray quote"
    :wrong_cell_count(found, expected) => "expected {expected} cells, but found {found}"
    :unnamed_village => "the village has no name"
    :bad_coordinate(axis, cell) =>
      "{axis} has to be a whole number from -10^18 to 10^18, but it's \"{cell}\""
    :not_utf8 => "this isn't UTF-8 text"
    :bad_list_header => "expected the header thing,words,against"
    :no_boundaries => "there are no boundaries below the header"
    :unknown_thing(thing) => "the survey has no thing called \"{thing}\""
    :no_words => "there's no word in the words column"
    :unknown_word(word, thing) => "no village says \"{word}\" for \"{thing}\""
    :word_on_both_sides(word) => "\"{word}\" is on both sides"
    :empty_side(label) => "no village counts for the side of {label}"
    :repeated_boundary(line) => "this is the same boundary as on line {line}"
  }

  "line {@line}: {reason}"
}
