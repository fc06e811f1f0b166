// What can be wrong with a file that's read, and how that's put to the user.
import csv

pub data Mistake { line: Int, problem: Problem }

pub type Problem =
  | not_csv(csv.ErrorKind)
  | bad_header
  | unnamed_thing(column: Int)
  | repeated_thing(Text)
  | no_villages
  | line_break_in_cell
  | wrong_cell_count(found: Int, expected: Int)
  | unnamed_village
  | bad_coordinate(axis: Text, cell: Text)

pub fn Mistake.message(self) -> Text {
  reason: Text = match @problem {
    :not_csv(kind) => "{kind.message()}"
    :bad_header => "expected a header such as village,x,y and then a column for each thing"
    :unnamed_thing(column) => "column {column} has no heading"
    :repeated_thing(thing) => "two columns are headed \"{thing}\""
    :no_villages => "there are no villages below the header"
    :line_break_in_cell => "a cell runs over more than one line, perhaps from a stray quote"
    :wrong_cell_count(found, expected) => "expected {expected} cells, but found {found}"
    :unnamed_village => "the village has no name"
    :bad_coordinate(axis, cell) =>
      "{axis} has to be a whole number from -10^18 to 10^18, but it's \"{cell}\""
  }

  "line {@line}: {reason}"
}
