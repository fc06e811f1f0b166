// Maps that are drawn with characters, for the terminal.
import ./frame { Frame, part_way }
import ./geometry { Point }
import ./hull { Hull }
import ./isogloss { Isogloss }
import ./line { Line }
import ./survey { Village }
import ./sweep { Side }

const max_columns = 72
const max_rows = 24

// What a cell shows. If several things fall in one cell, it shows the one that's last here.
table Mark         | char: Char {
  blank            | ' '
  hull_edge        | '.'
  overlap          | ':'
  level_line       | '-'
  upright_line     | '|'
  rising_line      | '/'
  falling_line     | '\\'
  silent           | '?'
  set_aside        | 'o'
  village          | 'o'
  first_side       | 'a'
  second_side      | 'b'
  first_exception  | 'A'
  second_exception | 'B'
  both_sides       | '*'
}

table side_shown(mark: Mark) -> Side? {
  :first_side or :first_exception   => :first
  :second_side or :second_exception => :second
  _                                 => none
}

// A boundary's villages and its line, and the two hulls if they overlap.
pub fn of_isogloss(frame: Frame, isogloss: Isogloss) -> Text {
  var grid = Grid.covering(frame)
  if isogloss.overlapping_hulls() is some(hulls) {
    for hull in hulls { grid.outline(frame.place_hull(hull), :hull_edge) }
    grid.fill(frame.overlap(hulls[0], hulls[1]), :overlap)
  }

  if isogloss.only_side() is none { grid.draw_line(isogloss.boundary.line) }
  for index, reply in isogloss.replies { grid.put(frame.place(reply.at), mark_of(isogloss, index)) }

  grid.text() + key(isogloss, grid.marks)
}

// Several lines among all the villages.
pub fn of_lines(frame: Frame, villages: [Village], lines: [Line]) -> Text {
  var grid = Grid.covering(frame)
  for line in lines { grid.draw_line(line) }
  for village in villages { grid.put(frame.place(village.at), :village) }
  grid.text()
}

fn mark_of(isogloss: Isogloss, village: Int) -> Mark {
  is_exception = isogloss.boundary.exceptions.has(village)
  match isogloss.replies[village].side {
    none => if isogloss.is_set_aside(village) { :set_aside } else { :silent }
    some(:first) => if is_exception { :first_exception } else { :first_side }
    some(:second) => if is_exception { :second_exception } else { :second_side }
  }
}

// Explains just the marks that the map has.
fn key(isogloss: Isogloss, marks: [Mark]) -> Text {
  var entries: List<Text> = ["a={isogloss.label(:first)}", "b={isogloss.label(:second)}"]
  if marks.has(:first_exception) or marks.has(:second_exception) { entries.push("A,B=exception") }
  if marks.has(:both_sides) { entries.push("*=both") }
  if marks.has(:set_aside) { entries.push("o=set aside") }
  if marks.has(:silent) { entries.push("?=no answer") }
  if marks.has(:hull_edge) { entries.push("...=hulls") }
  if marks.has(:overlap) { entries.push(":::=overlap") }
  "{entries.join("  ")}\n"
}

// The marks run row by row from the south. A cell is twice as tall as it's wide, as a character is.
type Grid { frame: Frame, cell_width: Int, columns: Int, rows: Int, marks: List<Mark> }

fn Grid.covering(frame: Frame) -> Grid {
  cell_width = max(frame.width / max_columns, frame.height / (2 * max_rows)) + 1
  columns = frame.width / cell_width + 1
  rows = frame.height / (2 * cell_width) + 1
  Grid { frame, cell_width, columns, rows, marks: List.filled(columns * rows, Mark.blank) }
}

fn Grid.put(edit self, on_canvas: Point, mark: Mark) {
  edit cell = @marks[on_canvas.y / (2 * @cell_width) * @columns + on_canvas.x / @cell_width]
  if side_shown(cell) is some(there) and side_shown(mark) is some(added) and there != added {
    cell = :both_sides
  } else if Int(mark) > Int(cell) {
    cell = mark
  }
}

fn Grid.outline(edit self, hull: Hull, mark: Mark) {
  for (from, to) in hull.edges() { @draw_segment(from, to, mark) }
}

// The edges are drawn too, so that a hull shows even if it's too thin to cover a cell's middle.
fn Grid.fill(edit self, hull: Hull, mark: Mark) {
  @outline(hull, mark)
  for row in 0..@rows {
    for column in 0..@columns {
      middle = Point { x: column * @cell_width + @cell_width / 2, y: (2 * row + 1) * @cell_width }
      if hull.has(middle) { @put(middle, mark) }
    }
  }
}

fn Grid.draw_line(edit self, line: Line) {
  (from, to) = @frame.chord(line)
  way = from.to(to)
  mark: Mark = if 3 * way.y.abs() < 2 * way.x.abs() {
    :level_line
  } else if 4 * way.x.abs() < way.y.abs() {
    :upright_line
  } else if (way.x > 0) == (way.y > 0) {
    :rising_line
  } else {
    :falling_line
  }

  @draw_segment(from, to, mark)
}

// Marks one cell in each column that the segment crosses, or in each row if it's steep.
fn Grid.draw_segment(edit self, from: Point, to: Point, mark: Mark) {
  if from == to { return @put(from, mark) }

  is_steep = (to.y - from.y).abs() > 2 * (to.x - from.x).abs()
  (start, end, step) = if is_steep {
    (from.y, to.y, 2 * @cell_width)
  } else {
    (from.x, to.x, @cell_width)
  }

  for cell in min(start, end) / step..=max(start, end) / step {
    // The segment may stop short of the middle of its first or last cell.
    middle = (cell * step + step / 2).clamp(min(start, end), max(start, end))
    @put(part_way(from, to, F64(middle - start) / F64(end - start)), mark)
  }
}

fn Grid.text(self) -> Text {
  border = "+{"-".repeat(@columns)}+\n"
  var text = copy border
  for row in reverse 0..@rows {
    text.add("|")
    for mark in @marks[row * @columns..(row + 1) * @columns] { text.push_char(mark.char) }
    text.add("|\n")
  }

  text + border
}
