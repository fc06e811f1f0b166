// The report that's printed in the terminal.
import unicode
import ./atlas { Atlas }
import ./boundary
import ./equation { Equation, Notation }
import ./hull { Hull }
import ./isogloss { Isogloss }
import ./line { Relation }
import ./survey { Question, Village }
import ./sweep { Side }
import ./text_map

pub fn text(atlas: Atlas, with_maps: Bool, notation: Notation = :whole_numbers) -> Text {
  sections = atlas.isoglosses.map(each => isogloss_section(atlas, each, with_maps, notation))
    + atlas.undivided.map(question => undivided_section(question))
    + group_sections(atlas, with_maps)
  sections.join("\n")
}

fn isogloss_section(atlas: Atlas, isogloss: Isogloss, with_maps: Bool, notation: Notation) -> Text {
  var body = turnout(isogloss) + on_both_sides(isogloss, atlas.villages) + on_neither_side(isogloss)
  body += best_line(isogloss, notation) + exceptions(isogloss, atlas.villages) + hulls(isogloss)
  if with_maps { body += text_map.of_isogloss(atlas.frame, isogloss) }
  "{isogloss.title()}\n{indented(body)}"
}

fn undivided_section(question: Question) -> Text {
  reason = match question.words() {
    [word] => "Every village that answered says {word}."
    else => "No village answered."
  }

  "{question.thing}: no boundary\n  {reason}\n"
}

fn group_sections(atlas: Atlas, with_maps: Bool) -> List<Text> {
  if atlas.isoglosses.size < 2 { return [] }
  if atlas.groups.is_empty() { return ["No two words split the villages nearly alike.\n"] }

  var sections = List<Text>()
  for index, group in atlas.groups {
    heading = "Group {index + 1}: at least {group.weakest.percent}% alike, "
      + "compared in at least {village_count(group.weakest.compared)}\n"
    lines = group.members.map(member => atlas.isoglosses[member].boundary.line)
    map = if with_maps { text_map.of_lines(atlas.frame, atlas.villages, lines) } else { "" }
    sections.push(heading + titles(atlas, group.members) + indented(map))
  }

  others = List
    .filled_by(atlas.isoglosses.size, index => index)
    .filter(index => atlas.group_of(index) is none)
  if not others.is_empty() { sections.push("In no group:\n" + titles(atlas, others)) }
  sections
}

fn titles(atlas: Atlas, indexes: [Int]) -> Text {
  indented(indexes.map(index => atlas.isoglosses[index].title()).join("\n"))
}

fn turnout(isogloss: Isogloss) -> Text {
  answered = isogloss.question.answers.count(answer => answer is not none)
  "{answered.with_commas()} of {village_count(isogloss.replies.size)} answered.\n"
}

fn on_both_sides(isogloss: Isogloss, villages: [Village]) -> Text {
  indexes = isogloss.villages_with(:on_both)
  if indexes.is_empty() { return "" }

  "Set aside, on both sides:\n" + village_table(isogloss, villages, indexes)
}

fn on_neither_side(isogloss: Isogloss) -> Text {
  var counts = Map<Text, Int>()
  for index in isogloss.villages_with(:on_neither) { counts.increment(cell_of(isogloss, index)) }
  if counts.is_empty() { return "" }

  rows: List<List<Text>> = counts.entry_list()
    .sorted_by(entry => (-entry.value, entry.key[..]))
    .map(entry => [entry.key, village_count(entry.value)])
  "Set aside, on neither side:\n" + indented(unicode.format_table(rows, []))
}

fn best_line(isogloss: Isogloss, notation: Notation) -> Text {
  line = Equation.of(isogloss, notation)
  heading = "Best line: {line.text(:on)}\n"
  if isogloss.only_side() is some(side) {
    return heading + indented("""
      It leaves every village that counts on the side of {isogloss.label(side)}. No line between them does as well.
      """)
  }

  sides = isogloss.sides()
  heading + indented(
    Side.all
      .map(side => {
        relation: Relation = if side == :first { :above } else { :below }
        count = sides.count(each => each == side)
        "{isogloss.label(side)} where {line.text(relation)} ({village_count(count)})\n"
      })
      .join("")
  )
}

fn exceptions(isogloss: Isogloss, villages: [Village]) -> Text {
  indexes = isogloss.boundary.exceptions
  if indexes.is_empty() { return "No exceptions.\n" }

  "{indexes.size.with_noun("exception", "exceptions")}:\n"
    + village_table(isogloss, villages, indexes)
}

fn village_table(isogloss: Isogloss, villages: [Village], indexes: [Int]) -> Text {
  rows = indexes.map(index => village_row(villages[index], cell_of(isogloss, index)))
  indented(unicode.format_table(rows, []))
}

fn village_row(village: Village, cell: Str) -> List<Text> {
  [village.name, village.at.text(), "says {cell}"]
}

fn cell_of(isogloss: Isogloss, village: Int) -> Str {
  isogloss.question.answers[village]?.cell else panic("only villages that answered are listed")
}

// If there are exceptions, these show why: no line can part two hulls that touch.
fn hulls(isogloss: Isogloss) -> Text {
  claim result.is_empty() == boundary.has_perfect_division(isogloss.replies)

  overlapping = isogloss.overlapping_hulls() else return ""
  rows = Side.all.map(side => hull_row(isogloss.label(side), overlapping[Int(side)]))
  "No perfect straight division exists, since the hulls with these corners overlap:\n"
    + indented(unicode.format_table(rows, []))
}

fn hull_row(label: Str, hull: Hull) -> List<Text> {
  [label, hull.corners.map(corner => corner.text()).join(" ")]
}

fn village_count(count: Int) -> Text { count.with_noun("village", "villages") }

fn indented(block: Str) -> Text { block.lines().map(row => "  {row}\n").join("") }
