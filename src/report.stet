// The report that's printed in the terminal.
import unicode
import ./atlas { Atlas }
import ./boundary
import ./hull { Hull }
import ./isogloss { Isogloss }
import ./line { Relation }
import ./survey { Answer, Question, Village }
import ./sweep { Side }
import ./text_map

pub fn text(atlas: Atlas, with_maps: Bool) -> Text {
  sections = atlas.isoglosses.map(each => isogloss_section(atlas, each, with_maps))
    + atlas.undivided.map(question => undivided_section(question.value))
    + group_sections(atlas, with_maps)
  sections.join("\n")
}

fn isogloss_section(atlas: Atlas, isogloss: Isogloss, with_maps: Bool) -> Text {
  var body = turnout(isogloss) + best_line(isogloss)
  body += exceptions(isogloss, atlas.villages) + hulls(isogloss)
  if with_maps { body += text_map.of_isogloss(atlas.frame, isogloss) }
  "{isogloss.title()}\n{indented(body)}"
}

fn undivided_section(question: Question) -> Text {
  reason = match question.words() {
    [word] => "Every village that answered says {word}."
    else => "No village answered."
  }

  "{question.thing}: no boundary\n  {reason}\n"
}

fn group_sections(atlas: Atlas, with_maps: Bool) -> List<Text> {
  if atlas.isoglosses.size < 2 { return [] }
  if atlas.groups.is_empty() { return ["No two words split the villages nearly alike.\n"] }

  var sections = List<Text>()
  for index, group in atlas.groups {
    heading = "Group {index + 1}: at least {group.weakest.percent}% alike, "
      + "compared in at least {village_count(group.weakest.compared)}\n"
    lines = group.members.map(member => atlas.isoglosses[member].boundary.line)
    map = if with_maps { text_map.of_lines(atlas.frame, atlas.villages, lines) } else { "" }
    sections.push(heading + titles(atlas, group.members) + indented(map))
  }

  others = List
    .filled_by(atlas.isoglosses.size, index => index)
    .filter(index => atlas.group_of(index) is none)
  if not others.is_empty() { sections.push("In no group:\n" + titles(atlas, others)) }
  sections
}

fn titles(atlas: Atlas, indexes: [Int]) -> Text {
  indented(indexes.map(index => atlas.isoglosses[index].title()).join("\n"))
}

fn turnout(isogloss: Isogloss) -> Text {
  answered = isogloss.question.answers.count(answer => answer is not none)
  "{answered.with_commas()} of {village_count(isogloss.replies.size)} answered.\n"
}

fn best_line(isogloss: Isogloss) -> Text {
  line = isogloss.boundary.line
  heading = "Best line: {line.text(:on)}\n"
  if isogloss.only_side() is some(side) {
    return heading + indented("""
      It leaves every village on the side of {isogloss.label(side)}. No line between them does as well.
      """)
  }

  sides = isogloss.sides()
  heading + indented(
    Side.all
      .map(side => {
        relation: Relation = if side == :first { :above } else { :below }
        count = sides.count(each => each == side)
        "{isogloss.label(side)} where {line.text(relation)} ({village_count(count)})\n"
      })
      .join("")
  )
}

fn exceptions(isogloss: Isogloss, villages: [Village]) -> Text {
  indexes = isogloss.boundary.exceptions
  if indexes.is_empty() { return "No exceptions.\n" }

  rows = indexes.map(index => exception_row(villages[index], isogloss.question.answers[index]))
  "{indexes.size.with_noun("exception", "exceptions")}:\n"
    + indented(unicode.format_table(rows, []))
}

fn exception_row(village: Village, answer: Answer?) -> List<Text> {
  given = answer else panic("a village with no answer is never an exception")
  [village.name, village.at.text(), "says {given.cell}"]
}

// If there are exceptions, these show why: no line can part two hulls that touch.
fn hulls(isogloss: Isogloss) -> Text {
  claim result.is_empty() == boundary.has_perfect_division(isogloss.replies)

  overlapping = isogloss.overlapping_hulls() else return ""
  rows = Side.all.map(side => hull_row(isogloss.label(side), overlapping[Int(side)]))
  "No perfect straight division exists, since the hulls with these corners overlap:\n"
    + indented(unicode.format_table(rows, []))
}

fn hull_row(label: Str, hull: Hull) -> List<Text> {
  [label, hull.corners.map(corner => corner.text()).join(" ")]
}

fn village_count(count: Int) -> Text { count.with_noun("village", "villages") }

fn indented(block: Str) -> Text { block.lines().map(row => "  {row}\n").join("") }
