// A sheet of maps in SVG: one with all the lines, colored by group, and then one for each boundary.
import markup
import ./atlas { Atlas }
import ./equation { Equation, Notation }
import ./isogloss { Isogloss }
import ./survey { Village }
import ./svg/colors { color_of, gray, group_color, group_colors, ink, light_gray, overlap_color }
import ./svg/key { Entry, Key }
import ./svg/labels { Label }
import ./svg/layout { Panel }
import ./svg/view { View }
import ./sweep { Side }

// A map with more exceptions than this leaves their names to the tooltips, or they'd cover it.
const max_named_exceptions = 12

const hull_opacity = 0.1
const overlap_opacity = 0.3

pub fn sheet(atlas: Atlas, notation: Notation = :whole_numbers) -> Text {
  view = View.of(atlas.frame, atlas.villages.size)
  var panels: List<Panel> = [overview(atlas, view)]
  for index in 0..atlas.isoglosses.size {
    panels.push(isogloss_panel(atlas, view, index, notation))
  }

  layout.sheet_of(panels)
}

fn overview(atlas: Atlas, view: View) -> Panel {
  var marks = atlas.villages.map(village => view.dot(village, village.name, light_gray, "white"))
  var line_count = 0
  for index, isogloss in atlas.isoglosses {
    if isogloss.only_side() is not none { continue }
    color = if atlas.group_of(index) is some(group) { group_color(group) } else { gray }
    marks.push(view.line(isogloss.boundary.line, isogloss.title(), color))
    line_count += 1
  }

  caption =
    "{line_count.with_noun("line", "lines")}, {atlas.groups.size.with_noun("group", "groups")}"
  Panel.of(
    view,
    Label.heading("All boundaries", caption),
    marks,
    [],
    overview_key(atlas.groups.size),
  )
}

// Past the last color, a line's group is only in its own panel's caption.
fn overview_key(group_count: Int) -> Key {
  shown = min(group_count, group_colors.size)
  var entries = List.filled_by(shown, group => Entry {
    symbol: :dot(group_color(group)),
    label: "group {group + 1}",
  })

  entries.push(Entry {
    symbol: :dot(gray),
    label: if shown < group_count { "others" } else { "in no group" },
  })

  var key = Key()
  key.add_row(entries)
  key
}

fn isogloss_panel(atlas: Atlas, view: View, index: Int, notation: Notation) -> Panel {
  isogloss = atlas.isoglosses[index]
  var marks = hull_marks(isogloss, view)
  if isogloss.only_side() is none {
    marks.push(view.line(isogloss.boundary.line, isogloss.title(), ink))
  }

  marks.append(village_marks(atlas.villages, isogloss, view))
  heading = Label.heading(isogloss.title(), caption_of(isogloss, atlas.group_of(index), notation))
  Panel.of(view, heading, marks, name_tags(atlas.villages, isogloss, view), isogloss_key(isogloss))
}

fn hull_marks(isogloss: Isogloss, view: View) -> List<Html> {
  hulls = isogloss.overlapping_hulls() else return []
  var marks = Side.all.map(
    side => view.area(view.frame.place_hull(hulls[Int(side)]), color_of(side), hull_opacity)
  )
  marks.push(view.area(view.frame.overlap(hulls[0], hulls[1]), overlap_color, overlap_opacity))
  marks
}

// Exceptions go underneath, so where two sides share a position, the ring has the color of one and
// the dot that of the other. Set-aside villages go under those, so they hide no word.
fn village_marks(villages: [Village], isogloss: Isogloss, view: View) -> List<Html> {
  exceptions = isogloss.boundary.exceptions
  var aside = List<Html>(), under = List<Html>(), over = List<Html>()
  for at, village in villages {
    answer = isogloss.question.answers[at]
    tooltip = "{village.name} {village.at.text()}: {answer?.cell else "no answer"}"
    match isogloss.replies[at].side {
      none if isogloss.is_set_aside(at) => aside.push(view.square(village, tooltip))
      none => under.push(view.dot(village, tooltip, "none", gray))
      some(side) if exceptions.has(at) => {
        under.push(view.ring(village, color_of(side)))
        under.push(view.dot(village, tooltip, color_of(side), "white"))
      }
      some(side) => over.push(view.dot(village, tooltip, color_of(side), "white"))
    }
  }

  aside + under + over
}

fn name_tags(villages: [Village], isogloss: Isogloss, view: View) -> List<Label> {
  exceptions = isogloss.boundary.exceptions
  if exceptions.size > max_named_exceptions { return [] }

  exceptions.map(at => Label.name_tag(view, villages[at]))
}

fn caption_of(isogloss: Isogloss, group: Int?, notation: Notation) -> Text {
  var facts: List<Text> = [isogloss.boundary.exceptions.size.with_noun("exception", "exceptions")]
  if group is some(index) { facts.push("group {index + 1}") }
  facts.push(
    if isogloss.only_side() is none {
      Equation.of(isogloss, notation).text(:on)
    } else {
      "all that count are on one side"
    }
  )
  facts.join(" · ")
}

// Each side has its own rows, and the last explains just the other marks that the map has.
fn isogloss_key(isogloss: Isogloss) -> Key {
  var key = Key()
  for side in Side.all {
    key.add_wrapped(Entry { symbol: :dot(color_of(side)), label: isogloss.label(side) })
  }

  var others = List<Entry>()
  if not isogloss.boundary.exceptions.is_empty() {
    others.push(Entry { symbol: :dot(overlap_color), label: "hulls overlap" })
    others.push(Entry { symbol: :ring, label: "exception" })
  }

  if isogloss.question.answers.has(none) {
    others.push(Entry { symbol: :hollow_dot, label: "no answer" })
  }

  if isogloss.has_set_aside() { others.push(Entry { symbol: :square, label: "set aside" }) }
  if not others.is_empty() { key.add_row(others) }
  key
}
