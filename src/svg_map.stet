// A sheet of maps in SVG: one with all the lines, colored by group, and then one for each boundary.
import markup
import unicode
import ./atlas { Atlas }
import ./equation { Equation, Notation }
import ./frame { Frame }
import ./geometry { Point }
import ./hull { Hull }
import ./isogloss { Isogloss }
import ./lettering
import ./line { Line }
import ./survey { Village }
import ./sweep { Side }

// These sizes are in pixels.
const map_size = 480
const padding = 20
const title_height = 48
const font_size = 12
const key_gap = 12
const key_row_height = 16
const key_indent = 14
const name_gap = 11
const panels_per_row = 3

// A map with more exceptions than this leaves their names to the tooltips, or they'd cover it.
const max_named_exceptions = 12

const ink = "#222222"
const gray = "#8a8a8a"
const overlap_color = "#7b3294"
const group_colors: List<Text> = ["#009e73", "#cc3399", "#e69f00", "#0072b2", "#8c510a", "#56b4e9"]

table color_of(side: Side) -> Str {
  :first  => "#0072b2"
  :second => "#d55e00"
}

// A map with its title, names and key. They reach this far west, east and down from the map's top
// left corner.
data Panel { drawing: Html, west: Int, east: Int, height: Int }

// `far_end` is the x that the name may run to, on either side of its village.
data NameTag { drawing: Html, far_end: Int }

pub fn sheet(atlas: Atlas, notation: Notation = :whole_numbers) -> Text {
  view = View.of(atlas)
  var panels: List<Panel> = [overview(atlas, view)]
  for index in 0..atlas.isoglosses.size {
    panels.push(isogloss_panel(atlas, view, index, notation))
  }

  // The columns are as wide as the widest panel, so that no text runs into a neighbor.
  var west = 0, east = map_size
  for panel in panels {
    (west, east) = (max(west, panel.west), max(east, panel.east))
  }

  panel_width = west + east + 2 * padding

  var placed = List<Html>(), height = 0
  for row in panels.chunks(panels_per_row) {
    top = height + title_height
    for column, panel in row {
      left = column * panel_width + padding + west
      placed.push("<g transform='translate({left} {top})'>\n{panel.drawing}</g>\n")
      height = max(height, top + panel.height + padding)
    }
  }

  width = min(panels.size, panels_per_row) * panel_width
  image: Html = """
    <svg xmlns="http://www.w3.org/2000/svg" width="{width}" height="{height}" viewBox="0 0 {width} {height}" font-family="sans-serif" font-size="{font_size}">
    <rect width="{width}" height="{height}" fill="white"/>
    {placed}</svg>

    """
  image.xml()
}

fn overview(atlas: Atlas, view: View) -> Panel {
  var parts = atlas.villages.map(village => view.dot(village, village.name, "#bbbbbb", "white"))
  var line_count = 0
  for index, isogloss in atlas.isoglosses {
    if isogloss.only_side() is not none { continue }
    color = if atlas.group_of(index) is some(group) { group_color(group) } else { gray }
    parts.push(view.line(isogloss.boundary.line, isogloss.title(), color))
    line_count += 1
  }

  // Past the last color, a line's group is only in its own panel's caption.
  shown = min(atlas.groups.size, group_colors.size)
  var key = List.filled_by(shown, group => key_entry("group {group + 1}", group_color(group)))
  key.push(key_entry(if shown < atlas.groups.size { "others" } else { "in no group" }, gray))
  caption =
    "{line_count.with_noun("line", "lines")}, {atlas.groups.size.with_noun("group", "groups")}"
  view.panel("All boundaries", caption, parts, [], [KeyRow { entries: key }])
}

fn group_color(group: Int) -> Str {
  if group < group_colors.size { group_colors[group] } else { gray }
}

fn isogloss_panel(atlas: Atlas, view: View, index: Int, notation: Notation) -> Panel {
  isogloss = atlas.isoglosses[index]
  var parts = List<Html>(), marks = List<Html>()
  if isogloss.overlapping_hulls() is some(hulls) {
    for side in Side.all {
      parts.push(view.area(view.frame.place_hull(hulls[Int(side)]), color_of(side), 0.1))
    }

    parts.push(view.area(view.frame.overlap(hulls[0], hulls[1]), overlap_color, 0.3))
    marks.push(key_entry("hulls overlap", overlap_color))
    marks.push(" ◎ exception")
  }

  if isogloss.only_side() is none {
    parts.push(view.line(isogloss.boundary.line, isogloss.title(), ink))
  }

  parts.append(village_marks(atlas.villages, isogloss, view))
  if isogloss.question.answers.has(none) { marks.push(" ○ no answer") }
  if not isogloss.villages_with(:on_both).is_empty()
      or not isogloss.villages_with(:on_neither).is_empty() {
    marks.push(" <tspan fill='{gray}'>■</tspan> set aside")
  }

  var key = Side.all.flat_map(side => side_rows(isogloss.label(side), color_of(side)))
  if not marks.is_empty() { key.push(KeyRow { entries: marks }) }
  caption = caption_of(isogloss, atlas.group_of(index), notation)
  view.panel(isogloss.title(), caption, parts, name_tags(atlas.villages, isogloss, view), key)
}

// Exceptions go underneath, so where two words share a position, the ring has the color of one and
// the dot that of the other. Set-aside villages go under those, so they hide no word.
fn village_marks(villages: [Village], isogloss: Isogloss, view: View) -> List<Html> {
  exceptions = isogloss.boundary.exceptions
  var aside = List<Html>(), under = List<Html>(), over = List<Html>()
  for at, village in villages {
    answer = isogloss.question.answers[at]
    tooltip = "{village.name} {village.at.text()}: {answer?.cell else "no answer"}"
    match isogloss.replies[at].side {
      none if isogloss.is_set_aside(at) => aside.push(view.square(village, tooltip))
      none => under.push(view.dot(village, tooltip, "none", gray))
      some(side) if exceptions.has(at) => {
        under.push(view.ring(village, color_of(side)))
        under.push(view.dot(village, tooltip, color_of(side), "white"))
      }
      some(side) => over.push(view.dot(village, tooltip, color_of(side), "white"))
    }
  }

  aside + under + over
}

fn name_tags(villages: [Village], isogloss: Isogloss, view: View) -> List<NameTag> {
  exceptions = isogloss.boundary.exceptions
  if exceptions.size > max_named_exceptions { return [] }

  exceptions.map(at => view.name_tag(villages[at]))
}

fn caption_of(isogloss: Isogloss, group: Int?, notation: Notation) -> Text {
  var facts: List<Text> = [isogloss.boundary.exceptions.size.with_noun("exception", "exceptions")]
  if group is some(index) { facts.push("group {index + 1}") }
  facts.push(
    if isogloss.only_side() is none {
      Equation.of(isogloss, notation).text(:on)
    } else {
      "all that count are on one side"
    }
  )
  facts.join(" · ")
}

data KeyRow { indent: Int = 0, entries: List<Html> }

fn key_entry(label: Str, color: Str) -> Html { " <tspan fill='{color}'>●</tspan> {label}" }

// A side's dot and its whole label, in as many rows as that takes.
fn side_rows(label: Str, color: Str) -> List<KeyRow> {
  var rows = List<KeyRow>()
  for index, words in lettering.wrapped(label, font_size, F64(map_size - key_indent)) {
    rows.push(
      if index == 0 {
        KeyRow { entries: [key_entry(words, color)] }
      } else {
        KeyRow { indent: key_indent, entries: ["{words}"] }
      }
    )
  }

  rows
}

// The canvas as it's shown in a panel, in pixels from the map's top left corner.
data View { frame: Frame, scale: F64, width: Int, height: Int, dot_radius: F64 }

fn View.of(atlas: Atlas) -> View {
  frame = atlas.frame
  longer = max(frame.width, frame.height)
  View {
    frame,
    scale: F64(map_size) / F64(longer),
    width: (frame.width * map_size).ceil_div(longer),
    height: (frame.height * map_size).ceil_div(longer),
    dot_radius: (70.0 / F64(atlas.villages.size).sqrt()).clamp(1.5, 4.5),
  }
}

fn View.pixel(self, on_canvas: Point) -> (Text, Text) {
  ((F64(on_canvas.x) * @scale).to_fixed(1), (F64(@frame.height - on_canvas.y) * @scale).to_fixed(1))
}

fn View.panel(
  self,
  title: Str,
  caption: Str,
  parts: [Html],
  names: [NameTag],
  key: [KeyRow],
) -> Panel {
  var rows = List<Html>()
  for index, row in key {
    y = @height + 20 + index * key_row_height
    rows.push("<text x='{row.indent}' y='{y}' fill='{ink}'>{row.entries}</text>\n")
  }

  // The title is bold and of size 16, which is as wide as plain letters of size 18.
  heading = unicode.truncate(title, 50)
  var west = 0, east = whole_pixels(lettering.width(heading, 18))
  for name in names {
    (west, east) = (max(west, -name.far_end), max(east, name.far_end))
  }

  drawing: Html = """
    <text y="-26" font-size="16" font-weight="bold" fill="{ink}">{heading}</text>
    <text y="-8" fill="#555555">{unicode.truncate(caption, 70)}</text>
    <rect width="{@width}" height="{@height}" fill="#fbfaf6" stroke="#cccccc"/>
    {parts}{names.map(name => name.drawing)}{rows}
    """
  Panel { drawing, west, east, height: @height + key_gap + key.size * key_row_height }
}

fn whole_pixels(length: F64) -> Int { length.ceil().to_int() else panic("it's on the sheet") }

fn View.dot(self, village: Village, tooltip: Str, fill: Str, stroke: Str) -> Html {
  (x, y) = @pixel(@frame.place(village.at))
  """
    <circle cx="{x}" cy="{y}" r="{@dot_radius.to_fixed(1)}" fill="{fill}" stroke="{stroke}" stroke-width="0.7"><title>{tooltip}</title></circle>

    """
}

fn View.square(self, village: Village, tooltip: Str) -> Html {
  (x, y) = @pixel(@frame.place(village.at))
  (half, whole) = (@dot_radius.to_fixed(1), (2.0 * @dot_radius).to_fixed(1))
  """
    <rect x="-{half}" y="-{half}" width="{whole}" height="{whole}" transform="translate({x} {y})" fill="{gray}" fill-opacity="0.5"><title>{tooltip}</title></rect>

    """
}

fn View.ring(self, village: Village, color: Str) -> Html {
  (x, y) = @pixel(@frame.place(village.at))
  radius = (1.8 * @dot_radius).to_fixed(1)
  "<circle cx='{x}' cy='{y}' r='{radius}' fill='none' stroke='{color}' stroke-width='1.8'/>\n"
}

// The name goes toward the middle of the panel, which a narrow map doesn't fill.
fn View.name_tag(self, village: Village) -> NameTag {
  spot = @frame.place(village.at)
  (x, y) = @pixel(spot)
  name = unicode.truncate(village.name, 24)
  (direction, anchor) = if 2 * spot.x > max(@frame.width, @frame.height) {
    (-1, "end")
  } else {
    (1, "start")
  }

  drawing: Html = """
    <text x="{x}" y="{y}" dx="{direction * name_gap}" dy="4" text-anchor="{anchor}" fill="{ink}" stroke="white" stroke-width="3" paint-order="stroke">{name}</text>

    """
  reach = name_gap + whole_pixels(lettering.width(name, font_size))
  NameTag { drawing, far_end: whole_pixels(F64(spot.x) * @scale) + direction * reach }
}

fn View.line(self, line: Line, tooltip: Str, color: Str) -> Html {
  (from, to) = @frame.chord(line)
  (x1, y1) = @pixel(from)
  (x2, y2) = @pixel(to)
  """
    <line x1="{x1}" y1="{y1}" x2="{x2}" y2="{y2}" stroke="{color}" stroke-width="2" stroke-opacity="0.85"><title>{tooltip}</title></line>

    """
}

// A hull that's only a row or a point has no inside to fill, so it gets a thick outline.
fn View.area(self, hull: Hull, color: Str, opacity: F64) -> Html {
  corners = hull.corners.map(corner => @pixel(corner)).map(((x, y)) => "{x} {y}").join(" L ")
  (thickness, outline_opacity) = if hull.corners.size <= 2 { (20, 0.25) } else { (1, 0.6) }
  """
    <path d="M {corners} Z" fill="{color}" fill-opacity="{opacity.text()}" stroke="{color}" stroke-width="{thickness}" stroke-opacity="{outline_opacity.text()}" stroke-linejoin="round" stroke-linecap="round"/>

    """
}
