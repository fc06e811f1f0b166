// Puts each map together as a panel, and the panels in rows on a sheet. Sizes are in pixels.
import markup
import ./key { Key }
import ./labels { Label, font_size, heading_height }
import ./view { View, map_size }

const padding = 20
const panels_per_row = 3

// A map with its heading, names and key. They reach this far west, east and down from the map's top
// left corner.
pub type Panel { drawing: Html, west: Int, east: Int, height: Int }

pub fn Panel.of(view: View, heading: Label, marks: [Html], names: [Label], key: Key) -> Panel {
  var west = 0, east = heading.far_end
  for name in names {
    (west, east) = (max(west, -name.far_end), max(east, name.far_end))
  }

  tags = names.map(name => name.drawing)
  drawing: Html = "{heading.drawing}{view.background()}{marks}{tags}{key.drawing(view.height)}"
  Panel { drawing, west, east, height: view.height + key.height() }
}

pub fn sheet_of(take panels: List<Panel>) -> Text {
  // The columns are as wide as the widest panel, so that no text runs into a neighbor.
  var west = 0, east = map_size
  for panel in panels {
    (west, east) = (max(west, panel.west), max(east, panel.east))
  }

  panel_width = west + east + 2 * padding
  width = min(panels.size, panels_per_row) * panel_width

  // Each panel is freed as it's placed, since a sheet can run to hundreds of megabytes.
  var placed = List<Html>(), top = 0, height = 0
  for index, panel in take panels {
    column = index % panels_per_row
    if column == 0 { top = height + heading_height }
    left = column * panel_width + padding + west
    placed.push("<g transform='translate({left} {top})'>\n{panel.drawing}</g>\n")
    height = max(height, top + panel.height + padding)
  }

  image: Html = """
    <svg xmlns="http://www.w3.org/2000/svg" width="{width}" height="{height}" viewBox="0 0 {width} {height}" font-family="sans-serif" font-size="{font_size}">
    <rect width="{width}" height="{height}" fill="white"/>
    {placed}</svg>

    """
  image.xml()
}
