// A map's heading and its villages' names, cut short and measured. Sizes are in pixels.
import markup
import unicode
import ../lettering
import ../survey { Village }
import ./colors { ink, soft_ink }
import ./view { View }

pub const font_size = 12
const title_font_size = 16

// The title is bold, which makes it as wide as plain letters of this size.
const title_measuring_size = 18

// The heading is above the map, so its baselines are negative.
pub const heading_height = 48
const title_baseline = -26
const caption_baseline = -8

// How far a name begins from its village, and how far its baseline is below it.
const name_gap = 11
const name_drop = 4

// Longer text is cut short. These count columns, as a terminal does.
const max_title_columns = 50
const max_caption_columns = 70
const max_name_columns = 24

// `far_end` is the x that the text may run to, from the map's left edge. It can be off either side.
pub data Label { drawing: Html, far_end: Int }

pub fn Label.heading(title: Str, caption: Str) -> Label {
  short_title = unicode.truncate(title, max_title_columns)
  short_caption = unicode.truncate(caption, max_caption_columns)
  drawing: Html = """
    <text y="{title_baseline}" font-size="{title_font_size}" font-weight="bold" fill="{ink}">{short_title}</text>
    <text y="{caption_baseline}" fill="{soft_ink}">{short_caption}</text>

    """
  Label { drawing, far_end: whole_pixels(lettering.width(short_title, title_measuring_size)) }
}

// The name goes toward the middle of the panel, which a narrow map doesn't fill.
pub fn Label.name_tag(view: View, village: Village) -> Label {
  spot = view.frame.place(village.at)
  (x, y) = view.pixel(spot)
  name = unicode.truncate(village.name, max_name_columns)
  (direction, anchor) = if 2 * spot.x > max(view.frame.width, view.frame.height) {
    (-1, "end")
  } else {
    (1, "start")
  }

  drawing: Html = """
    <text x="{x}" y="{y}" dx="{direction * name_gap}" dy="{name_drop}" text-anchor="{anchor}" fill="{ink}" stroke="white" stroke-width="3" paint-order="stroke">{name}</text>

    """
  reach = name_gap + whole_pixels(lettering.width(name, font_size))
  Label { drawing, far_end: whole_pixels(F64(spot.x) * view.scale) + direction * reach }
}

fn whole_pixels(length: F64) -> Int { length.ceil().to_int() else panic("it's on the sheet") }
