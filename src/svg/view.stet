// Draws each kind of mark on a map. Sizes are in pixels.
import markup
import ../frame { Frame }
import ../geometry { Point }
import ../hull { Hull }
import ../line { Line }
import ../survey { Village }
import ./colors { border, gray, paper }

// A map's longer side.
pub const map_size = 480

// Dots shrink as villages are added, so that together they cover as much as one of this radius.
const pooled_dot_radius = 70.0
const min_dot_radius = 1.5
const max_dot_radius = 4.5

// How many times a dot's radius an exception's ring has.
const ring_scale = 1.8

// A hull that's only a row or a point has no inside to fill, so it gets a thick outline.
data Outline { thickness: Int, opacity: F64 }

const thin_outline = Outline { thickness: 1, opacity: 0.6 }
const thick_outline = Outline { thickness: 20, opacity: 0.25 }

// The canvas as it's shown in a panel, from the map's top left corner.
pub data View { frame: Frame, scale: F64, width: Int, height: Int, dot_radius: F64 }

pub fn View.of(frame: Frame, village_count: Int) -> View {
  longer = max(frame.width, frame.height)
  dot_radius = pooled_dot_radius / F64(village_count).sqrt()
  View {
    frame,
    scale: F64(map_size) / F64(longer),
    width: (frame.width * map_size).ceil_div(longer),
    height: (frame.height * map_size).ceil_div(longer),
    dot_radius: dot_radius.clamp(min_dot_radius, max_dot_radius),
  }
}

pub fn View.pixel(self, on_canvas: Point) -> (Text, Text) {
  ((F64(on_canvas.x) * @scale).to_fixed(1), (F64(@frame.height - on_canvas.y) * @scale).to_fixed(1))
}

pub fn View.background(self) -> Html {
  """
    <rect width="{@width}" height="{@height}" fill="{paper}" stroke="{border}"/>

    """
}

pub fn View.dot(self, village: Village, tooltip: Str, fill: Str, stroke: Str) -> Html {
  (x, y) = @pixel(@frame.place(village.at))
  """
    <circle cx="{x}" cy="{y}" r="{@dot_radius.to_fixed(1)}" fill="{fill}" stroke="{stroke}" stroke-width="0.7"><title>{tooltip}</title></circle>

    """
}

pub fn View.square(self, village: Village, tooltip: Str) -> Html {
  (x, y) = @pixel(@frame.place(village.at))
  (half, whole) = (@dot_radius.to_fixed(1), (2.0 * @dot_radius).to_fixed(1))
  """
    <rect x="-{half}" y="-{half}" width="{whole}" height="{whole}" transform="translate({x} {y})" fill="{gray}" fill-opacity="0.5"><title>{tooltip}</title></rect>

    """
}

pub fn View.ring(self, village: Village, color: Str) -> Html {
  (x, y) = @pixel(@frame.place(village.at))
  radius = (ring_scale * @dot_radius).to_fixed(1)
  "<circle cx='{x}' cy='{y}' r='{radius}' fill='none' stroke='{color}' stroke-width='1.8'/>\n"
}

pub fn View.line(self, line: Line, tooltip: Str, color: Str) -> Html {
  (from, to) = @frame.chord(line)
  (x1, y1) = @pixel(from)
  (x2, y2) = @pixel(to)
  """
    <line x1="{x1}" y1="{y1}" x2="{x2}" y2="{y2}" stroke="{color}" stroke-width="2" stroke-opacity="0.85"><title>{tooltip}</title></line>

    """
}

pub fn View.area(self, hull: Hull, color: Str, opacity: F64) -> Html {
  corners = hull.corners.map(corner => @pixel(corner)).map(((x, y)) => "{x} {y}").join(" L ")
  outline = if hull.corners.size <= 2 { thick_outline } else { thin_outline }
  """
    <path d="M {corners} Z" fill="{color}" fill-opacity="{opacity.text()}" stroke="{color}" stroke-width="{outline.thickness}" stroke-opacity="{outline.opacity.text()}" stroke-linejoin="round" stroke-linecap="round"/>

    """
}
