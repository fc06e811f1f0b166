// Fits a survey onto a canvas for drawing. The canvas is a fine grid of its own, with (0, 0) in the
// southwest corner. Positions on it are rounded, so nothing but a picture may depend on them.
import ./geometry { Point, turn }
import ./hull { Hull }
import ./line { Line }

// In canvas units: the longer side of the box around the villages, and the space around that box.
const span = 1_000_000
const margin = 50_000

// Villages in a row still get a map with some depth.
const min_side = 250_000

pub type Frame {
  pub readonly width: Int,
  pub readonly height: Int,
  southwest: Point,  // The corner of the box around the villages.
  inset: Point,      // Where that corner is on the canvas.
  scale: F64,
}

pub fn Frame.around(points: [Point]) -> Frame {
  require not points.is_empty()

  var low = points[0], high = points[0]
  for point in points {
    low = Point { x: min(low.x, point.x), y: min(low.y, point.y) }
    high = Point { x: max(high.x, point.x), y: max(high.y, point.y) }
  }

  size = low.to(high)
  scale = F64(span) / F64(max(max(size.x, size.y), 1))
  box = rounded(F64(size.x) * scale, F64(size.y) * scale)
  width = max(box.x + 2 * margin, min_side)
  height = max(box.y + 2 * margin, min_side)
  inset = Point { x: (width - box.x) / 2, y: (height - box.y) / 2 }
  Frame { width, height, southwest: low, inset, scale }
}

// Where a village is on the canvas.
pub fn Frame.place(self, point: Point) -> Point {
  // Subtracting first keeps the detail of a small region that's far from (0, 0).
  offset = @southwest.to(point)
  rounded(F64(@inset.x) + F64(offset.x) * @scale, F64(@inset.y) + F64(offset.y) * @scale)
}

pub fn Frame.place_hull(self, hull: Hull) -> Hull {
  Hull.of(hull.corners.map(corner => @place(corner)))
}

// Where a line enters and leaves the canvas. It has to run between some of the villages.
pub fn Frame.chord(self, line: Line) -> (Point, Point) {
  border = Hull.of([
    Point { x: 0, y: 0 },
    Point { x: @width, y: 0 },
    Point { x: @width, y: @height },
    Point { x: 0, y: @height },
  ])
  var ends = List<Point>()
  for (from, to) in border.edges() {
    start = @height_above(line, from)
    end = @height_above(line, to)
    if (start > 0.0) != (end > 0.0) { ends.push(part_way(from, to, start / (start - end))) }
  }

  [entry, exit] = ends else panic("a line between villages crosses the border twice")
  (entry, exit)
}

fn Frame.height_above(self, line: Line, on_canvas: Point) -> F64 {
  offset = @inset.to(on_canvas)
  F64(line.height(@southwest)) * @scale + F64(line.a) * F64(offset.x) + F64(line.b) * F64(offset.y)
}

// What two hulls have in common, on the canvas. Its corners are found before anything is rounded,
// so it's empty exactly when the hulls don't touch.
pub fn Frame.overlap(self, one: Hull, other: Hull) -> Hull {
  inner = one.corners.filter(corner => other.has(corner))
    + other.corners.filter(corner => one.has(corner))
  var corners = inner.map(corner => @place(corner))
  other_edges = other.edges()
  for edge in one.edges() {
    for other_edge in other_edges {
      if crossing(edge, other_edge) is some(fraction) {
        corners.push(part_way(@place(edge.0), @place(edge.1), fraction))
      }
    }
  }

  Hull.of(corners)
}

// How far along `edge` the other crosses it, if they cross away from their ends.
fn crossing(edge: (Point, Point), other: (Point, Point)) -> F64? {
  start = turn(other.0, other.1, edge.0)
  end = turn(other.0, other.1, edge.1)
  if start.sign() * end.sign() >= 0 { return none }
  if turn(edge.0, edge.1, other.0).sign() * turn(edge.0, edge.1, other.1).sign() >= 0 {
    return none
  }

  F64(start) / F64(start - end)
}

pub fn part_way(from: Point, to: Point, fraction: F64) -> Point {
  way = from.to(to)
  rounded(F64(from.x) + F64(way.x) * fraction, F64(from.y) + F64(way.y) * fraction)
}

fn rounded(x: F64, y: F64) -> Point { Point { x: nearest(x), y: nearest(y) } }

fn nearest(position: F64) -> Int { position.round().to_int() else panic("it's on the canvas") }
