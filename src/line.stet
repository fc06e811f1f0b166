// Straight lines with whole coefficients, and where to put one between two sets of villages.
part proofs/line

import ./geometry { AnyLine, AnyVector, Point, Vector, dot, left_turns_add_up, max_coordinate }
import ./hull { Hull, next_corner }

// A line that runs midway between two villages has twice their offset in its coefficients.
type Coefficient = Int where -4 * max_coordinate <= it <= 4 * max_coordinate

// ax + by is never farther from 0 than this, so a height can't overflow.
const max_constant: i128 = 8 * i128(max_coordinate) * max_coordinate

type Constant = i128 where -max_constant <= it <= max_constant

// The points where ax + by = c. Those where ax + by > c are above it.
pub data Line { a: Coefficient, b: Coefficient, c: Constant }

pub spec fn Line.as_any(self) -> AnyLine { AnyLine { a: @a, b: @b, c: @c } }

// Whether the line runs between two sets of points, and through none of them.
pub spec fn Line.parts(self, above: [Point], below: [Point]) -> Bool {
  (every point in above { @a * point.x + @b * point.y > @c })
    and every point in below { @a * point.x + @b * point.y < @c }
}

// Positive above the line, negative below it, and zero on it.
pub fn Line.height(self, point: Point) -> i128 { i128(@a) * point.x + i128(@b) * point.y - @c }

// The same line, with above and below swapped.
pub fn Line.flipped(self) -> Line { Line { a: -@a, b: -@b, c: -@c } }

// Writes ax + by, the relation and c, as in "2x - y > 7". The first coefficient is made positive.
pub fn Line.text(self, relation: Relation) -> Text {
  is_backward = @a < 0 or (@a == 0 and @b < 0)
  line = if is_backward { @flipped() } else { self }
  sign = if is_backward { relation.mirrored } else { relation.sign }
  left = if line.a == 0 {
    term(line.b, "y")
  } else if line.b == 0 {
    term(line.a, "x")
  } else {
    "{term(line.a, "x")} {if line.b < 0 { "-" } else { "+" }} {term(line.b.abs(), "y")}"
  }

  "{left} {sign} {line.c}"
}

pub table Relation | sign: Str | mirrored: Str {
  on               | "="       | "="
  above            | ">"       | "<"
  below            | "<"       | ">"
}

fn term(factor: Int, name: Str) -> Text {
  if factor == 1 { "{name}" } else { "{factor}{name}" }
}

// The empty strip where low < normal · point < high.
data Gap { normal: Vector, low: Level, high: Level }
type Level = i128 where -max_constant / 2 <= it <= max_constant / 2

// Rounding here only chooses between gaps, each of which parts the villages exactly.
fn Gap.width(self) -> F64 { F64(@high - @low) / F64(dot(@normal, @normal)).sqrt() }

// Whether the strip has some width, and has each set of points on its own side.
spec fn Gap.parts(self, above: [Point], below: [Point]) -> Bool {
  @low < @high
    and (every point in above { @normal.x * point.x + @normal.y * point.y >= @high })
    and every point in below { @normal.x * point.x + @normal.y * point.y <= @low }
}

fn Gap.middle(self) -> Line {
  sum = @low + @high
  if sum % 2 == 0 { return Line { a: @normal.x, b: @normal.y, c: sum / 2 } }
  Line { a: 2 * @normal.x, b: 2 * @normal.y, c: sum }
}

pub spec fn offset(from: Point, to: Point) -> AnyVector {
  AnyVector { x: to.x - from.x, y: to.y - from.y }
}

// Whether a vector points to the left of `heading`, or straight ahead.
pub spec fn is_beyond(heading: AnyVector, vector: AnyVector) -> Bool {
  heading.cross(vector) > 0 or (heading.cross(vector) == 0 and heading.dot(vector) > 0)
}

// Whether a line with this heading can part two sets, if it may be tilted by a hair.
pub spec fn are_apart(heading: AnyVector, above: [Point], below: [Point]) -> Bool {
  every high in above {
    every low in below { is_beyond(heading, offset(low, high)) }
  }
}

// The line down the middle of the widest gap between two hulls, or none if they touch. If one hull
// is empty, the line runs just west of the other.
pub fn between(above: Hull, below: Hull) -> Line? {
  claim if result is some(line) { line.parts(above.corners, below.corners) }
  claim every heading: AnyVector {
    if are_apart(heading, above.corners, below.corners) {
      result is not none or (above.corners.is_empty() and below.corners.is_empty())
    }
  }

  if below.corners.is_empty() { return west_of(above) }
  if above.corners.is_empty() { return (try west_of(below)).flipped() }

  gaps = normals_to_try(above, below).filter_map(normal => gap_across(normal, above, below))
  (try gaps.max_by(gap => gap.width())).middle()
}

// The widest gap runs along an edge of one hull, or else across the way between nearest corners.
fn normals_to_try(above: Hull, below: Hull) -> List<Vector> {
  claim every heading: AnyVector {
    if are_apart(heading, above.corners, below.corners) {
      any normal in result { has_gap(normal.x, normal.y, above.corners, below.corners) }
    }
  }

  shortest = shortest_way(below, above)
  upper = above.edges().map(((from, to)) => from.to(to).turned_left())
  lower = below.edges().map(((from, to)) => to.to(from).turned_left())
  prove every heading: AnyVector {
    if are_apart(heading, above.corners, below.corners) {
      any normal in [shortest] + upper + lower {
        has_gap(normal.x, normal.y, above.corners, below.corners)
      }
    }
  } by {
    some_normal_has_a_gap(heading, above.corners, below.corners, shortest, upper, lower)
  }

  [shortest] + upper + lower
}

fn west_of(hull: Hull) -> Line? {
  westmost = try hull.corners.map(corner => corner.x).min()
  Line { a: 1, b: 0, c: westmost - 1 }
}

fn shortest_way(from: Hull, to: Hull) -> Vector {
  claim joins_corners(result, from.corners, to.corners)

  var shortest = from.corners[0].to(to.corners[0])
  for start in from.corners {
    for end in to.corners {
      way = start.to(end)
      if dot(way, way) < dot(shortest, shortest) { shortest = way }
    }
  }

  shortest
}

fn gap_across(direction: Vector, above: Hull, below: Hull) -> Gap? {
  claim if result is some(gap) { gap.parts(above.corners, below.corners) }
  claim if has_gap(direction.x, direction.y, above.corners, below.corners) {
    result is not none or above.corners.is_empty() or below.corners.is_empty()
  }

  common = direction.x.gcd(direction.y)
  if common == 0 { return none }

  normal = Vector { x: direction.x / common, y: direction.y / common }
  axis = Line { a: normal.x, b: normal.y, c: 0 }
  low = try below.corners.map(corner => axis.height(corner)).max()
  high = try above.corners.map(corner => axis.height(corner)).min()

  if low < high { Gap { normal, low, high } } else { none }
}
