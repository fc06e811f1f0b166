// Exact geometry on the integer grid.

// The product of two differences of coordinates has to fit in an i128, with room for a few sums.
pub const max_coordinate = 1_000_000_000_000_000_000

pub type Coordinate = Int where -max_coordinate <= it <= max_coordinate
pub type Offset = Int where -2 * max_coordinate <= it <= 2 * max_coordinate

// x grows to the east, and y to the north.
pub data Point { x: Coordinate, y: Coordinate }

pub fn Point.text(self) -> Text { "({@x}, {@y})" }

pub data Vector { x: Offset, y: Offset }

pub fn Point.to(self, other: Point) -> Vector { Vector { x: other.x - @x, y: other.y - @y } }

pub fn Vector.reversed(self) -> Vector { Vector { x: -@x, y: -@y } }

pub fn Vector.turned_left(self) -> Vector { Vector { x: -@y, y: @x } }

// Positive if `second` points to the left of `first`, and zero if they're parallel.
pub fn cross(first: Vector, second: Vector) -> i128 {
  i128(first.x) * second.y - i128(first.y) * second.x
}

pub fn dot(first: Vector, second: Vector) -> i128 {
  i128(first.x) * second.x + i128(first.y) * second.y
}

// Positive if `point` is to the left of the way from `from` to `to`, and zero if it's in line.
pub fn turn(from: Point, to: Point, point: Point) -> i128 { cross(from.to(to), from.to(point)) }

// Any straight line at all: a proof's integers have no limit, so these have every rational slope
// and position.
pub spec data AnyLine { a: Int, b: Int, c: Int }

pub spec fn AnyLine.has_above(self, point: Point) -> Bool { @a * point.x + @b * point.y > @c }

// What claims use in place of `turn`, so that a slip in that can't hide in both.
pub spec fn bend(from: Point, to: Point, point: Point) -> Int {
  (to.x - from.x) * (point.y - from.y) - (to.y - from.y) * (point.x - from.x)
}

pub spec data AnyVector { x: Int, y: Int }

// Whether a vector is in the half circle that begins just past south and ends at north.
pub spec fn AnyVector.is_eastward(self) -> Bool { @x > 0 or (@x == 0 and @y > 0) }

// Positive if `other` points to the left of this one.
pub spec fn AnyVector.cross(self, other: AnyVector) -> Int { @x * other.y - @y * other.x }

pub spec fn AnyVector.dot(self, other: AnyVector) -> Int { @x * other.x + @y * other.y }

// Within a half circle, two turns to the left make a turn to the left.
pub proof fn left_turns_add_up(u: AnyVector, v: AnyVector, w: AnyVector) {
  require u.is_eastward(), v.is_eastward(), w.is_eastward(), u.cross(v) >= 0, v.cross(w) >= 0
  claim u.cross(w) >= 0
  claim u.cross(w) > 0 or (u.cross(v) == 0 and v.cross(w) == 0)

  // A multiple of v is a sum of multiples of u and w.
  prove u.cross(w) * v.x == u.cross(v) * w.x + v.cross(w) * u.x

  // That's so of y as well, which settles the case where all three point north.
  prove u.cross(w) * v.y == u.cross(v) * w.y + v.cross(w) * u.y
}
