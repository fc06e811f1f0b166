// Exact geometry on the integer grid.

// The product of two differences of coordinates has to fit in an i128, with room for a few sums.
pub const max_coordinate = 1_000_000_000_000_000_000

pub type Coordinate = Int where -max_coordinate <= it <= max_coordinate
pub type Offset = Int where -2 * max_coordinate <= it <= 2 * max_coordinate

// x grows to the east, and y to the north.
pub data Point { x: Coordinate, y: Coordinate }

pub fn Point.text(self) -> Text { "({@x}, {@y})" }

pub data Vector { x: Offset, y: Offset }

pub fn Point.to(self, other: Point) -> Vector { Vector { x: other.x - @x, y: other.y - @y } }

pub fn Vector.reversed(self) -> Vector { Vector { x: -@x, y: -@y } }

pub fn Vector.turned_left(self) -> Vector { Vector { x: -@y, y: @x } }

// Positive if `second` points to the left of `first`, and zero if they're parallel.
pub fn cross(first: Vector, second: Vector) -> i128 {
  i128(first.x) * second.y - i128(first.y) * second.x
}

pub fn dot(first: Vector, second: Vector) -> i128 {
  i128(first.x) * second.x + i128(first.y) * second.y
}

// Positive if `point` is to the left of the way from `from` to `to`, and zero if it's in line.
pub fn turn(from: Point, to: Point, point: Point) -> i128 { cross(from.to(to), from.to(point)) }
