// Inputs that several modules' tests share.
import ./geometry { Point }

type Small = Int where 0 <= it <= 4

// A place on a grid so small that generated villages are often in a row or at the same position.
pub data Cell { x: Small, y: Small }

pub fn Cell.point(self) -> Point { Point { x: @x, y: @y } }

pub fn points(pairs: [(Int, Int)]) -> List<Point> { pairs.map(((x, y)) => Point { x, y }) }
