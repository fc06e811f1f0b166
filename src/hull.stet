// Convex hulls. Villages in a row have a hull of two corners, and those at one position of one.
import ./geometry { Point, dot, turn }

// The corners run counterclockwise from the west, and no three are in line.
pub type Hull { pub readonly corners: List<Point> }

// Andrew's monotone chain.
pub fn Hull.of(points: [Point]) -> Hull {
  var sorted = points.sorted_by(point => (point.x, point.y))
  sorted.dedup()
  if sorted.size <= 2 { return Hull { corners: sorted } }

  Hull { corners: half_hull(sorted) + half_hull(sorted.reversed()) }
}

// Leaves out the last point, with which the other half begins.
fn half_hull(points: [Point]) -> List<Point> {
  var chain = List<Point>()
  for point in points {
    while chain.size >= 2 and turn(chain[chain.size - 2], chain[chain.size - 1], point) <= 0 {
      _ = chain.pop()
    }

    chain.push(point)
  }

  _ = chain.pop()
  chain
}

// Each corner with the next one.
pub fn Hull.edges(self) -> List<(Point, Point)> {
  List.filled_by(@corners.size, at => (@corners[at], @corners[(at + 1) % @corners.size]))
}

// Whether the point is inside the hull or on its edge.
pub fn Hull.has(self, point: Point) -> Bool {
  match @corners {
    [] => false
    [only] => point == only
    [from, to] => turn(from, to, point) == 0 and dot(point.to(from), point.to(to)) <= 0
    else => @edges().all(((from, to)) => turn(from, to, point) >= 0)
  }
}
