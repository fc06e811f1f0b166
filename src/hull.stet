// Convex hulls. Villages in a row have a hull of two corners, and those at one position of one.
part proofs/hull

import ./geometry { AnyLine, AnyVector, Point, bend, dot, left_turns_add_up, turn }

// The corners run counterclockwise from the west, and no three are in line.
pub type Hull { pub readonly corners: List<Point> }
  claim is_convex(@corners)

pub spec fn next_corner(at: Int, count: Int) -> Int {
  if at + 1 < count { at + 1 } else { 0 }
}

// Each edge joins two positions, and has all the other corners strictly on its left.
pub spec fn is_convex(corners: [Point]) -> Bool {
  every at, from in corners {
    every other, corner in corners {
      if other == next_corner(at, corners.size) {
        other == at or corner != from
      } else {
        other == at or bend(from, corners[next_corner(at, corners.size)], corner) > 0
      }
    }
  }
}

// Every corner is one of the points, and no straight line cuts a point off from the corners.
pub spec fn Hull.is_around(self, points: [Point]) -> Bool {
  (every corner in @corners { points.has(corner) }) and every line: AnyLine {
    if is_all_above(line, @corners) { is_all_above(line, points) }
  }
}

pub spec fn is_all_above(line: AnyLine, points: [Point]) -> Bool {
  every point in points { line.has_above(point) }
}

// Two hulls overlap, if only at a point, when no straight line has one on each side.
pub spec fn Hull.overlaps(self, other: Hull) -> Bool {
  every line: AnyLine {
    not is_all_above(line, @corners) or any corner in other.corners { line.has_above(corner) }
  }
}

// Andrew's monotone chain.
pub fn Hull.of(points: [Point]) -> Hull {
  claim result.is_around(points)
  claim result.corners.is_empty() == points.is_empty()

  var sorted = points.sorted_by(point => (point.x, point.y))
  sorted.dedup()
  prove every point in points { sorted.has(point) }
  prove every point in sorted { points.has(point) }
  if sorted.size <= 2 { return Hull { corners: sorted } }

  backward = sorted.reversed()
  prove is_ordered(backward, false)
  south = half_hull(sorted)
  north = half_hull(backward)
  proof halves_make_a_hull(sorted, south, north)
  Hull { corners: south + north }
}

// Leaves out the last point, with which the other half begins.
fn half_hull(points: [Point]) -> List<Point> {
  spec is_eastward = points.size >= 2 and precedes(points[0], points[1], true)
  proved require points.size >= 2 and is_ordered(points, is_eastward)
  claim result.size > 0 and result[0] == points[0]
  claim is_chain(result + [points[points.size - 1]], is_eastward)
  claim every corner in result { points.has(corner) }
  claim is_outermost(result, points[points.size - 1], points, is_eastward)

  var chain = List<Point>()
  for at, point in points {
    invariant is_chain(chain, is_eastward)
    invariant at == 0
      or (chain.size > 0 and chain[0] == points[0] and chain[chain.size - 1] == points[at - 1])
    invariant at == 0 or is_outermost(chain, points[at - 1], points[..at], is_eastward)

    while chain.size >= 2 and turn(chain[chain.size - 2], chain[chain.size - 1], point) <= 0 {
      invariant every corner in chain {
        points[..at].has(corner) and precedes(corner, point, is_eastward)
      }

      invariant at == 0 or (chain.size > 0 and chain[0] == points[0])
      invariant is_outermost(chain, point, points[..at], is_eastward)

      proof dent_can_go(chain, point, points[..at], is_eastward)
      _ = chain.pop()
    }

    proof left_turn_extends(chain, point, is_eastward)
    chain.push(point)
  }

  _ = chain.pop()
  chain
}

// Each corner with the next one.
pub fn Hull.edges(self) -> List<(Point, Point)> {
  claim result.size == @corners.size
  claim every at, edge in result {
    edge == (@corners[at], @corners[next_corner(at, @corners.size)])
  }

  List.filled_by(@corners.size, at => (@corners[at], @corners[(at + 1) % @corners.size]))
}

// Whether the point is inside the hull or on its edge.
pub fn Hull.has(self, point: Point) -> Bool {
  match @corners {
    [] => false
    [only] => point == only
    [from, to] => turn(from, to, point) == 0 and dot(point.to(from), point.to(to)) <= 0
    else => @edges().all(((from, to)) => turn(from, to, point) >= 0)
  }
}
