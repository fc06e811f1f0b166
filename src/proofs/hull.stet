// Why the monotone chain finds the hull. Each half only ever turns left, and only drops a point
// that its two neighbors hide from every line on the outer side.
part of hull

// The order of the sort, or its reverse.
spec fn precedes(first: Point, second: Point, is_eastward: Bool) -> Bool {
  if is_eastward {
    first.x < second.x or (first.x == second.x and first.y < second.y)
  } else {
    first.x > second.x or (first.x == second.x and first.y > second.y)
  }
}

// The way between two points, turned around for the westward half.
spec fn step(from: Point, to: Point, is_eastward: Bool) -> AnyVector {
  if is_eastward {
    AnyVector { x: to.x - from.x, y: to.y - from.y }
  } else {
    AnyVector { x: from.x - to.x, y: from.y - to.y }
  }
}

spec fn is_ordered(points: [Point], is_eastward: Bool) -> Bool {
  every j in 0..points.size {
    every i in 0..j { precedes(points[i], points[j], is_eastward) }
  }
}

spec fn is_chain(chain: [Point], is_eastward: Bool) -> Bool {
  is_ordered(chain, is_eastward) and every k in 0..chain.size {
    every j in 0..k {
      every i in 0..j { bend(chain[i], chain[j], chain[k]) > 0 }
    }
  }
}

// The eastward half answers for the lines that come from the south, and the other for the rest.
spec fn faces(line: AnyLine, is_eastward: Bool) -> Bool {
  if is_eastward { line.b >= 0 } else { line.b <= 0 }
}

spec fn is_outermost(chain: [Point], end: Point, points: [Point], is_eastward: Bool) -> Bool {
  every line: AnyLine {
    if faces(line, is_eastward) and is_all_above(line, chain) and line.has_above(end) {
      is_all_above(line, points)
    }
  }
}

proof fn dent_is_hidden(line: AnyLine, from: Point, dent: Point, to: Point, is_eastward: Bool) {
  require precedes(from, dent, is_eastward), precedes(dent, to, is_eastward)
  require bend(from, dent, to) <= 0, faces(line, is_eastward)
  require line.has_above(from), line.has_above(to)
  claim line.has_above(dent)

  spec before = line.a * from.x + line.b * from.y - line.c
  spec here = line.a * dent.x + line.b * dent.y - line.c
  spec after = line.a * to.x + line.b * to.y - line.c
  prove (to.x - from.x) * here
    == (to.x - dent.x) * before + (dent.x - from.x) * after - line.b * bend(from, dent, to)
  if from.x == to.x {
    // The three are in one column, and the dent is farther from the line than the first.
    prove line.b * (dent.y - from.y) >= 0
  } else if is_eastward {
    prove (to.x - dent.x) * before + (dent.x - from.x) * after > 0
  } else {
    prove (to.x - dent.x) * before + (dent.x - from.x) * after < 0
  }
}

proof fn dent_can_go(chain: [Point], end: Point, points: [Point], is_eastward: Bool) {
  spec n = chain.size

  require n >= 2,
    precedes(chain[n - 2], chain[n - 1], is_eastward),
    precedes(chain[n - 1], end, is_eastward)
  require bend(chain[n - 2], chain[n - 1], end) <= 0, is_outermost(chain, end, points, is_eastward)

  claim is_outermost(chain[..n - 1], end, points, is_eastward)

  prove every line: AnyLine {
    if faces(line, is_eastward) and is_all_above(line, chain[..n - 1]) and line.has_above(end) {
      is_all_above(line, chain)
    }
  } by {
    dent_is_hidden(line, chain[n - 2], chain[n - 1], end, is_eastward)
  }
}

proof fn two_left_turns(a: Point, b: Point, c: Point, d: Point, is_eastward: Bool) {
  require precedes(a, b, is_eastward), precedes(b, c, is_eastward), precedes(c, d, is_eastward)
  require bend(a, b, c) > 0, bend(b, c, d) > 0
  claim bend(a, b, d) > 0 and bend(a, c, d) > 0

  left_turns_add_up(step(a, b, is_eastward), step(b, c, is_eastward), step(c, d, is_eastward))
  prove step(a, b, is_eastward).cross(step(c, d, is_eastward)) > 0
}

proof fn left_turn_extends(chain: [Point], point: Point, is_eastward: Bool) {
  spec n = chain.size

  require is_chain(chain, is_eastward),
    every corner in chain { precedes(corner, point, is_eastward) }
  require n < 2 or bend(chain[n - 2], chain[n - 1], point) > 0

  claim is_chain(chain + [point], is_eastward)

  prove every i in 0..n - 2 { bend(chain[i], chain[n - 1], point) > 0 } by {
    two_left_turns(chain[i], chain[n - 2], chain[n - 1], point, is_eastward)
  }

  prove every j in 0..n - 1 {
    every i in 0..j { bend(chain[i], chain[j], point) > 0 }
  }
}

// A corner of the other half is on the far side of the way between the two ends.
proof fn far_side_is_left(
  start: Point,
  from: Point,
  to: Point,
  end: Point,
  far: Point,
  is_eastward: Bool,
) {
  require precedes(from, to, is_eastward),
    precedes(start, far, is_eastward),
    precedes(far, end, is_eastward)
  require bend(from, to, start) >= 0, bend(from, to, end) >= 0, bend(end, far, start) > 0
  claim bend(from, to, far) > 0

  spec edge = step(from, to, is_eastward)
  spec out = step(start, far, is_eastward)
  spec across = step(start, end, is_eastward)
  spec back = step(far, end, is_eastward)
  prove bend(from, to, far) == bend(from, to, start) + edge.cross(out)
  prove bend(from, to, far) == bend(from, to, end) + back.cross(edge)
  prove across.cross(out) > 0 and back.cross(across) > 0
  if edge.cross(across) >= 0 {
    left_turns_add_up(edge, across, out)
  } else {
    left_turns_add_up(back, across, edge)
  }
}

proof fn edge_of_a_half(near: [Point], far: [Point], at: Int, is_eastward: Bool) {
  require 0 <= at < near.size, far.size > 0
  require is_chain(near + [far[0]], is_eastward), is_chain(far + [near[0]], not is_eastward)

  spec to = if at + 1 < near.size { near[at + 1] } else { far[0] }
  claim near[at] != to
  claim every other, corner in near {
    other == at or other == at + 1 or bend(near[at], to, corner) > 0
  }

  claim every other, corner in far {
    (other == 0 and at + 1 == near.size) or bend(near[at], to, corner) > 0
  }

  prove every other in 1..far.size { bend(near[at], to, far[other]) > 0 } by {
    far_side_is_left(near[0], near[at], to, far[0], far[other], is_eastward)
  }
}

proof fn halves_make_a_hull(points: [Point], south: [Point], north: [Point]) {
  require south.size > 0, north.size > 0
  require is_chain(south + [north[0]], true), is_chain(north + [south[0]], false)
  require is_outermost(south, north[0], points, true)
  require is_outermost(north, south[0], points.reversed(), false)

  spec corners = south + north
  claim is_convex(corners)
  claim every line: AnyLine {
    if is_all_above(line, corners) { is_all_above(line, points) }
  }

  prove every at in 0..corners.size {
    every other, corner in corners {
      if other == next_corner(at, corners.size) {
        other == at or corner != corners[at]
      } else {
        other == at or bend(corners[at], corners[next_corner(at, corners.size)], corner) > 0
      }
    }
  } by {
    if at < south.size {
      edge_of_a_half(south, north, at, true)
    } else {
      edge_of_a_half(north, south, at - south.size, false)
    }
  }
}
