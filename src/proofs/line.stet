// Why `between` finds a gap whenever two hulls are apart. Take the corner of each that's nearest to
// a parting line. Either one of the four edges at those corners has a gap along it, or all the
// corners are in one row, and the way between any two has a gap across it.
part of line

// Whether every point of `above` is farther in the direction (x, y) than every point of `below`.
spec fn has_gap(x: Int, y: Int, above: [Point], below: [Point]) -> Bool {
  every high in above {
    every low in below { x * (high.x - low.x) + y * (high.y - low.y) > 0 }
  }
}

spec fn joins_corners(vector: Vector, from: [Point], to: [Point]) -> Bool {
  any start in from {
    any end in to { vector.x == end.x - start.x and vector.y == end.y - start.y }
  }
}

// Angles within the half circle that's beyond a heading

// How far `second` is turned from `first`: to the left if `is_left`, and otherwise to the right.
spec fn lean(first: AnyVector, second: AnyVector, is_left: Bool) -> Int {
  if is_left { first.cross(second) } else { second.cross(first) }
}

spec fn is_zero(vector: AnyVector) -> Bool { vector.x == 0 and vector.y == 0 }

spec fn is_beyond_or_zero(heading: AnyVector, vector: AnyVector) -> Bool {
  is_zero(vector) or is_beyond(heading, vector)
}

// Mirrors and stretches the plane, so that what's beyond the heading is eastward.
spec fn mirrored(heading: AnyVector, vector: AnyVector) -> AnyVector {
  AnyVector { x: heading.cross(vector), y: heading.dot(vector) }
}

proof fn mirror_keeps_angles(heading: AnyVector, u: AnyVector, v: AnyVector) {
  require not is_zero(heading)
  claim (mirrored(heading, v).cross(mirrored(heading, u)) >= 0) == (u.cross(v) >= 0)
  claim (mirrored(heading, u).dot(mirrored(heading, v)) > 0) == (u.dot(v) > 0)

  spec scale = heading.dot(heading)
  prove mirrored(heading, v).cross(mirrored(heading, u)) == scale * u.cross(v)
  prove mirrored(heading, u).dot(mirrored(heading, v)) == scale * u.dot(v)
}

proof fn leans_add_up(heading: AnyVector, u: AnyVector, v: AnyVector, w: AnyVector, is_left: Bool) {
  require is_beyond(heading, u), is_beyond(heading, v), is_beyond_or_zero(heading, w)
  require lean(u, v, is_left) >= 0, lean(v, w, is_left) >= 0
  claim lean(u, w, is_left) >= 0

  if not is_zero(w) {
    spec first = if is_left { u } else { w }
    spec last = if is_left { w } else { u }
    mirror_keeps_angles(heading, first, v)
    mirror_keeps_angles(heading, v, last)
    mirror_keeps_angles(heading, first, last)
    left_turns_add_up(mirrored(heading, last), mirrored(heading, v), mirrored(heading, first))
  }
}

proof fn eastward_parallels_agree(u: AnyVector, v: AnyVector) {
  require u.is_eastward(), v.is_eastward(), u.cross(v) == 0
  claim u.dot(v) > 0
}

proof fn parallels_agree(heading: AnyVector, along: AnyVector, u: AnyVector, v: AnyVector) {
  require is_beyond(heading, along), is_beyond(heading, u), is_beyond(heading, v)
  require along.cross(u) == 0, along.cross(v) == 0
  claim u.dot(v) > 0

  leans_add_up(heading, u, along, v, true)
  leans_add_up(heading, u, along, v, false)
  mirror_keeps_angles(heading, u, v)
  mirror_keeps_angles(heading, v, u)
  eastward_parallels_agree(mirrored(heading, u), mirrored(heading, v))
}

// The nearest corners

// A hull as it's seen from one of its corners. The ways from there to the others are its spokes.
// Those of the hull below are turned around, so that both hulls' point the same way.
spec data Fan { corners: List<Point>, tip: Point, is_above: Bool }

spec fn spoke(tip: Point, corner: Point, is_above: Bool) -> AnyVector {
  if is_above { offset(tip, corner) } else { offset(corner, tip) }
}

spec fn Fan.spoke(self, corner: Point) -> AnyVector { spoke(@tip, corner, @is_above) }

spec fn Fan.is_from_nearest(self, heading: AnyVector) -> Bool {
  every corner in @corners { is_beyond_or_zero(heading, @spoke(corner)) }
}

spec fn nearest(heading: AnyVector, corners: [Point], is_above: Bool) -> Int {
  claim corners.size == 0 or 0 <= result < corners.size

  if corners.size <= 1 { return 0 }
  earlier = nearest(heading, corners[..corners.size - 1], is_above)
  is_nearer = is_beyond(heading, spoke(corners[corners.size - 1], corners[earlier], is_above))
  if is_nearer { corners.size - 1 } else { earlier }
}

proof fn beyond_is_an_order(heading: AnyVector, a: Point, b: Point, c: Point, is_above: Bool) {
  require not is_zero(heading)
  claim if is_beyond(heading, spoke(a, b, is_above)) {
    is_beyond(heading, spoke(a, c, is_above))
      or not is_beyond_or_zero(heading, spoke(b, c, is_above))
  } else {
    is_beyond_or_zero(heading, spoke(b, a, is_above))
  }

  mirror_keeps_angles(heading, offset(a, b), offset(a, b))
}

proof fn nearest_is_found(heading: AnyVector, corners: [Point], is_above: Bool) {
  require corners.size > 0, not is_zero(heading)

  spec tip = corners[nearest(heading, corners, is_above)]
  claim every corner in corners { is_beyond_or_zero(heading, spoke(tip, corner, is_above)) }

  if corners.size > 1 {
    spec rest = corners[..corners.size - 1]
    spec last = corners[corners.size - 1]
    spec earlier = corners[nearest(heading, rest, is_above)]
    nearest_is_found(heading, rest, is_above)
    prove every corner in rest { is_beyond_or_zero(heading, spoke(tip, corner, is_above)) } by {
      beyond_is_an_order(heading, last, earlier, corner, is_above)
    }
  }
}

// The edges at the nearest corners

// Whether no spoke leans back past `edge`.
spec fn Fan.is_bound_by(self, edge: AnyVector, is_left: Bool) -> Bool {
  every corner in @corners { lean(edge, @spoke(corner), is_left) >= 0 }
}

// An edge at the tip bounds the spokes on one side. A hull of one corner has only an empty edge.
spec fn Fan.has_flank(self, heading: AnyVector, edge: AnyVector, is_left: Bool) -> Bool {
  @is_from_nearest(heading)
    and if is_zero(edge) {
      every corner in @corners { corner == @tip }
    } else {
      is_beyond(heading, edge) and @is_bound_by(edge, is_left)
    }
}

spec fn previous_corner(at: Int, count: Int) -> Int {
  if at > 0 { at - 1 } else { count - 1 }
}

// The edge at a corner that has the hull on its left, or else the one that has it on its right.
spec fn Fan.flank(self, at: Int, is_left: Bool) -> AnyVector {
  other = if is_left { next_corner(at, @corners.size) } else { previous_corner(at, @corners.size) }
  @spoke(@corners.get(other) else @tip)
}

proof fn edges_are_flanks(heading: AnyVector, fan: Fan, at: Int) {
  require fan.corners.get(at) == fan.tip, hull.is_convex(fan.corners), fan.is_from_nearest(heading)
  claim fan.has_flank(heading, fan.flank(at, true), true)
  claim fan.has_flank(heading, fan.flank(at, false), false)

  spec count = fan.corners.size
  spec next = fan.corners[next_corner(at, count)]
  spec previous = fan.corners[previous_corner(at, count)]
  prove next_corner(previous_corner(at, count), count) == at
  prove every corner in fan.corners { fan.spoke(next).cross(fan.spoke(corner)) >= 0 }

  prove every corner in fan.corners { fan.spoke(corner).cross(fan.spoke(previous)) >= 0 }
}

proof fn bound_widens(
  heading: AnyVector,
  fan: Fan,
  edge: AnyVector,
  wider: AnyVector,
  is_left: Bool,
) {
  require fan.has_flank(heading, edge, is_left)
  require is_beyond(heading, wider), lean(wider, edge, is_left) >= 0
  claim fan.has_flank(heading, wider, is_left)

  if not is_zero(edge) {
    prove every corner in fan.corners { lean(wider, fan.spoke(corner), is_left) >= 0 } by {
      leans_add_up(heading, wider, edge, fan.spoke(corner), is_left)
    }
  }
}

spec fn has_gap_along(edge: AnyVector, above: Fan, below: Fan, is_left: Bool) -> Bool {
  if is_left {
    has_gap(-edge.y, edge.x, above.corners, below.corners)
  } else {
    has_gap(edge.y, -edge.x, above.corners, below.corners)
  }
}

// The way between any two corners is the way between the tips, plus a spoke of each hull.
proof fn bound_has_a_gap(edge: AnyVector, above: Fan, below: Fan, is_left: Bool) {
  require above.is_above, not below.is_above
  require above.is_bound_by(edge, is_left), below.is_bound_by(edge, is_left)
  claim has_gap_along(edge, above, below, is_left)
    or lean(edge, offset(below.tip, above.tip), is_left) <= 0
}

// If neither edge on one side has a gap, no spoke leans to that side of the way between the tips.
proof fn no_gap_on_one_side(
  heading: AnyVector,
  above: Fan,
  below: Fan,
  upper: AnyVector,
  lower: AnyVector,
  is_left: Bool,
) {
  spec across = offset(below.tip, above.tip)

  require above.is_above, not below.is_above, is_beyond(heading, across)
  require above.has_flank(heading, upper, is_left), not has_gap_along(upper, above, below, is_left)
  require below.has_flank(heading, lower, is_left), not has_gap_along(lower, above, below, is_left)

  claim above.is_bound_by(across, is_left) and below.is_bound_by(across, is_left)

  spec outer = if is_zero(lower) or lean(upper, lower, is_left) > 0 { upper } else { lower }
  if not is_zero(outer) {
    bound_widens(heading, above, upper, outer, is_left)

    // The outer of the two edges bounds both hulls.
    bound_widens(heading, below, lower, outer, is_left)
    bound_has_a_gap(outer, above, below, is_left)
    bound_widens(heading, above, outer, across, is_left)

    // Since it has no gap, the way between the tips is farther out still.
    bound_widens(heading, below, outer, across, is_left)
  }
}

proof fn row_has_a_gap(
  heading: AnyVector,
  above: [Point],
  below: [Point],
  along: AnyVector,
  across: Vector,
) {
  require are_apart(heading, above, below),
    is_beyond(heading, along),
    joins_corners(across, below, above)
  require every high in above {
    every low in below { along.cross(offset(low, high)) == 0 }
  }

  claim has_gap(across.x, across.y, above, below)

  spec normal = AnyVector { x: across.x, y: across.y }
  prove every high in above {
    every low in below { normal.dot(offset(low, high)) > 0 }
  } by {
    parallels_agree(heading, along, normal, offset(low, high))
  }
}

spec fn are_normals(normals: [Vector], corners: [Point], is_above: Bool) -> Bool {
  normals.size == corners.size and every at, normal in normals {
    edge = spoke(corners[at], corners[next_corner(at, corners.size)], is_above)
    normal.x == -edge.y and normal.y == edge.x
  }
}

proof fn some_normal_has_a_gap(
  heading: AnyVector,
  above: [Point],
  below: [Point],
  across: Vector,
  above_normals: [Vector],
  below_normals: [Vector],
) {
  require are_apart(heading, above, below), hull.is_convex(above), hull.is_convex(below)
  require joins_corners(across, below, above)
  require are_normals(above_normals, above, true), are_normals(below_normals, below, false)

  spec an_edge_has_one = (any normal in above_normals { has_gap(normal.x, normal.y, above, below) })
    or (any normal in below_normals { has_gap(normal.x, normal.y, above, below) })
  claim an_edge_has_one or has_gap(across.x, across.y, above, below)

  spec i = nearest(heading, above, true)
  spec j = nearest(heading, below, false)
  spec upper = Fan { corners: above, tip: above[i], is_above: true }
  spec lower = Fan { corners: below, tip: below[j], is_above: false }
  nearest_is_found(heading, above, true)
  nearest_is_found(heading, below, false)
  edges_are_flanks(heading, upper, i)
  edges_are_flanks(heading, lower, j)
  if not an_edge_has_one {
    prove not has_gap(above_normals[i].x, above_normals[i].y, above, below)
    prove not has_gap(below_normals[j].x, below_normals[j].y, above, below)
    spec a = above_normals[previous_corner(i, above.size)]
    spec b = below_normals[previous_corner(j, below.size)]
    prove not has_gap(a.x, a.y, above, below) and not has_gap(b.x, b.y, above, below)
    no_gap_on_one_side(heading, upper, lower, upper.flank(i, true), lower.flank(j, true), true)
    no_gap_on_one_side(heading, upper, lower, upper.flank(i, false), lower.flank(j, false), false)
    spec along = offset(lower.tip, upper.tip)
    prove every high in above { along.cross(offset(upper.tip, high)) == 0 }
    prove every low in below { along.cross(offset(low, lower.tip)) == 0 }
    row_has_a_gap(heading, above, below, along, across)
  }
}
