import ./samples { Cell, points }

test "a hull leaves out the points inside it and along its edges" {
  hull = Hull.of(points([(2, 2), (4, 4), (0, 0), (2, 0), (4, 0), (0, 4), (4, 4)]))
  expect hull.corners == points([(0, 0), (4, 0), (4, 4), (0, 4)])
  expect hull.has(Point { x: 4, y: 1 })
  expect not hull.has(Point { x: 5, y: 0 })
}

test "the hull of a row is its two ends" {
  hull = Hull.of(points([(2, 2), (6, 6), (0, 0), (4, 4)]))
  expect hull.corners == points([(0, 0), (6, 6)])
  expect hull.has(Point { x: 3, y: 3 })
  expect not hull.has(Point { x: 7, y: 7 })
  expect not hull.has(Point { x: 3, y: 4 })
}

test "the hull of one position is that position" {
  expect Hull.of(points([(1, 2), (1, 2), (1, 2)])).corners == points([(1, 2)])
  expect not Hull.of([]).has(Point { x: 0, y: 0 })
}

fn check_hull(all: [Point]) {
  hull = Hull.of(all)
  expect all.all(point => hull.has(point))
  for corner in hull.corners {
    expect all.has(corner)
    expect not Hull.of(all.filter(point => point != corner)).has(corner)
  }
}

test "a hull holds every point, and needs every corner" (cells: List<Cell>) {
  check_hull(cells.map(cell => cell.point()))
}

test "a hull is exact across the whole grid" (all: List<Point>) { check_hull(all) }
