import ./boundary { Reply }
import ./samples { Cell, points }
import ./sweep { Side, Vote }

// Ten steps of this grid fill the canvas.
fn square() -> Frame { Frame.around(points([(0, 0), (10, 10)])) }

fn overlap_of(one: [(Int, Int)], other: [(Int, Int)]) -> List<Point> {
  square().overlap(Hull.of(points(one)), Hull.of(points(other))).corners
}

fn placed(pairs: [(Int, Int)]) -> List<Point> { points(pairs).map(point => square().place(point)) }

test "a region keeps its shape, wherever it is" {
  far = each(0, geometry.max_coordinate - 4)
  frame = Frame.around(points([(far, far), (far + 4, far + 2)]))
  expect (frame.width, frame.height) == (1_100_000, 600_000)
  expect frame.place(Point { x: far + 1, y: far + 1 }) == Point { x: 300_000, y: 300_000 }
}

test "a lone position is in the middle" {
  frame = Frame.around(points([(7, 7)]))
  expect frame.place(Point { x: 7, y: 7 }) == Point { x: frame.width / 2, y: frame.height / 2 }
}

test "a line is drawn from border to border" {
  expect square().chord(Line { a: 2, b: 0, c: 5 })
    == (Point { x: 300_000, y: 0 }, Point { x: 300_000, y: 1_100_000 })
  expect square().chord(Line { a: 1, b: -1, c: 0 })
    == (Point { x: 0, y: 0 }, Point { x: 1_100_000, y: 1_100_000 })
}

test "an overlap is an area, a stretch of a row or a point" {
  expect overlap_of([(0, 0), (6, 0), (6, 6), (0, 6)], [(4, 4), (9, 4), (9, 9), (4, 9)])
    == placed([(4, 4), (6, 4), (6, 6), (4, 6)])
  expect overlap_of([(0, 0), (6, 6)], [(4, 4), (9, 9)]) == placed([(4, 4), (6, 6)])
  expect overlap_of([(0, 0), (4, 4)], [(0, 4), (4, 0)]) == placed([(2, 2)])
  expect overlap_of([(0, 0), (4, 4)], [(5, 5), (9, 9)]) == []
}

fn check_overlap(votes: [Vote]) {
  frame = Frame.around(votes.map(vote => vote.at))
  hulls =
    Side.all.map(side => Hull.of(votes.filter(vote => vote.side == side).map(vote => vote.at)))
  best = boundary.best_boundary(votes.map(vote => Reply { at: vote.at, side: vote.side }))
  expect frame.overlap(hulls[0], hulls[1]).corners.is_empty() == best.exceptions.is_empty()
}

test "hulls overlap exactly when there are exceptions" (
  one: (Cell, Side),
  others: List<(Cell, Side)>,
) {
  villages = others + [one]
  check_overlap(villages.map(((cell, side)) => Vote { at: cell.point(), side }))
  check_overlap(villages.map(((cell, side)) => Vote { at: cell.far_point(), side }))
  check_overlap(villages.map(((cell, side)) => Vote { at: cell.thin_point(), side }))
}

test "that holds anywhere on the grid" (one: Vote, others: List<Vote>) {
  check_overlap(others + [one])
}
