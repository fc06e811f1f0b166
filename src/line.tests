import ./samples { points }

fn parting(above: [(Int, Int)], below: [(Int, Int)]) -> Text {
  line = between(Hull.of(points(above)), Hull.of(points(below))) else return "none"
  line.text(:above)
}

test "a line runs midway between two villages" {
  expect parting([(4, 0)], [(0, 0)]) == "x > 2"
  expect parting([(0, 0)], [(0, 1)]) == "2y < 1"
  expect parting([(0, 6)], [(3, 0)]) == "2x - 4y < -9"
}

test "a line crosses a row at a right angle" {
  expect parting([(0, 0), (1, 1)], [(3, 3), (9, 9)]) == "x + y < 4"
}

test "a line follows the edge of a hull when that leaves the widest gap" {
  expect parting([(0, 4), (10, 4), (5, 9)], [(1, 0)]) == "y > 2"
  expect parting([(1, 0)], [(0, 4), (10, 4), (5, 9)]) == "y < 2"
}

test "with nobody on one side, the line runs beside the villages" {
  expect parting([(3, 0), (5, 5)], []) == "x > 2"
  expect parting([], [(3, 0), (5, 5)]) == "x < 2"
}

test "no line runs between hulls that touch" {
  expect parting([(0, 0), (2, 2)], [(1, 1)]) == "none"
  expect parting([(1, 1)], [(1, 1)]) == "none"
}

test "the corners of the grid don't overflow" {
  far = max_coordinate
  expect parting([(far, far)], [(-far, -far)]) == "x + y > 0"
  expect parting([(far, far)], [(-far, 1 - far)])
    == "4000000000000000000x + 3999999999999999998y > 1999999999999999999"
}
