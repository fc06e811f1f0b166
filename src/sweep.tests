import ./samples { Best, Cell, try_every_line, votes_of }

test "a row is split between two of its villages" {
  expect best_division(votes_of([(0, 0), (1, 1)], [(2, 2), (3, 3)])).exceptions == 0
}

test "a row can only be split once" {
  expect best_division(votes_of([(0, 0), (2, 0)], [(1, 0), (3, 0)])).exceptions == 1
}

test "villages at one position stay together" {
  expect best_division(votes_of([(1, 1), (1, 1), (1, 1)], [(1, 1), (1, 1)])).exceptions == 2
}

test "crossed diagonals leave one exception" {
  expect best_division(votes_of([(0, 0), (1, 1)], [(0, 1), (1, 0)])).exceptions == 1
}

test "of equally good divisions, the most even one wins" {
  votes = votes_of([(0, 0), (2, 0)], [(1, 0), (3, 0), (4, 0), (5, 0)])
  expect best_division(votes).smaller_side == 3
}

fn check_division(votes: [Vote], expected: Best) {
  best = best_division(votes)
  expect best.exceptions == expected.exceptions
  expect best.smaller_side == expected.smaller_side
  expect votes.count(vote => best.side_of(vote.at) != vote.side) == expected.exceptions

  held = votes.count(vote => best.cut.holds(vote.at))
  expect best.smaller_side == min(held, votes.size - held)
}

test "the sweep matches trying every line" (one: (Cell, Side), others: List<(Cell, Side)>) {
  villages = others + [one]
  expected = try_every_line(villages)
  check_division(villages.map(((cell, side)) => Vote { at: cell.point(), side }), expected)
  check_division(villages.map(((cell, side)) => Vote { at: cell.far_point(), side }), expected)
  check_division(villages.map(((cell, side)) => Vote { at: cell.thin_point(), side }), expected)
}
