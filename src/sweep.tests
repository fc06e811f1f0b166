import ./samples { Cell, fewest_exceptions, votes_of }

test "a row is split between two of its villages" {
  expect best_division(votes_of([(0, 0), (1, 1)], [(2, 2), (3, 3)])).exceptions == 0
}

test "a row can only be split once" {
  expect best_division(votes_of([(0, 0), (2, 0)], [(1, 0), (3, 0)])).exceptions == 1
}

test "villages at one position stay together" {
  expect best_division(votes_of([(1, 1), (1, 1), (1, 1)], [(1, 1), (1, 1)])).exceptions == 2
}

test "crossed diagonals leave one exception" {
  expect best_division(votes_of([(0, 0), (1, 1)], [(0, 1), (1, 0)])).exceptions == 1
}

test "of equally good divisions, the most even one wins" {
  votes = votes_of([(0, 0), (2, 0)], [(1, 0), (3, 0), (4, 0), (5, 0)])
  expect best_division(votes).smaller_side == 3
}

fn check_division(votes: [Vote], fewest: Int) {
  best = best_division(votes)
  expect best.exceptions == fewest
  expect votes.count(vote => best.side_of(vote.at) != vote.side) == fewest

  held = votes.count(vote => best.cut.holds(vote.at))
  expect best.smaller_side == min(held, votes.size - held)
}

test "the sweep matches trying every line" (one: (Cell, Side), others: List<(Cell, Side)>) {
  villages = others + [one]
  fewest = fewest_exceptions(villages)
  check_division(villages.map(((cell, side)) => Vote { at: cell.point(), side }), fewest)
  check_division(villages.map(((cell, side)) => Vote { at: cell.far_point(), side }), fewest)
  check_division(villages.map(((cell, side)) => Vote { at: cell.thin_point(), side }), fewest)
}
