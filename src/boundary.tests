import random
import ./samples { Cell, try_every_line }

fn reply(x: Int, y: Int, side: Side?) -> Reply { Reply { at: Point { x, y }, side } }

test "a village on the wrong side is an exception, and one that doesn't count isn't" {
  boundary = best_boundary([
    reply(0, 0, :first),
    reply(1, 0, :first),
    reply(2, 0, none),
    reply(4, 0, :second),
    reply(5, 0, :second),
    reply(6, 0, :first),
    reply(7, 0, :second),
    reply(8, 0, none),
  ])
  expect boundary.line.text(:above) == "2x < 5"
  expect boundary.exceptions == [5]
}

test "a word that's surrounded is best left without a side" {
  ring = [(0, 0), (0, 4), (4, 0), (4, 4), (2, -1), (2, 5), (-1, 2), (5, 2)]
  boundary = best_boundary(ring.map(((x, y)) => reply(x, y, :first)) + [reply(2, 2, :second)])
  expect boundary == Boundary { line: Line { a: 1, b: 0, c: -2 }, exceptions: [8] }
}

// At least one village counts.
data Region { one: (Cell, Side), others: List<(Cell, Side?)> }

fn Region.replies(self, position: fn(Cell) -> Point) -> List<Reply> {
  var replies = @others.map(((cell, side)) => Reply { at: position(cell), side })
  replies.push(Reply { at: position(@one.0), side: @one.1 })
  replies
}

test "a boundary matches trying every line" (region: Region) {
  counted = region.others.filter_map(((cell, side)) => side.map(known => (cell, known)))
  fewest = try_every_line(counted + [region.one]).exceptions
  expect best_boundary(region.replies(cell => cell.point())).exceptions.size == fewest
  expect best_boundary(region.replies(cell => cell.far_point())).exceptions.size == fewest
  expect best_boundary(region.replies(cell => cell.thin_point())).exceptions.size == fewest
}

test "a line can be placed wherever the villages are" (one: Vote, others: List<Reply>) {
  replies = others + [Reply { at: one.at, side: one.side }]
  expect 2 * best_boundary(replies).exceptions.size <= replies.count(each => each.side is not none)
}

test "the order of the villages doesn't move the line" (region: Region, seed: u64) {
  replies = region.replies(cell => cell.point())
  var shuffled = copy replies, rng = random.new(seed)
  rng.shuffle(edit shuffled)
  expect best_boundary(shuffled).line == best_boundary(replies).line
}

test "swapping the two sides doesn't move the line" (region: Region) {
  replies = region.replies(cell => cell.point())
  swapped = replies.map(each => Reply {
    at: each.at,
    side: each.side.map(side => if side == :first { Side.second } else { Side.first }),
  })

  expect best_boundary(swapped).line.text(:on) == best_boundary(replies).line.text(:on)
}
