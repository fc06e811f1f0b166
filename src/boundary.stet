// The best straight boundary between two sides, and the villages that are exceptions to it.
import ./geometry { AnyLine, AnyVector, Point }
import ./hull { Hull }
import ./line { Line }
import ./sweep { Division, Side, Vote, exceptions_to }

// The side that one village counts for. That's none if it gave no answer, or is set aside.
pub data Reply { at: Point, side: Side? }

// The first side is above the line. The exceptions are indexes of replies, in order.
pub data Boundary { line: Line, exceptions: List<Int> }

// Whether a village counts for one side, and the line ax + by = c has it on the other.
spec fn is_exception(reply: Reply, a: Int, b: Int, c: Int) -> Bool {
  is_above = a * reply.at.x + b * reply.at.y > c
  (reply.side == :first and not is_above) or (reply.side == :second and is_above)
}

pub spec fn is_perfect(line: AnyLine, replies: [Reply]) -> Bool {
  every reply in replies { not is_exception(reply, line.a, line.b, line.c) }
}

pub spec fn has_perfect_division(replies: [Reply]) -> Bool {
  any line: AnyLine { is_perfect(line, replies) }
}

pub fn best_boundary(replies: [Reply]) -> Boundary {
  require replies.any(reply => reply.side is not none)

  // A line can always be placed.
  claim never panics
  claim terminates

  // No straight line has fewer exceptions.
  claim every rival: AnyLine {
    result.exceptions.size <= replies.count(reply => is_exception(reply, rival.a, rival.b, rival.c))
  }

  // The exceptions are just the villages on the wrong side, each listed once.
  claim result.exceptions == range_list(0, replies.size)
    .filter(i => is_exception(replies[i], result.line.a, result.line.b, result.line.c))

  // There are exceptions exactly when no perfect straight division exists.
  claim result.exceptions.is_empty() == has_perfect_division(replies)

  // No village that counts is on the line.
  claim every reply in replies {
    if reply.side is not none {
      result.line.a * reply.at.x + result.line.b * reply.at.y != result.line.c
    }
  }

  // The line depends only on the villages that count.
  claim result.line == best_line(votes_in(replies))

  votes = votes_in(replies)
  best = best_line(votes)
  var exceptions = List<Int>()
  for index, reply in replies {
    invariant exceptions.size
      == replies[..index].count(each => is_exception(each, best.a, best.b, best.c))
    invariant exceptions
      == range_list(0, index).filter(i => is_exception(replies[i], best.a, best.b, best.c))

    if reply.side is some(side) and side != side_of(best, reply.at) { exceptions.push(index) }
  }

  proof only_votes_count(replies, best.as_any())
  prove every rival: AnyLine {
    exceptions.size <= replies.count(reply => is_exception(reply, rival.a, rival.b, rival.c))
  }

  prove if exceptions.is_empty() { is_perfect(best.as_any(), replies) }
  Boundary { line: best, exceptions }
}

// Taking out a village that gave no answer, or is set aside, doesn't move the line.
pub proof fn uncounted_village_moves_nothing(
  earlier: [Reply],
  uncounted: Reply,
  later: [Reply],
  all: [Reply],
  rest: [Reply],
) {
  require uncounted.side is none, all == earlier + [uncounted] + later, rest == earlier + later
  require rest.any(reply => reply.side is not none)
  claim if best_boundary(all) returns with_it {
    if best_boundary(rest) returns without_it { with_it.line == without_it.line }
  }

  prove votes_in(all) == votes_in(rest)
}

// Which side of a boundary's line a point is on.
pub fn side_of(line: Line, point: Point) -> Side {
  if line.height(point) > 0 { :first } else { :second }
}

fn votes_in(replies: [Reply]) -> List<Vote> {
  replies.filter_map(reply => reply.side.map(side => Vote { at: reply.at, side }))
}

fn best_line(votes: [Vote]) -> Line {
  require not votes.is_empty()
  claim every vote in votes { result.height(vote.at) != 0 }
  claim every rival: AnyLine {
    exceptions_to(result.as_any(), votes) <= exceptions_to(rival, votes)
  }

  // With the pivots in order of position, the order of the survey's rows can't decide a tie.
  sorted = votes.sorted_by(vote => (vote.at.x, vote.at.y))
  division = sweep.best_division(sorted)
  placed = place(division, votes)

  // The placed line has just the exceptions that the sweep counted.
  prove exceptions_to(placed.as_any(), votes)
    == votes.count(vote => division.side_of(vote.at) != vote.side)

  placed
}

// The sweep's cut runs through a village. This is a line well clear of them that parts them alike.
fn place(division: Division, votes: [Vote]) -> Line {
  require not votes.is_empty()
  claim every vote in votes {
    result.height(vote.at) != 0 and side_of(result, vote.at) == division.side_of(vote.at)
  }

  positions = votes.map(vote => vote.at)
  held = positions.filter(point => division.cut.holds(point))
  others = positions.filter(point => not division.cut.holds(point))
  spec heading = AnyVector { x: division.cut.heading.x, y: division.cut.heading.y }
  prove line.are_apart(heading, held, others)
  prove held.has(votes[0].at) or others.has(votes[0].at)
  (above, below) = (Hull.of(held), Hull.of(others))
  prove line.are_apart(heading, above.corners, below.corners)
  middle = line.between(above, below) else panic("the two sides of a cut don't touch")
  prove hull.is_all_above(middle.as_any(), held)
  prove hull.is_all_above(middle.flipped().as_any(), others)
  prove every vote in votes { positions.has(vote.at) }
  if division.held == :first { middle } else { middle.flipped() }
}

proof fn only_votes_count(replies: [Reply], rival: AnyLine) {
  claim exceptions_to(rival, votes_in(replies))
    == replies.count(reply => is_exception(reply, rival.a, rival.b, rival.c))
}
