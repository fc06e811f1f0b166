// Why the sweep misses no line. Every line parts the villages as some cut through one of them does,
// and every such cut has the counts of one of the gaps between passings.
part of sweep

spec data AnyHeading { x: Int, y: Int }

spec fn AnyHeading.is_upward(self) -> Bool { @y > 0 or (@y == 0 and @x > 0) }

spec fn holds(pivot: Point, heading: AnyHeading, point: Point) -> Bool {
  leftward = heading.x * (point.y - pivot.y) - heading.y * (point.x - pivot.x)
  ahead = heading.x * (point.x - pivot.x) + heading.y * (point.y - pivot.y)
  leftward > 0 or (leftward == 0 and ahead >= 0)
}

spec fn wrong_at(pivot: Point, heading: AnyHeading, votes: [Vote]) -> Int {
  votes.count(vote => holds(pivot, heading, vote.at) != (vote.side == :first))
}

// A cut has at least `floor` exceptions, whichever side it holds.
spec fn is_floor(floor: Int, wrong: Int, total: Int) -> Bool {
  floor <= wrong and floor <= total - wrong
}

spec fn is_floor_around(floor: Int, pivot: Point, votes: [Vote]) -> Bool {
  every heading: AnyHeading {
    if heading.is_upward() { is_floor(floor, wrong_at(pivot, heading, votes), votes.size) }
  }
}

// Turning around one pivot

spec fn heading_of(passing: Passing) -> AnyHeading {
  AnyHeading { x: passing.heading.x, y: passing.heading.y }
}

spec fn precedes(first: AnyHeading, second: AnyHeading) -> Bool {
  first.x * second.y - first.y * second.x > 0
}

proof fn angles_are_ordered(passings: [Passing]) {
  require every passing in passings { heading_of(passing).is_upward() }
  claim is_strict_weak_order(passings, (first, second) => is_sooner(first, second))
}

spec fn added(passings: [Passing]) -> Int { passings.sum(passing => passing.wrong) }

spec fn added_by(passing: Passing, heading: AnyHeading) -> Int {
  if precedes(heading_of(passing), heading) { passing.wrong } else { 0 }
}

spec fn added_before(passings: [Passing], heading: AnyHeading) -> Int {
  passings.sum(passing => added_by(passing, heading))
}

proof fn one_passing(pivot: Point, heading: AnyHeading, vote: Vote) {
  require heading.is_upward()
  claim Int(holds(pivot, heading, vote.at) != (vote.side == :first))
    == Int(holds(pivot, AnyHeading { x: 1, y: 0 }, vote.at) != (vote.side == :first))
      + added_by(passing_of(pivot, vote), heading)
}

proof fn passings_give_the_count(pivot: Point, heading: AnyHeading, votes: [Vote]) {
  require heading.is_upward()
  claim wrong_at(pivot, heading, votes)
    == wrong_at(pivot, AnyHeading { x: 1, y: 0 }, votes)
      + added_before(votes.map(vote => passing_of(pivot, vote)), heading)

  if votes.last() is some(last) {
    passings_give_the_count(pivot, heading, votes[..votes.size - 1])
    one_passing(pivot, heading, last)
  }
}

// Whether a line can have passed just the first `count` of the passings.
spec fn is_gap(passings: [Passing], count: Int) -> Bool {
  count <= 0 or count >= passings.size or is_sooner(passings[count - 1], passings[count])
}

spec fn passed(passings: [Passing], heading: AnyHeading) -> Int {
  passings.find_where(passing => not precedes(heading_of(passing), heading)) else passings.size
}

proof fn heading_falls_in_a_gap(passings: [Passing], heading: AnyHeading) {
  require heading.is_upward(), every passing in passings { heading_of(passing).is_upward() }
  require passings.sorted((first, second) => is_sooner(first, second))
  claim 0 <= passed(passings, heading) <= passings.size
  claim is_gap(passings, passed(passings, heading))
  claim added_before(passings, heading) == added(passings[..passed(passings, heading)])

  spec k = passed(passings, heading)
  prove every i in k..passings.size { not precedes(heading_of(passings[i]), heading) }
  prove added_before(passings[..k], heading) == added(passings[..k])
}

// The counts at a gap are those of the cut that points at the next passing, or west after the last.
proof fn gap_gives_the_count(pivot: Point, votes: [Vote], passings: [Passing], count: Int) {
  require is_permutation(passings, votes.map(vote => passing_of(pivot, vote)))
  require every passing in passings { heading_of(passing).is_upward() }
  require passings.sorted((first, second) => is_sooner(first, second))
  require 0 < count <= passings.size, is_gap(passings, count)

  spec heading = if count == passings.size {
    AnyHeading { x: -1, y: 0 }
  } else {
    heading_of(passings[count])
  }

  claim wrong_at(pivot, heading, votes)
    == wrong_at(pivot, AnyHeading { x: 1, y: 0 }, votes) + added(passings[..count])

  if count == passings.size {
    half_turn_passes_all(pivot, votes)
  } else {
    passings_give_the_count(pivot, heading, votes)
    heading_falls_in_a_gap(passings, heading)
    prove every i in 0..count { precedes(heading_of(passings[i]), heading) }
  }
}

proof fn half_turn_passes_all(pivot: Point, votes: [Vote]) {
  claim wrong_at(pivot, AnyHeading { x: -1, y: 0 }, votes)
    == wrong_at(pivot, AnyHeading { x: 1, y: 0 }, votes)
      + added(votes.map(vote => passing_of(pivot, vote)))

  if votes.size > 0 { half_turn_passes_all(pivot, votes[..votes.size - 1]) }
}

proof fn division_is_counted_right(division: Division, wrong: Int, votes: [Vote]) {
  spec heading = AnyHeading { x: division.cut.heading.x, y: division.cut.heading.y }

  require wrong == wrong_at(division.cut.pivot, heading, votes)
  require division.exceptions == if division.held == :first { wrong } else { votes.size - wrong }

  claim division.is_counted_right(votes)

  prove every vote in votes {
    division.cut.holds(vote.at) == holds(division.cut.pivot, heading, vote.at)
  }
}

// Sliding a line until it meets a village

spec fn height(line: AnyLine, point: Point) -> Int { line.a * point.x + line.b * point.y }

spec fn along(line: AnyLine, point: Point) -> Int { line.b * point.x - line.a * point.y }

// The village above the line that it would meet first, and of several the one that's farthest back.
spec fn nearest_above(line: AnyLine, votes: [Vote]) -> Int? {
  claim if result is none {
    every vote in votes { height(line, vote.at) <= line.c }
  }

  claim if result is some(i) {
    0 <= i < votes.size and height(line, votes[i].at) > line.c and every vote in votes {
      if height(line, vote.at) > line.c { is_no_farther(line, votes[i].at, vote.at) }
    }
  }

  last = votes.last() else return none
  earlier = nearest_above(line, votes[..votes.size - 1])
  if height(line, last.at) <= line.c { return earlier }
  if earlier is some(i) and is_no_farther(line, votes[i].at, last.at) { return earlier }
  votes.size - 1
}

spec fn is_no_farther(line: AnyLine, first: Point, second: Point) -> Bool {
  height(line, first) < height(line, second)
    or (height(line, first) == height(line, second) and along(line, first) <= along(line, second))
}

proof fn slides_to_a_pivot(floor: Int, votes: [Vote], line: AnyLine) {
  require every i in 0..votes.size { is_floor_around(floor, votes[i].at, votes) }
  require AnyHeading { x: line.b, y: -line.a }.is_upward()
  require nearest_above(line, votes) is not none
  claim is_floor(floor, exceptions_to(line, votes), votes.size)

  if nearest_above(line, votes) is some(i) {
    spec heading = AnyHeading { x: line.b, y: -line.a }
    prove every vote in votes {
      holds(votes[i].at, heading, vote.at) == (height(line, vote.at) > line.c)
    }

    prove exceptions_to(line, votes) == wrong_at(votes[i].at, heading, votes)
  }
}

// Some line that does meet a village has them all on one side, too.
proof fn one_side_is_covered(floor: Int, votes: [Vote]) {
  require votes.size > 0
  require every i in 0..votes.size { is_floor_around(floor, votes[i].at, votes) }
  claim is_floor(floor, votes.count(vote => vote.side != :first), votes.size)

  spec south = AnyLine { a: 0, b: 1, c: -geometry.max_coordinate - 1 }
  slides_to_a_pivot(floor, votes, south)
}

spec fn opposite(line: AnyLine) -> AnyLine { AnyLine { a: -line.a, b: -line.b, c: -line.c - 1 } }

proof fn opposite_swaps_sides(line: AnyLine, votes: [Vote]) {
  claim exceptions_to(opposite(line), votes) == votes.size - exceptions_to(line, votes)
}

proof fn pivots_cover_every_line(floor: Int, votes: [Vote], line: AnyLine) {
  require votes.size > 0
  require every i in 0..votes.size { is_floor_around(floor, votes[i].at, votes) }
  claim floor <= exceptions_to(line, votes)

  one_side_is_covered(floor, votes)
  opposite_swaps_sides(line, votes)
  if every vote in votes { height(line, vote.at) > line.c } {
    // A line with all the villages above it is wrong about just the second side's.
    prove exceptions_to(line, votes) == votes.count(vote => vote.side != :first)
  } else if every vote in votes { height(line, vote.at) <= line.c } {
    // If they're all below it, they're all above its opposite.
    prove exceptions_to(opposite(line), votes) == votes.count(vote => vote.side != :first)
  } else if AnyHeading { x: line.b, y: -line.a }.is_upward() {
    slides_to_a_pivot(floor, votes, line)
  } else {
    slides_to_a_pivot(floor, votes, opposite(line))
  }
}
