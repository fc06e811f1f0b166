// Finds the straight division with the fewest exceptions, by turning a line around each village.
//
// Any line can be slid until it meets a village, without changing who's on which side. So it's
// enough to take each village as a pivot, and to turn a line through it by half a circle. A village
// changes sides only as the line passes over it, so one sort by angle gives every count.
part proofs/sweep

import parallel
import ./geometry { AnyLine, Point, Vector, cross, dot }

// One of a boundary's two sides, each of which has one or more words. A village counts for the side
// that its words are on, and a line puts it on the side where it lies.
pub type Side = first | second

// A village that counts, and the side that it counts for.
pub data Vote { at: Point, side: Side }

// The first side is above the line. Villages on the line itself go to the second side, and the
// opposite line gives them to the first.
pub spec fn exceptions_to(line: AnyLine, votes: [Vote]) -> Int {
  votes.count(vote => (line.a * vote.at.x + line.b * vote.at.y > line.c) != (vote.side == :first))
}

// A directed line through a village. It holds the points on its left, and of those on the line
// itself, the pivot and the ones ahead. Tilting it by a hair would part the villages in just that
// way, which is how a row of villages is split exactly.
pub data Cut { pivot: Point, heading: Vector }

pub fn Cut.holds(self, point: Point) -> Bool {
  way = @pivot.to(point)
  leftward = cross(@heading, way)
  leftward > 0 or (leftward == 0 and dot(@heading, way) >= 0)
}

pub data Division {
  cut: Cut,
  held: Side,  // The side that the villages which the cut holds should count for.
  exceptions: Int,
  smaller_side: Int,  // How many villages are on the side that has fewer.
}

pub fn Division.side_of(self, point: Point) -> Side {
  if @cut.holds(point) == (@held == :first) { :first } else { :second }
}

pub spec fn Division.is_counted_right(self, votes: [Vote]) -> Bool {
  @exceptions == votes.count(vote => @side_of(vote.at) != vote.side)
}

// Of equally good divisions, the more even one is the better.
fn Division.beats(self, other: Division) -> Bool {
  @exceptions < other.exceptions
    or (@exceptions == other.exceptions and @smaller_side > other.smaller_side)
}

// A tie goes to the pivot that's earlier in `votes`.
pub fn best_division(votes: [Vote]) -> Division {
  require not votes.is_empty()
  claim result.is_counted_right(votes)
  claim every line: AnyLine { result.exceptions <= exceptions_to(line, votes) }

  divisions = parallel.map(votes, vote => best_around(vote.at, votes))
  var best = divisions[0]
  for division in divisions {
    if division.beats(best) { best = division }
  }

  // No cut through any village does better, and every line parts the villages as some cut does.
  prove every i in 0..votes.size { is_floor_around(divisions[i].exceptions, votes[i].at, votes) }
  prove every line: AnyLine { best.exceptions <= exceptions_to(line, votes) } by {
    pivots_cover_every_line(best.exceptions, votes, line)
  }

  best
}

const east = Vector { x: 1, y: 0 }
const west = Vector { x: -1, y: 0 }

// Whether a vector is in the half circle that begins at east and stops short of west.
fn is_upward(vector: Vector) -> Bool { vector.y > 0 or (vector.y == 0 and vector.x > 0) }

// The heading at which the turning line passes over a village, and what that adds to the counts.
data Passing { heading: Vector, held: Change, wrong: Change }
type Change = Int where -1 <= it <= 1

fn passing_of(pivot: Point, vote: Vote) -> Passing {
  // A village at the pivot's own position never changes sides.
  if vote.at == pivot { return Passing { heading: east, held: 0, wrong: 0 } }

  way = pivot.to(vote.at)
  is_first = vote.side == :first
  if is_upward(way) {
    Passing { heading: way, held: -1, wrong: if is_first { 1 } else { -1 } }
  } else {
    Passing { heading: way.reversed(), held: 1, wrong: if is_first { -1 } else { 1 } }
  }
}

fn is_sooner(first: Passing, second: Passing) -> Bool { cross(first.heading, second.heading) > 0 }

// Turns a line through `pivot` from east to west.
fn best_around(pivot: Point, votes: [Vote]) -> Division {
  claim result.is_counted_right(votes)
  claim is_floor_around(result.exceptions, pivot, votes)

  var passings = votes.map(vote => passing_of(pivot, vote))
  spec unsorted = passings
  proof angles_are_ordered(passings)
  passings.sort_with((first, second) => is_sooner(first, second))

  // `wrong` counts the exceptions if the first side is the one that's held.
  start = Cut { pivot, heading: east }
  var held: Int = votes.count(vote => start.holds(vote.at))
  var wrong: Int = votes.count(vote => start.holds(vote.at) != (vote.side == :first))
  var best = division_by(start, held, wrong, votes.size)
  spec at_start = wrong
  proof division_is_counted_right(best, wrong, votes)
  for at, passing in passings {
    invariant wrong == at_start + added(passings[..at])
    invariant every k in 0..at + 1 {
      if is_gap(passings, k) {
        is_floor(best.exceptions, at_start + added(passings[..k]), votes.size)
      }
    }

    held += passing.held
    wrong += passing.wrong

    // Villages in a row with the pivot are passed together, so no line has the counts in between.
    is_last = at + 1 == passings.size
    if is_last or is_sooner(passing, passings[at + 1]) {
      heading = if is_last { west } else { passings[at + 1].heading }
      division = division_by(Cut { pivot, heading }, held, wrong, votes.size)
      proof gap_gives_the_count(pivot, votes, passings, at + 1)
      proof division_is_counted_right(division, wrong, votes)
      if division.beats(best) { best = division }
    }
  }

  prove every heading: AnyHeading {
    if heading.is_upward() {
      is_floor(best.exceptions, wrong_at(pivot, heading, votes), votes.size)
    }
  } by {
    passings_give_the_count(pivot, heading, votes)
    permutation_sum(passings, unsorted, passing => added_by(passing, heading))
    heading_falls_in_a_gap(passings, heading)
  }

  best
}

// Has a cut hold whichever side leaves fewer exceptions.
fn division_by(cut: Cut, held: Int, wrong: Int, total: Int) -> Division {
  Division {
    cut,
    held: if wrong <= total - wrong { :first } else { :second },
    exceptions: min(wrong, total - wrong),
    smaller_side: min(held, total - held),
  }
}
