// Groups the boundaries that split the villages nearly alike.
import parallel
import ./sweep { Side }

pub type Percent = Int where 1 <= it <= 100

// The side of a line that each village is on, or none for a village that gave no answer.
pub type Split = List<Side?>

// `percent` is rounded down. `compared` counts the villages that answered both questions.
pub data Likeness { percent: Int, compared: Int }

// Of the villages that either line puts on a side, the share that both put there. It's taken for
// the side where it's lower, so two lines that cut off different corners aren't alike. Which word
// happens to be first doesn't matter.
pub fn likeness(one: [Side?], other: [Side?]) -> Likeness {
  require one.size == other.size

  both_first = count_on(one, :first, other, :first)
  both_second = count_on(one, :second, other, :second)
  only_one = count_on(one, :first, other, :second)
  only_other = count_on(one, :second, other, :first)
  straight = share(min(both_first, both_second), only_one + only_other)
  crosswise = share(min(only_one, only_other), both_first + both_second)
  Likeness {
    percent: max(straight, crosswise),
    compared: both_first + both_second + only_one + only_other,
  }
}

fn count_on(one: [Side?], side: Side, other: [Side?], other_side: Side) -> Size {
  require one.size == other.size

  var count: Size = 0
  for index in 0..one.size {
    if one[index] == side and other[index] == other_side { count += 1 }
  }

  count
}

fn share(agreed: Int, disputed: Int) -> Int {
  if agreed == 0 { 0 } else { 100 * agreed / (agreed + disputed) }
}

// The members are indexes of splits, in order. `weakest` has the lowest figures of any two of them.
pub data Group { members: List<Int>, weakest: Likeness }

// Returns the groups of two or more, in the order of their first members.
pub fn groups_of(splits: [Split], threshold: Percent) -> List<Group> {
  likenesses = parallel.map(splits, one => splits.map(other => likeness(one, other)))
  leaders = join_alike(likenesses, threshold)
  var groups = List<Group>()
  for leader in 0..leaders.size {
    members = led_by(leaders, leader)
    if members.size >= 2 {
      groups.push(Group { members, weakest: weakest(likenesses, members) })
    }
  }

  groups
}

// Returns the first member of each split's group. Two groups are joined only if all their members
// are alike, or a fan of lines would link the first to a last one that's nothing like it.
fn join_alike(likenesses: [List<Likeness>], threshold: Percent) -> List<Int> {
  var leaders = List.filled_by(likenesses.size, index => index)
  for (one, other) in closest_pairs_first(likenesses, threshold) {
    kept = min(leaders[one], leaders[other])
    dropped = max(leaders[one], leaders[other])
    if kept == dropped { continue }

    joining = led_by(leaders, dropped)
    if led_by(leaders, kept).all(a => joining.all(b => likenesses[a][b].percent >= threshold)) {
      leaders = leaders.map(leader => if leader == dropped { kept } else { leader })
    }
  }

  leaders
}

fn closest_pairs_first(likenesses: [List<Likeness>], threshold: Percent) -> List<(Int, Int)> {
  var pairs = List<(Int, Int)>()
  for one in 0..likenesses.size {
    for other in one + 1..likenesses.size {
      if likenesses[one][other].percent >= threshold { pairs.push((one, other)) }
    }
  }

  pairs.sort_by_int(((one, other)) => -likenesses[one][other].percent)
  pairs
}

fn led_by(leaders: [Int], leader: Int) -> List<Int> {
  var members = List<Int>()
  for index, each in leaders {
    if each == leader { members.push(index) }
  }

  members
}

fn weakest(likenesses: [List<Likeness>], members: [Int]) -> Likeness {
  var lowest = likenesses[members[0]][members[1]]
  for at, one in members {
    for other in members[..at] {
      lowest.percent = min(lowest.percent, likenesses[one][other].percent)
      lowest.compared = min(lowest.compared, likenesses[one][other].compared)
    }
  }

  lowest
}
