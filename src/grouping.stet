// Groups the boundaries that split the villages nearly alike.
part proofs/grouping

import parallel
import ./packed { Packed, Split, on_both, side_at }
import ./sweep { Side }

pub type Percent = Int where 1 <= it <= 100

// `percent` is rounded down. `compared` is the number of villages that count for both boundaries.
pub data Likeness { percent: Int, compared: Int }

// Only villages that count for both boundaries are compared.
spec fn on_either(one: [Side?], side: Side, other: [Side?], other_side: Side) -> Int {
  range_list(0, one.size).count(
    i => side_at(one, i) is some(a)
      and side_at(other, i) is some(b)
      and (a == side or b == other_side)
  )
}

// Whether two sides have a village in common, and `percent` of those on either are on both.
spec fn sides_match(
  one: [Side?],
  side: Side,
  other: [Side?],
  other_side: Side,
  percent: Int,
) -> Bool {
  common = on_both(one, side, other, other_side)
  common > 0 and 100 * common >= percent * on_either(one, side, other, other_side)
}

spec fn are_alike(one: [Side?], other: [Side?], percent: Int) -> Bool {
  (sides_match(one, :first, other, :first, percent)
      and sides_match(one, :second, other, :second, percent))
    or (sides_match(one, :first, other, :second, percent)
      and sides_match(one, :second, other, :first, percent))
}

// The percent of a side that's shared, as if the lines disagreed on one more village.
spec fn side_strength(one: [Side?], side: Side, other: [Side?], other_side: Side) -> Int {
  100 * on_both(one, side, other, other_side) / (on_either(one, side, other, other_side) + 1)
}

spec fn strength_of(one: [Side?], other: [Side?]) -> Int {
  opaque
  max(
    min(side_strength(one, :first, other, :first), side_strength(one, :second, other, :second)),
    min(side_strength(one, :first, other, :second), side_strength(one, :second, other, :first)),
  )
}

spec fn counted_for_both(one: [Side?], other: [Side?]) -> Int {
  range_list(0, one.size).count(i => side_at(one, i) is not none and side_at(other, i) is not none)
}

// Of the villages that either line puts on a side, the share that both put there. It's taken for
// the side where it's lower, so two lines that cut off different corners aren't alike. Which side
// happens to be first doesn't matter.
pub fn likeness(one: Packed, other: Packed) -> Likeness {
  require one.split.size == other.split.size
  claim every percent in 1..=100 {
    (result.percent >= percent) == are_alike(one.split, other.split, percent)
  }

  claim 0 <= result.percent <= 100 and result.compared == counted_for_both(one.split, other.split)

  tally = Tally.of(one, other)
  proof either_adds_up(one.split, other.split)
  Likeness { percent: tally.percent(doubted: 0), compared: tally.total() }
}

type Strength = Int where 0 <= it < 100

// The percent alike, as if the lines disagreed on one more village. That costs a pair little if
// many villages were compared, and a lot if few were.
fn strength(one: Packed, other: Packed) -> Strength {
  require one.split.size == other.split.size
  claim result == strength_of(one.split, other.split)

  tally = Tally.of(one, other)
  proof either_adds_up(one.split, other.split)
  spec straight = tally.both_first + tally.both_second
  spec crosswise = tally.only_one + tally.only_other
  proof lower_side_counts(tally.both_first, tally.both_second, crosswise + 1)
  proof lower_side_counts(tally.only_one, tally.only_other, straight + 1)
  tally.percent(doubted: 1)
}

// The villages that count for both boundaries, by which of the two lines put them on the first
// side.
data Tally { both_first: Int, both_second: Int, only_one: Int, only_other: Int }

fn Tally.of(one: Packed, other: Packed) -> Tally {
  Tally {
    both_first: one.count_on(:first, other, :first),
    both_second: one.count_on(:second, other, :second),
    only_one: one.count_on(:first, other, :second),
    only_other: one.count_on(:second, other, :first),
  }
}

fn Tally.total(self) -> Int { @both_first + @both_second + @only_one + @only_other }

// `doubted` is how many more villages the lines are taken to disagree on.
fn Tally.percent(self, doubted: Size) -> Int {
  straight = share(min(@both_first, @both_second), @only_one + @only_other + doubted)
  crosswise = share(min(@only_one, @only_other), @both_first + @both_second + doubted)
  max(straight, crosswise)
}

fn share(agreed: Int, disputed: Int) -> Int {
  require agreed >= 0, disputed >= 0
  claim 0 <= result <= 100
  claim every percent in 1..=100 {
    (result >= percent) == (agreed > 0 and 100 * agreed >= percent * (agreed + disputed))
  }

  if agreed == 0 { 0 } else { 100 * agreed / (agreed + disputed) }
}

// The members are indexes of splits, in order. `weakest` has the lowest figures of any two of them.
pub data Group { members: List<Int>, weakest: Likeness }

// The members are two or more different splits, in order.
pub spec fn Group.is_drawn_from(self, splits: [Split]) -> Bool {
  @members.size >= 2 and every j, member in @members {
    0 <= member < splits.size and every i in 0..j { @members[i] < member }
  }
}

pub spec fn Group.is_alike_within(self, splits: [Split], threshold: Int) -> Bool {
  @is_drawn_from(splits) and every a in @members {
    every b in @members { a >= b or are_alike(splits[a], splits[b], threshold) }
  }
}

// Every pair reaches both figures, and neither figure could be any higher.
pub spec fn Group.has_right_figures(self, splits: [Split]) -> Bool {
  @is_drawn_from(splits)
    and (every a in @members {
      every b in @members {
        a == b
          or (are_alike(splits[a], splits[b], @weakest.percent)
            and counted_for_both(splits[a], splits[b]) >= @weakest.compared)
      }
    })
    and (@weakest.percent == 100 or any a in @members {
      any b in @members {
        a != b and not are_alike(splits[a], splits[b], @weakest.percent + 1)
      }
    })
    and any a in @members {
      any b in @members {
        a != b and counted_for_both(splits[a], splits[b]) == @weakest.compared
      }
    }
}

// No split is in two groups.
pub spec fn are_disjoint(groups: [Group]) -> Bool {
  every i in 0..groups.size {
    every j in 0..i {
      every member in groups[i].members { not groups[j].members.has(member) }
    }
  }
}

spec fn are_together(groups: [Group], a: Int, b: Int) -> Bool {
  a == b or any group in groups { group.members.has(a) and group.members.has(b) }
}

// Two splits are only apart if one of them, or a member of its group, isn't like the other or a
// member of the other's. So no two groups could be joined, and no split that's left over added.
pub spec fn are_complete(groups: [Group], splits: [Split], threshold: Int) -> Bool {
  every other in 0..splits.size {
    every one in 0..other {
      are_together(groups, one, other) or any a in 0..splits.size {
        any b in 0..splits.size {
          are_together(groups, one, a)
            and are_together(groups, other, b)
            and not are_alike(splits[a], splits[b], threshold)
        }
      }
    }
  }
}

// Whether a split is grouped with another, as a pair that has a strength of `floor` or more.
spec fn is_held(groups: [Group], splits: [Split], one: Int, floor: Int) -> Bool {
  0 <= one < splits.size and any other in 0..splits.size {
    other != one
      and are_together(groups, one, other)
      and strength_of(splits[min(one, other)], splits[max(one, other)]) >= floor
  }
}

// Two splits that are alike are either together, or one of them has a partner in its group that
// makes as strong a pair.
pub spec fn favor_strong_pairs(groups: [Group], splits: [Split], threshold: Int) -> Bool {
  every b in 0..splits.size {
    every a in 0..b {
      floor = strength_of(splits[a], splits[b])
      not are_alike(splits[a], splits[b], threshold)
        or is_held(groups, splits, a, floor)
        or is_held(groups, splits, b, floor)
    }
  }
}

// What a split is called. Names are ordered field by field, comparing code points. The words on
// each side come last, for labels that are the same because a word is spelled like a label.
pub data Name { thing: Text, labels: List<Text>, sides: List<List<Text>> }

Name is Ordered

// Returns the groups of two or more, in the order of their first members. Each split has a name of
// its own, which settles ties, so the order of the splits doesn't change who's grouped.
pub fn groups_of(splits: [Split], names: [Name], threshold: Percent) -> List<Group> {
  require names.size == splits.size
  proved require every split in splits { split.size == splits[0].size }
  claim are_complete(result, splits, threshold)
  claim favor_strong_pairs(result, splits, threshold)
  claim every group in result {
    group.has_right_figures(splits) and threshold <= group.weakest.percent <= 100
  }

  claim every group in result { group.is_alike_within(splits, threshold) }
  claim are_disjoint(result)

  // A line that leaves every village that counts on one side is like no other.
  claim every group in result {
    every member in group.members { splits[member].has(:first) and splits[member].has(:second) }
  }

  lines = splits.map(split => Packed.of(split))
  leaders = join_alike(lines, names, threshold)
  var groups = List<Group>()
  for leader in 0..leaders.size {
    invariant every group in groups {
      every a in group.members { 0 <= a < leaders.size and leaders[a] < leader }
    }

    invariant every group in groups { is_led(group, leaders) }

    invariant every a in 0..leaders.size {
      every b in 0..leaders.size {
        if leaders[a] == leaders[b] and leaders[a] < leader { are_together(groups, a, b) }
      }
    }

    members = led_by(leaders, leader)
    if members.size >= 2 {
      group = Group { weakest: weakest(lines, members), members }
      proof lowest_figures_are_right(group, splits, lines, threshold)
      groups.push(group)
    }
  }

  proof settled_groups_are_complete(groups, splits, leaders, lines, threshold)
  proof partners_hold(groups, splits, leaders, lines, threshold)
  prove every group in groups {
    every member in group.members { splits[member].has(:first) and splits[member].has(:second) }
  } by {
    spec other = if member == group.members[0] { group.members[1] } else { group.members[0] }
    alike_lines_part_villages(splits[member], splits[other], group.weakest.percent)
  }

  groups
}

// Returns the first member of each split's group. Two groups are joined only if all their members
// are alike, or a fan of lines would link the first to a last one that's nothing like it.
fn join_alike(lines: [Packed], names: [Name], threshold: Percent) -> List<Int> {
  proved require are_comparable(lines)
  claim result.size == lines.size and is_close_knit(result, lines, threshold)
  claim every leader in result { 0 <= leader < result.size }
  claim every b in 0..result.size {
    every a in 0..b { is_settled(result, lines, threshold, a, b) }
  }

  claim every b in 0..result.size {
    every a in 0..b {
      if are_close(lines, a, b, threshold) { is_matched(result, lines, a, b) }
    }
  }

  var leaders = List.filled_by(lines.size, index => index)

  // Groups only grow, so two that can't be joined needn't be tried again.
  var refused = Set<(Int, Int)>()
  pairs = strongest_pairs_first(lines, names, threshold)
  for done, pair in pairs {
    invariant leaders.size == lines.size and is_close_knit(leaders, lines, threshold)
    invariant every leader in leaders { 0 <= leader < leaders.size and leaders[leader] == leader }
    invariant every (a, b) in refused { is_settled(leaders, lines, threshold, a, b) }
    invariant every tried in pairs[..done] {
      is_settled(leaders, lines, threshold, tried.one, tried.other)
    }

    invariant are_partnered(leaders, lines, pairs, done)

    kept = min(leaders[pair.one], leaders[pair.other])
    dropped = max(leaders[pair.one], leaders[pair.other])
    if kept == dropped or refused.has((kept, dropped)) {
      proof passing_keeps_partners(leaders, lines, pairs, done, threshold)
      continue
    }

    if can_join(lines, led_by(leaders, kept), led_by(leaders, dropped), threshold) {
      spec earlier = leaders
      leaders = leaders.map(leader => if leader == dropped { kept } else { leader })
      proof joining_keeps_partners(earlier, leaders, lines, pairs, done, threshold)
      prove every tried in pairs[..done] {
        is_settled(leaders, lines, threshold, tried.one, tried.other)
      }
    } else {
      proof passing_keeps_partners(leaders, lines, pairs, done, threshold)
      refused.add((kept, dropped))
    }
  }

  leaders
}

fn can_join(lines: [Packed], members: [Int], joining: [Int], threshold: Percent) -> Bool {
  proved require are_comparable(lines)
  proved require (every a in members { 0 <= a < lines.size })
    and every b in joining { 0 <= b < lines.size }
  claim result == every a in members {
    every b in joining { are_close(lines, a, b, threshold) }
  }

  members.all(
    a => joining.all(b => likeness(lines[min(a, b)], lines[max(a, b)]).percent >= threshold)
  )
}

spec fn is_close_knit(leaders: [Int], lines: [Packed], threshold: Int) -> Bool {
  every b in 0..leaders.size {
    every a in 0..b {
      if leaders[a] == leaders[b] { are_close(lines, a, b, threshold) }
    }
  }
}

// Two splits that are alike, by their indexes.
data Pair { one: Int, other: Int, strength: Strength }

// Of equally strong pairs, the one whose earlier name comes first wins, and then the one whose
// later name does.
fn strongest_pairs_first(lines: [Packed], names: [Name], threshold: Percent) -> List<Pair> {
  proved require are_comparable(lines)
  claim every pair in result { 0 <= pair.one < pair.other < lines.size }
  claim are_strongest_first(result, lines, threshold)
  claim every b in 0..lines.size {
    every a in 0..b {
      if are_close(lines, a, b, threshold) { has_pair(result, a, b) }
    }
  }

  rows = parallel.filled_by(lines.size, one => pairs_with_later(lines, one, threshold))
  var pairs = List<Pair>()
  for done, row in rows {
    invariant every a in 0..done {
      every b in a + 1..lines.size {
        if are_close(lines, a, b, threshold) { has_pair(pairs, a, b) }
      }
    }

    pairs.extend(row)
  }

  // Sorts are stable, so the second leaves its ties as the first put them.
  ranks = ranks_of(names)
  pairs.sort_by_int(pair => pair.place_by(ranks))
  pairs.sort_by_int(pair => -pair.strength)
  pairs
}

// How many names come before each.
fn ranks_of(names: [Name]) -> List<Int> {
  sorted = names.sorted()
  names.map(name => sorted.partition_point(each => each < name))
}

fn Pair.place_by(self, ranks: [Int]) -> Int {
  min(ranks[@one], ranks[@other]) * ranks.size + max(ranks[@one], ranks[@other])
}

fn pairs_with_later(lines: [Packed], one: Int, threshold: Percent) -> List<Pair> {
  proved require are_comparable(lines), 0 <= one < lines.size
  claim every pair in result { pair.one == one and pair.is_from(lines, threshold) }
  claim every b in one + 1..lines.size {
    if are_close(lines, one, b, threshold) { has_pair(result, one, b) }
  }

  var pairs = List<Pair>()
  for other in one + 1..lines.size {
    if likeness(lines[one], lines[other]).percent >= threshold {
      pairs.push(Pair { one, other, strength: strength(lines[one], lines[other]) })
    }
  }

  pairs
}

fn led_by(leaders: [Int], leader: Int) -> List<Int> {
  claim every member in result { 0 <= member < leaders.size and leaders[member] == leader }
  claim every index, each in leaders {
    if each == leader { result.has(index) }
  }

  claim every j in 0..result.size {
    every i in 0..j { result[i] < result[j] }
  }

  var members = List<Int>()
  for index, each in leaders {
    if each == leader { members.push(index) }
  }

  members
}

fn weakest(lines: [Packed], members: [Int]) -> Likeness {
  proved require are_comparable(lines), members.size >= 2
  proved require every j, member in members {
    0 <= member < lines.size and every i in 0..j { members[i] < member }
  }

  claim is_reached(result, lines, members)
  claim every j in 0..members.size {
    every i in 0..j { is_floor_for(result, lines, members[i], members[j]) }
  }

  var lowest = likeness(lines[members[0]], lines[members[1]])
  for at, other in members {
    invariant is_reached(lowest, lines, members)
    invariant every j in 0..at {
      every i in 0..j { is_floor_for(lowest, lines, members[i], members[j]) }
    }

    for done, one in members[..at] {
      invariant is_reached(lowest, lines, members)
      invariant every j in 0..at {
        every i in 0..j { is_floor_for(lowest, lines, members[i], members[j]) }
      }

      invariant every i in 0..done { is_floor_for(lowest, lines, members[i], other) }

      found = likeness(lines[one], lines[other])
      lowest.percent = min(lowest.percent, found.percent)
      lowest.compared = min(lowest.compared, found.compared)
    }
  }

  lowest
}
