// Groups the boundaries that split the villages nearly alike.
part proofs/grouping

import parallel
import ./likeness {
  Likeness, Strength, alike_lines_part_villages, are_alike, counted_for_both, likeness_is_mutual,
  strength, strength_of,
}
import ./packed { Packed, Split }

pub type Percent = Int where 1 <= it <= 100

// The members are indexes of splits, in order. `weakest` has the lowest figures of any two of them.
pub data Group { members: List<Int>, weakest: Likeness }

// What a split is called. Names are ordered field by field, comparing code points. The words on
// each side come last, for labels that are the same because a word is spelled like a label.
pub data Name { thing: Text, labels: List<Text>, sides: List<List<Text>> }

Name is Ordered

// Returns the groups of two or more, in the order of their first members. Each split has a name of
// its own, which settles ties, so the order of the splits doesn't change who's grouped.
pub fn groups_of(splits: [Split], names: [Name], threshold: Percent) -> List<Group> {
  require names.size == splits.size
  proved require every split in splits { split.size == splits[0].size }
  claim are_complete(result, splits, threshold)
  claim favor_strong_pairs(result, splits, threshold)
  claim every group in result {
    group.has_right_figures(splits) and threshold <= group.weakest.percent <= 100
  }

  claim every group in result { group.is_alike_within(splits, threshold) }
  claim are_disjoint(result)

  // A line that leaves every village that counts on one side is like no other.
  claim every group in result {
    every member in group.members { splits[member].has(:first) and splits[member].has(:second) }
  }

  packed = splits.map(split => Packed.of(split))
  leaders = join_alike(packed, names, threshold)
  var groups = List<Group>()
  for leader in 0..leaders.size {
    invariant every group in groups {
      every a in group.members { 0 <= a < leaders.size and leaders[a] < leader }
    }

    invariant every group in groups { is_led(group, leaders) }

    invariant every a in 0..leaders.size {
      every b in 0..leaders.size {
        if leaders[a] == leaders[b] and leaders[a] < leader { are_together(groups, a, b) }
      }
    }

    members = led_by(leaders, leader)
    if members.size >= 2 {
      group = Group { weakest: weakest(packed, members), members }
      proof lowest_figures_are_right(group, splits, packed, threshold)
      groups.push(group)
    }
  }

  proof settled_groups_are_complete(groups, splits, leaders, packed, threshold)
  proof partners_hold(groups, splits, leaders, packed, threshold)
  prove every group in groups {
    every member in group.members { splits[member].has(:first) and splits[member].has(:second) }
  } by {
    spec other = if member == group.members[0] { group.members[1] } else { group.members[0] }
    alike_lines_part_villages(splits[member], splits[other], group.weakest.percent)
  }

  groups
}

// Returns the first member of each split's group. Two groups are joined only if all their members
// are alike, or a fan of lines would link the first to a last one that's nothing like it.
fn join_alike(packed: [Packed], names: [Name], threshold: Percent) -> List<Int> {
  proved require are_comparable(packed)
  claim result.size == packed.size and is_close_knit(result, packed, threshold)
  claim every leader in result { 0 <= leader < result.size }
  claim every b in 0..result.size {
    every a in 0..b { is_settled(result, packed, threshold, a, b) }
  }

  claim every b in 0..result.size {
    every a in 0..b {
      if are_close(packed, a, b, threshold) { is_matched(result, packed, a, b) }
    }
  }

  var leaders = List.filled_by(packed.size, index => index)

  // Groups only grow, so two that can't be joined needn't be tried again.
  var refused = Set<(Int, Int)>()
  pairs = strongest_pairs_first(packed, names, threshold)
  for done, pair in pairs {
    invariant leaders.size == packed.size and is_close_knit(leaders, packed, threshold)
    invariant every leader in leaders { 0 <= leader < leaders.size and leaders[leader] == leader }
    invariant every (a, b) in refused { is_settled(leaders, packed, threshold, a, b) }
    invariant every tried in pairs[..done] {
      is_settled(leaders, packed, threshold, tried.one, tried.other)
    }

    invariant are_partnered(leaders, packed, pairs, done)

    kept = min(leaders[pair.one], leaders[pair.other])
    dropped = max(leaders[pair.one], leaders[pair.other])
    if kept == dropped or refused.has((kept, dropped)) {
      proof passing_keeps_partners(leaders, packed, pairs, done, threshold)
      continue
    }

    if can_join(packed, led_by(leaders, kept), led_by(leaders, dropped), threshold) {
      spec earlier = leaders
      leaders = leaders.map(leader => if leader == dropped { kept } else { leader })
      proof joining_keeps_partners(earlier, leaders, packed, pairs, done, threshold)
      prove every tried in pairs[..done] {
        is_settled(leaders, packed, threshold, tried.one, tried.other)
      }
    } else {
      proof passing_keeps_partners(leaders, packed, pairs, done, threshold)
      refused.add((kept, dropped))
    }
  }

  leaders
}

fn can_join(packed: [Packed], members: [Int], joining: [Int], threshold: Percent) -> Bool {
  proved require are_comparable(packed)
  proved require (every a in members { 0 <= a < packed.size })
    and every b in joining { 0 <= b < packed.size }
  claim result == every a in members {
    every b in joining { are_close(packed, a, b, threshold) }
  }

  members.all(
    a => joining.all(b => Likeness.of(packed[min(a, b)], packed[max(a, b)]).percent >= threshold)
  )
}

spec fn is_close_knit(leaders: [Int], packed: [Packed], threshold: Int) -> Bool {
  every b in 0..leaders.size {
    every a in 0..b {
      if leaders[a] == leaders[b] { are_close(packed, a, b, threshold) }
    }
  }
}

// Two splits that are alike, by their indexes.
data Pair { one: Int, other: Int, strength: Strength }

// Of equally strong pairs, the one whose earlier name comes first wins, and then the one whose
// later name does.
fn strongest_pairs_first(packed: [Packed], names: [Name], threshold: Percent) -> List<Pair> {
  proved require are_comparable(packed)
  claim every pair in result { 0 <= pair.one < pair.other < packed.size }
  claim are_strongest_first(result, packed, threshold)
  claim every b in 0..packed.size {
    every a in 0..b {
      if are_close(packed, a, b, threshold) { has_pair(result, a, b) }
    }
  }

  rows = parallel.filled_by(packed.size, one => pairs_with_later(packed, one, threshold))
  var pairs = List<Pair>()
  for done, row in rows {
    invariant every a in 0..done {
      every b in a + 1..packed.size {
        if are_close(packed, a, b, threshold) { has_pair(pairs, a, b) }
      }
    }

    pairs.extend(row)
  }

  // Sorts are stable, so the second leaves its ties as the first put them.
  ranks = ranks_of(names)
  pairs.sort_by_int(pair => pair.place_by(ranks))
  pairs.sort_by_int(pair => -pair.strength)
  pairs
}

// How many names come before each.
fn ranks_of(names: [Name]) -> List<Int> {
  sorted = names.sorted()
  names.map(name => sorted.partition_point(each => each < name))
}

fn Pair.place_by(self, ranks: [Int]) -> Int {
  min(ranks[@one], ranks[@other]) * ranks.size + max(ranks[@one], ranks[@other])
}

fn pairs_with_later(packed: [Packed], one: Int, threshold: Percent) -> List<Pair> {
  proved require are_comparable(packed), 0 <= one < packed.size
  claim every pair in result { pair.one == one and pair.is_from(packed, threshold) }
  claim every b in one + 1..packed.size {
    if are_close(packed, one, b, threshold) { has_pair(result, one, b) }
  }

  var pairs = List<Pair>()
  for other in one + 1..packed.size {
    if Likeness.of(packed[one], packed[other]).percent >= threshold {
      pairs.push(Pair { one, other, strength: strength(packed[one], packed[other]) })
    }
  }

  pairs
}

fn led_by(leaders: [Int], leader: Int) -> List<Int> {
  claim every member in result { 0 <= member < leaders.size and leaders[member] == leader }
  claim every index, each in leaders {
    if each == leader { result.has(index) }
  }

  claim every j in 0..result.size {
    every i in 0..j { result[i] < result[j] }
  }

  var members = List<Int>()
  for index, each in leaders {
    if each == leader { members.push(index) }
  }

  members
}

fn weakest(packed: [Packed], members: [Int]) -> Likeness {
  proved require are_comparable(packed), members.size >= 2
  proved require every j, member in members {
    0 <= member < packed.size and every i in 0..j { members[i] < member }
  }

  claim is_reached(result, packed, members)
  claim every j in 0..members.size {
    every i in 0..j { is_floor_for(result, packed, members[i], members[j]) }
  }

  var lowest = Likeness.of(packed[members[0]], packed[members[1]])
  for at, other in members {
    invariant is_reached(lowest, packed, members)
    invariant every j in 0..at {
      every i in 0..j { is_floor_for(lowest, packed, members[i], members[j]) }
    }

    for done, one in members[..at] {
      invariant is_reached(lowest, packed, members)
      invariant every j in 0..at {
        every i in 0..j { is_floor_for(lowest, packed, members[i], members[j]) }
      }

      invariant every i in 0..done { is_floor_for(lowest, packed, members[i], other) }

      found = Likeness.of(packed[one], packed[other])
      lowest.percent = min(lowest.percent, found.percent)
      lowest.compared = min(lowest.compared, found.compared)
    }
  }

  lowest
}

// The terms in which groups_of makes its claims

// The members are two or more different splits, in order.
pub spec fn Group.is_drawn_from(self, splits: [Split]) -> Bool {
  @members.size >= 2 and every j, member in @members {
    0 <= member < splits.size and every i in 0..j { @members[i] < member }
  }
}

pub spec fn Group.is_alike_within(self, splits: [Split], threshold: Int) -> Bool {
  @is_drawn_from(splits) and every a in @members {
    every b in @members { a >= b or are_alike(splits[a], splits[b], threshold) }
  }
}

// Every pair reaches both figures, and neither figure could be any higher.
pub spec fn Group.has_right_figures(self, splits: [Split]) -> Bool {
  @is_drawn_from(splits)
    and (every a in @members {
      every b in @members {
        a == b
          or (are_alike(splits[a], splits[b], @weakest.percent)
            and counted_for_both(splits[a], splits[b]) >= @weakest.compared)
      }
    })
    and (@weakest.percent == 100 or any a in @members {
      any b in @members {
        a != b and not are_alike(splits[a], splits[b], @weakest.percent + 1)
      }
    })
    and any a in @members {
      any b in @members {
        a != b and counted_for_both(splits[a], splits[b]) == @weakest.compared
      }
    }
}

// No split is in two groups.
pub spec fn are_disjoint(groups: [Group]) -> Bool {
  every i in 0..groups.size {
    every j in 0..i {
      every member in groups[i].members { not groups[j].members.has(member) }
    }
  }
}

spec fn are_together(groups: [Group], a: Int, b: Int) -> Bool {
  a == b or any group in groups { group.members.has(a) and group.members.has(b) }
}

// Two splits are only apart if one of them, or a member of its group, isn't like the other or a
// member of the other's. So no two groups could be joined, and no split that's left over added.
pub spec fn are_complete(groups: [Group], splits: [Split], threshold: Int) -> Bool {
  every other in 0..splits.size {
    every one in 0..other {
      are_together(groups, one, other) or any a in 0..splits.size {
        any b in 0..splits.size {
          are_together(groups, one, a)
            and are_together(groups, other, b)
            and not are_alike(splits[a], splits[b], threshold)
        }
      }
    }
  }
}

// Whether a split is grouped with another, as a pair that has a strength of `floor` or more.
spec fn is_held(groups: [Group], splits: [Split], one: Int, floor: Int) -> Bool {
  0 <= one < splits.size and any other in 0..splits.size {
    other != one
      and are_together(groups, one, other)
      and strength_of(splits[min(one, other)], splits[max(one, other)]) >= floor
  }
}

// Two splits that are alike are either together, or one of them has a partner in its group that
// makes as strong a pair.
pub spec fn favor_strong_pairs(groups: [Group], splits: [Split], threshold: Int) -> Bool {
  every b in 0..splits.size {
    every a in 0..b {
      floor = strength_of(splits[a], splits[b])
      not are_alike(splits[a], splits[b], threshold)
        or is_held(groups, splits, a, floor)
        or is_held(groups, splits, b, floor)
    }
  }
}
