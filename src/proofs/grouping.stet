// What stays true as groups are joined.
part of grouping

spec fn are_comparable(packed: [Packed]) -> Bool {
  every each in packed { each.split.size == packed[0].split.size }
}

spec fn are_packed_from(packed: [Packed], splits: [Split]) -> Bool {
  packed.size == splits.size and every index, each in packed { each.split == splits[index] }
}

spec fn are_close(packed: [Packed], a: Int, b: Int, percent: Int) -> Bool {
  opaque
  0 <= a < packed.size
    and 0 <= b < packed.size
    and are_alike(packed[min(a, b)].split, packed[max(a, b)].split, percent)
}

spec fn has_pair(pairs: [Pair], one: Int, other: Int) -> Bool {
  any pair in pairs { pair.one == one and pair.other == other }
}

// Whether two splits have one leader, or a pair that isn't alike keeps their groups apart.
spec fn is_settled(leaders: [Int], packed: [Packed], threshold: Int, one: Int, other: Int) -> Bool {
  leaders.get(one) == leaders.get(other) or any a in 0..leaders.size {
    any b in 0..leaders.size {
      leaders[a] == leaders.get(one)
        and leaders[b] == leaders.get(other)
        and not are_close(packed, a, b, threshold)
    }
  }
}

// Whether a group has just the splits that have one leader.
spec fn is_led(group: Group, leaders: [Int]) -> Bool {
  group.members.size >= 2
    and (every a in group.members { 0 <= a < leaders.size })
    and every a in group.members {
      every b in 0..leaders.size { group.members.has(b) == (leaders[a] == leaders[b]) }
    }
}

proof fn settled_groups_are_complete(
  groups: [Group],
  splits: [Split],
  leaders: [Int],
  packed: [Packed],
  threshold: Int,
) {
  require leaders.size == splits.size, every split in splits { split.size == splits[0].size }
  require every b in 0..splits.size {
    every a in 0..b {
      are_close(packed, a, b, threshold) == are_alike(splits[a], splits[b], threshold)
    }
  }

  require every a in 0..splits.size {
    every b in 0..splits.size { are_together(groups, a, b) == (leaders[a] == leaders[b]) }
  }

  require every b in 0..splits.size {
    every a in 0..b { is_settled(leaders, packed, threshold, a, b) }
  }

  claim are_complete(groups, splits, threshold)

  prove every a in 0..splits.size {
    every b in 0..splits.size {
      a == b or are_close(packed, a, b, threshold) == are_alike(splits[a], splits[b], threshold)
    }
  } by {
    likeness_is_mutual(splits[a], splits[b], threshold)
  }
}

// The pairs' strengths

spec fn strength_in(packed: [Packed], a: Int, b: Int) -> Int {
  opaque
  if 0 <= a < packed.size and 0 <= b < packed.size {
    strength_of(packed[min(a, b)].split, packed[max(a, b)].split)
  } else {
    0
  }
}

spec fn Pair.is_from(self, packed: [Packed], threshold: Int) -> Bool {
  0 <= @one < @other < packed.size
    and are_close(packed, @one, @other, threshold)
    and @strength == strength_in(packed, @one, @other)
}

spec fn are_strongest_first(pairs: [Pair], packed: [Packed], threshold: Int) -> Bool {
  opaque
  (every pair in pairs { pair.is_from(packed, threshold) }) and every j in 0..pairs.size {
    every i in 0..j { pairs[i].strength >= pairs[j].strength }
  }
}

spec fn is_alone(leaders: [Int], one: Int) -> Bool {
  every other in 0..leaders.size { other == one or leaders[other] != leaders.get(one) }
}

spec fn has_partner(leaders: [Int], packed: [Packed], one: Int, floor: Int) -> Bool {
  any other in 0..leaders.size {
    other != one and leaders[other] == leaders.get(one) and strength_in(packed, one, other) >= floor
  }
}

// Whether one of two splits has a partner that makes as strong a pair as they do.
spec fn is_matched(leaders: [Int], packed: [Packed], a: Int, b: Int) -> Bool {
  floor = strength_in(packed, a, b)
  has_partner(leaders, packed, a, floor) or has_partner(leaders, packed, b, floor)
}

// Each pair that's been tried is matched, since a split gets its first partner from a pair that's
// as strong as any that's left.
spec fn are_partnered(leaders: [Int], packed: [Packed], pairs: [Pair], done: Int) -> Bool {
  opaque
  0 <= done <= pairs.size
    and (every tried in pairs[..done] { is_matched(leaders, packed, tried.one, tried.other) })
    and (done == pairs.size or every a in 0..leaders.size {
      is_alone(leaders, a) or has_partner(leaders, packed, a, pairs[done].strength)
    })
}

proof fn passing_keeps_partners(
  leaders: [Int],
  packed: [Packed],
  pairs: [Pair],
  done: Int,
  threshold: Int,
) {
  require leaders.size == packed.size, 0 <= done < pairs.size
  require are_strongest_first(pairs, packed, threshold), are_partnered(leaders, packed, pairs, done)
  require is_settled(leaders, packed, threshold, pairs[done].one, pairs[done].other)
  claim are_partnered(leaders, packed, pairs, done + 1)

  // Two alike splits that were both alone would have been joined.
  spec pair = pairs[done]
  prove not is_alone(leaders, pair.one) or not is_alone(leaders, pair.other)
}

proof fn joining_keeps_partners(
  earlier: [Int],
  later: [Int],
  packed: [Packed],
  pairs: [Pair],
  done: Int,
  threshold: Int,
) {
  require earlier.size == packed.size, later.size == packed.size, 0 <= done < pairs.size
  require are_strongest_first(pairs, packed, threshold), are_partnered(earlier, packed, pairs, done)

  spec pair = pairs[done]

  require 0 <= pair.one < pair.other < packed.size

  spec kept = min(earlier[pair.one], earlier[pair.other])
  spec dropped = max(earlier[pair.one], earlier[pair.other])

  require every a, leader in earlier {
    later[a] == if leader == dropped { kept } else { leader }
  }

  claim are_partnered(later, packed, pairs, done + 1)

  prove pair.is_from(packed, threshold)

  // Only the pair's own splits can get their first partner here.
  prove every a in 0..later.size {
    if is_alone(earlier, a) and a != pair.one and a != pair.other { is_alone(later, a) }
  }
}

proof fn partners_hold(
  groups: [Group],
  splits: [Split],
  leaders: [Int],
  packed: [Packed],
  threshold: Int,
) {
  require leaders.size == splits.size, are_packed_from(packed, splits)
  require every a in 0..splits.size {
    every b in 0..splits.size { are_together(groups, a, b) == (leaders[a] == leaders[b]) }
  }

  require every b in 0..splits.size {
    every a in 0..b {
      if are_close(packed, a, b, threshold) { is_matched(leaders, packed, a, b) }
    }
  }

  claim favor_strong_pairs(groups, splits, threshold)

  prove every b in 0..splits.size {
    every a in 0..b {
      strength_in(packed, a, b) == strength_of(splits[a], splits[b])
        and strength_in(packed, b, a) == strength_of(splits[a], splits[b])
        and are_close(packed, a, b, threshold) == are_alike(splits[a], splits[b], threshold)
    }
  }

  prove every a in 0..splits.size {
    every floor: Int {
      if has_partner(leaders, packed, a, floor) { is_held(groups, splits, a, floor) }
    }
  }
}

// A group's figures

spec fn compared_in(packed: [Packed], a: Int, b: Int) -> Int {
  if 0 <= a < packed.size and 0 <= b < packed.size {
    counted_for_both(packed[a].split, packed[b].split)
  } else {
    0
  }
}

// Whether two splits reach both figures.
spec fn is_floor_for(lowest: Likeness, packed: [Packed], a: Int, b: Int) -> Bool {
  lowest.compared <= compared_in(packed, a, b)
    and every percent in 1..=100 { percent > lowest.percent or are_close(packed, a, b, percent) }
}

// Whether some two members keep each figure from being higher.
spec fn is_reached(lowest: Likeness, packed: [Packed], members: [Int]) -> Bool {
  0 <= lowest.percent <= 100
    and (lowest.percent == 100 or any a in members {
      any b in members { a < b and not are_close(packed, a, b, lowest.percent + 1) }
    })
    and any a in members {
      any b in members { a < b and compared_in(packed, a, b) == lowest.compared }
    }
}

proof fn lowest_figures_are_right(group: Group, splits: [Split], packed: [Packed], threshold: Int) {
  require are_packed_from(packed, splits), every split in splits { split.size == splits[0].size }
  require group.is_alike_within(splits, threshold), 1 <= threshold <= 100
  require is_reached(group.weakest, packed, group.members)
  require every j in 0..group.members.size {
    every i in 0..j {
      is_floor_for(group.weakest, packed, group.members[i], group.members[j])
    }
  }

  claim threshold <= group.weakest.percent <= 100
  claim group.has_right_figures(splits)

  prove every a in group.members {
    every b in group.members { a >= b or is_floor_for(group.weakest, packed, a, b) }
  }

  prove threshold <= group.weakest.percent

  // The pairs were compared in one order, and the figures are claimed for both.
  prove every a in group.members {
    every b in group.members {
      a >= b or are_alike(splits[a], splits[b], group.weakest.percent)
    }
  } by {
    prove a >= b or are_close(packed, a, b, group.weakest.percent)
  }

  prove every a in group.members {
    every b in group.members {
      a == b
        or (are_alike(splits[a], splits[b], group.weakest.percent)
          and counted_for_both(splits[a], splits[b]) >= group.weakest.compared)
    }
  } by {
    likeness_is_mutual(splits[a], splits[b], group.weakest.percent)
  }
}
